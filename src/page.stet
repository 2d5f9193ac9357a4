// A scrapbook page, as both loaders return it.
import ./rect { Coordinate, Length, Patch, Rect }

pub data Photo { name: Text, picture: List<u8> }

pub type Content =
  | group(members: u16)  // It holds the next `members` objects, counting those in its subgroups.
  | photo(Photo)
  | sticker(name: Text)
  | text(wording: Text)

// The frame and the layer are relative to the page, even for an object in a group.
pub data Object { frame: Rect, layer: Coordinate, content: Content }

pub data Page { width: Length, height: Length, objects: List<Object> }

// Returns the object's frame without what hangs over the page's edges, or none if all of it does.
pub fn Page.trimmed_frame(self, index: Int) -> Patch? {
  paper = Rect { x: 0, y: 0, width: @width, height: @height }
  @objects[index].frame.patch().shared_with(paper.patch())
}

pub fn Page.photo(self, index: Int) -> read Photo {
  :photo(photo) = @objects[index].content else panic("that object isn't a photo")
  photo
}

// How many of the following objects this one holds. That's none unless it's a group.
pub fn Object.members(self) -> Int {
  // The claims about groups count members this way too, so a slip here would change what they say.
  claim if @content is :group(members) { result == members } else { result == 0 }

  if @content is :group(members) { members } else { 0 }
}

pub spec fn holds(objects: [Object], group: Int, member: Int) -> Bool {
  0 <= group < objects.size and group < member <= group + objects[group].members()
}

// A group that starts inside another also ends inside it.
pub spec fn groups_nest(objects: [Object]) -> Bool {
  every inner in 0..objects.size {
    every outer in 0..inner {
      if holds(objects, outer, inner) { holds(objects, outer, inner + objects[inner].members()) }
    }
  }
}

// HTML has no way to write a zero byte.
pub spec fn no_text_has_a_zero(objects: [Object]) -> Bool {
  every object in objects {
    if object.content is :text(wording) { not wording.has(0) }
  }
}

pub spec fn is_photo(objects: [Object], index: Int) -> Bool {
  0 <= index < objects.size and objects[index].content is :photo(_)
}

// Returns the indexes in start..end that are photos.
pub fn photos_between(objects: [Object], start: Int, end: Int) -> List<Int> {
  require 0 <= start <= end <= objects.size
  claim every index: Int {
    result.has(index) == (start <= index < end and is_photo(objects, index))
  }

  claim every index: Int { result.count_of(index) <= 1 }
  claim every later in 0..result.size {
    every earlier in 0..later { result[earlier] < result[later] }
  }

  var photos = List<Int>()
  for index in start..end {
    if objects[index].content is :photo(_) { photos.push(index) }
  }

  photos
}

// A page that has been loaded, with the name that its heading shows.
pub type NamedPage { pub readonly file_name: Text, pub readonly page: Page }
  claim groups_nest(@page.objects) and no_text_has_a_zero(@page.objects)

pub fn NamedPage.new(take file_name: Text, take page: Page) -> NamedPage {
  proved require groups_nest(page.objects), no_text_has_a_zero(page.objects)
  claim result.page == page

  NamedPage { file_name, page }
}

// Hands over the page without copying its pictures.
pub fn NamedPage.into_parts(take self) -> (Text, Page) {
  NamedPage { file_name, page } = take self
  (file_name, page)
}
