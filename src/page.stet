// A scrapbook page, as both loaders return it.
import ./rect { Coordinate, Length, Rect }

pub data Photo { name: Text, picture: List<u8> }

pub type Content =
  | group(members: u16)  // It holds the next `members` objects, counting those in its subgroups.
  | photo(Photo)
  | sticker(name: Text)
  | text(wording: Text)

// The frame and the layer are relative to the page, even for an object in a group.
pub data Object { frame: Rect, layer: Coordinate, content: Content }

pub data Page { width: Length, height: Length, objects: List<Object> }

// How many of the following objects this one holds. That's none unless it's a group.
pub fn Object.members(self) -> Int {
  if @content is :group(members) { members } else { 0 }
}

pub spec fn holds(objects: [Object], group: Int, member: Int) -> Bool {
  0 <= group < objects.size and group < member <= group + objects[group].members()
}

// A group that starts inside another also ends inside it.
pub spec fn groups_nest(objects: [Object]) -> Bool {
  every inner in 0..objects.size {
    every outer in 0..inner {
      if holds(objects, outer, inner) { holds(objects, outer, inner + objects[inner].members()) }
    }
  }
}

pub spec fn is_photo(objects: [Object], index: Int) -> Bool {
  0 <= index < objects.size and objects[index].content is :photo(_)
}
