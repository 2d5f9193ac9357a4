// Which parts of a photo or a text can be seen. Nothing beyond the page's edges can. Only photos
// cover it, since the rectangle of a sticker or a text may be mostly clear.
//
// Here and in pairing.stet, each `is_…` is a spec function, which never runs. Where the code needs
// its answer, `compute_is_…` works that out, and is proved to agree.
import ./page { Object, Page, is_photo }
import ./rect { Patch }

// An object's place in the order of drawing.
data Level { layer: Int, index: Int }

spec fn is_in_front(front: Level, back: Level) -> Bool {
  front.layer > back.layer or (front.layer == back.layer and front.index > back.index)
}

fn compute_is_in_front(front: Level, back: Level) -> Bool {
  claim result == is_in_front(front, back)

  (front.layer, front.index) > (back.layer, back.index)
}

fn level_of(objects: [Object], index: Int) -> Level {
  proved require 0 <= index < objects.size

  // hides_at calls this too, so a slip here would change what the claims say.
  claim result.layer == objects[index].layer and result.index == index

  Level { layer: objects[index].layer, index }
}

spec fn hides_at(objects: [Object], front: Int, back: Int, x: Int, y: Int) -> Bool {
  is_photo(objects, front)
    and 0 <= back < objects.size
    and objects[front].frame.has(x, y)
    and is_in_front(level_of(objects, front), level_of(objects, back))
}

spec fn is_on_paper(page: Page, x: Int, y: Int) -> Bool {
  0 <= x < page.width and 0 <= y < page.height
}

// Whether an object is at this point of the page, with no photo in front of it there.
spec fn is_uncovered_at(page: Page, index: Int, x: Int, y: Int) -> Bool {
  is_on_paper(page, x, y)
    and 0 <= index < page.objects.size
    and page.objects[index].frame.has(x, y)
    and every other in 0..page.objects.size { not hides_at(page.objects, other, index, x, y) }
}

// Whether photos cover all that an object has on the page, which may be nothing.
pub spec fn is_out_of_sight(page: Page, index: Int) -> Bool {
  opaque

  every x: Int, y: Int { not is_uncovered_at(page, index, x, y) }
}

// This stops at the first part that shows. Finding them all, as for a photo, would be slow for a
// large text behind many photos.
pub fn compute_is_out_of_sight(page: Page, index: Int) -> Bool {
  proved require 0 <= index < page.objects.size
  claim result == is_out_of_sight(page, index)

  objects = page.objects
  whole = page.trimmed_frame(index) else return true

  // Each part that's left to look at, with the first object that may still cover some of it.
  var pending: List<(Patch, Int)> = [(whole, 0)]
  while pending.pop() is some((part, start)) {
    invariant every item in pending {
      whole.contains(item.0)
        and 0 <= item.1 <= objects.size
        and is_clear_of(objects, item.1, index, item.0)
    }

    invariant every x: Int, y: Int {
      if is_uncovered_at(page, index, x, y) { pending.any(item => item.0.has(x, y)) }
    }

    front = next_cover(objects, index, part, start) else {
      prove is_uncovered_at(page, index, part.across.start, part.down.start)
      return false
    }

    pending.append(part.without(objects[front].frame.patch()).map(rest => (rest, front + 1)))
  }

  true
}

// Whether none of the first objects hides any of this part of the one at the back.
spec fn is_clear_of(objects: [Object], count: Int, back: Int, part: Patch) -> Bool {
  every front in 0..count {
    every x: Int, y: Int {
      not (part.has(x, y) and hides_at(objects, front, back, x, y))
    }
  }
}

// Returns the first photo that covers any of this part of an object. None before `start` does.
fn next_cover(objects: [Object], back: Int, part: Patch, start: Int) -> Int? {
  proved require 0 <= back < objects.size, 0 <= start <= objects.size
  proved require is_clear_of(objects, start, back, part)
  claim is_clear_of(objects, result else objects.size, back, part)
  claim if result is some(front) {
    is_photo(objects, front) and is_in_front(level_of(objects, front), level_of(objects, back))
  }

  level = level_of(objects, back)
  for front in start..objects.size {
    other = objects[front]
    if other.content is not :photo(_) { continue }
    if not compute_is_in_front(level_of(objects, front), level) { continue }
    if other.frame.patch().overlaps(part) { return front }
  }

  none
}

// Whether someone who looks at this point of the page sees this photo.
spec fn shows_at(page: Page, photo: Int, x: Int, y: Int) -> Bool {
  is_photo(page.objects, photo) and is_uncovered_at(page, photo, x, y)
}

// A photo is hidden if it's out of sight. Anything else counts as hidden too, so whatever isn't
// hidden is a photo that shows.
pub spec fn is_hidden(page: Page, photo: Int) -> Bool {
  opaque

  not is_photo(page.objects, photo) or is_out_of_sight(page, photo)
}

// This ties is_hidden to the plainest cases: a photo that's wholly behind one other, and one that
// only sticks out from behind it beyond the page's edges.
pub proof fn a_covered_photo_is_hidden(page: Page, front: Int, back: Int) {
  require is_photo(page.objects, front), is_photo(page.objects, back)
  require (page.objects[front].layer, front) > (page.objects[back].layer, back)

  spec cover = page.objects[front].frame
  spec covered = page.objects[back].frame
  claim if cover.patch().contains(covered.patch()) { is_hidden(page, back) }
  claim is_hidden(page, back) or any x in 0..page.width {
    any y in 0..page.height { covered.has(x, y) and not cover.has(x, y) }
  }
}

// Whether one photo covers any of another.
pub spec fn is_on_top(objects: [Object], front: Int, back: Int) -> Bool {
  opaque

  is_photo(objects, back) and any x: Int, y: Int {
    hides_at(objects, front, back, x, y) and objects[back].frame.has(x, y)
  }
}

pub fn compute_is_on_top(objects: [Object], front: Int, back: Int) -> Bool {
  proved require is_photo(objects, front), is_photo(objects, back)
  claim result == is_on_top(objects, front, back)

  (over, under) = (objects[front], objects[back])

  // If they overlap, then they do at this corner.
  spec x = max(over.frame.x, under.frame.x)
  spec y = max(over.frame.y, under.frame.y)
  prove is_on_top(objects, front, back)
    == (hides_at(objects, front, back, x, y) and under.frame.has(x, y))

  compute_is_in_front(level_of(objects, front), level_of(objects, back))
    and over.frame.patch().overlaps(under.frame.patch())
}

// Whether one photo stays within another's frame, apart from what hangs over the page's edges.
pub spec fn is_within(page: Page, inner: Int, outer: Int) -> Bool {
  opaque

  is_photo(page.objects, inner) and is_photo(page.objects, outer) and every x: Int, y: Int {
    if is_on_paper(page, x, y) and page.objects[inner].frame.has(x, y) {
      page.objects[outer].frame.has(x, y)
    }
  }
}

pub fn compute_is_within(page: Page, inner: Int, outer: Int) -> Bool {
  proved require is_photo(page.objects, inner), is_photo(page.objects, outer)
  claim result == is_within(page, inner, outer)

  frame = page.trimmed_frame(inner) else return true
  prove if is_within(page, inner, outer) {
    page.objects[outer].frame.has(frame.across.start, frame.down.start)
      and page.objects[outer].frame.has(frame.across.end - 1, frame.down.end - 1)
  }

  page.objects[outer].frame.patch().contains(frame)
}

pub data VisiblePhoto {
  index: Int,
  frame: Patch,  // as far as it's on the page
  parts: List<Patch>,
  outline: Patch,     // the smallest rectangle around the parts
  is_backdrop: Bool,  // whether another photo that can be seen lies wholly on this one
}

spec fn has_what_shows(page: Page, photo: VisiblePhoto) -> Bool {
  every x: Int, y: Int {
    photo.parts.any(part => part.has(x, y)) == shows_at(page, photo.index, x, y)
  }
}

pub spec fn is_as_seen(page: Page, photo: VisiblePhoto) -> Bool {
  is_photo(page.objects, photo.index)
    and not is_hidden(page, photo.index)
    and page.trimmed_frame(photo.index) == photo.frame
}

pub spec fn are_those_seen(page: Page, photos: [VisiblePhoto]) -> Bool {
  (every photo in photos { is_as_seen(page, photo) }) and every index: Int {
    is_hidden(page, index) or photos.any(photo => photo.index == index)
  }
}

pub fn visible_photos(page: Page) -> List<VisiblePhoto> {
  claim are_those_seen(page, result)

  // A caption is only measured against what can be seen.
  claim every photo in result { has_what_shows(page, photo) }

  var photos = List<VisiblePhoto>()
  for index, object in page.objects {
    invariant every done in 0..index {
      is_hidden(page, done) or photos.any(photo => photo.index == done)
    }

    if object.content is :photo(_) and look_at(page, index) is some(photo) { photos.push(photo) }
  }

  frames = photos.map(photo => photo.frame)
  photos.map(photo => VisiblePhoto {
    ..photo,
    is_backdrop: frames.any(other => other != photo.frame and photo.frame.contains(other)),
  })
}

fn look_at(page: Page, index: Int) -> VisiblePhoto? {
  proved require is_photo(page.objects, index)
  claim (result is none) == is_hidden(page, index)
  claim if result is some(photo) { photo.index == index and has_what_shows(page, photo) }
  claim if result is some(photo) { page.trimmed_frame(index) == photo.frame }

  frame = try page.trimmed_frame(index)
  parts = visible_parts(page, index)
  var outline = try parts.first()
  prove shows_at(page, index, outline.across.start, outline.down.start)
  for part in parts { outline = outline.stretched_over(part) }
  VisiblePhoto { index, frame, parts, outline, is_backdrop: false }
}

// Returns patches that don't overlap each other. There are none if the photo is completely hidden.
fn visible_parts(page: Page, photo: Int) -> List<Patch> {
  proved require is_photo(page.objects, photo)
  claim every x: Int, y: Int {
    result.any(part => part.has(x, y)) == shows_at(page, photo, x, y)
  }

  level = level_of(page.objects, photo)
  whole = page.trimmed_frame(photo) else return []
  var parts: List<Patch> = [whole]
  for index, other in page.objects {
    invariant every x: Int, y: Int {
      parts.any(part => part.has(x, y))
        == (whole.has(x, y)
          and every done in 0..index { not hides_at(page.objects, done, photo, x, y) })
    }

    if other.content is not :photo(_) { continue }
    if not compute_is_in_front(level_of(page.objects, index), level) { continue }
    cover = other.frame.patch()
    if not cover.overlaps(whole) { continue }
    parts = cut_out(parts, cover)
    if parts.is_empty() { break }
  }

  parts
}

fn cut_out(parts: [Patch], hole: Patch) -> List<Patch> {
  claim every x: Int, y: Int {
    result.any(part => part.has(x, y)) == (parts.any(part => part.has(x, y)) and not hole.has(x, y))
  }

  parts.flat_map(part => part.without(hole))
}
