// Which parts of a photo can be seen. Only other photos hide it, since the rectangle of a sticker
// or a text may be mostly clear.
import ./page { Object, is_photo }
import ./rect { Patch }

spec fn hides_at(objects: [Object], front: Int, back: Int, x: Int, y: Int) -> Bool {
  is_photo(objects, front)
    and is_photo(objects, back)
    and objects[front].frame.has(x, y)
    and (objects[front].layer > objects[back].layer
      or (objects[front].layer == objects[back].layer and front > back))
}

// Whether someone who looks at this point of the page sees this photo.
spec fn shows_at(objects: [Object], photo: Int, x: Int, y: Int) -> Bool {
  is_photo(objects, photo)
    and objects[photo].frame.has(x, y)
    and every other in 0..objects.size { not hides_at(objects, other, photo, x, y) }
}

pub spec fn is_hidden(objects: [Object], photo: Int) -> Bool {
  every x: Int, y: Int { not shows_at(objects, photo, x, y) }
}

// This ties is_hidden to the plainest case: a photo that's wholly behind one other.
pub proof fn a_covered_photo_is_hidden(objects: [Object], front: Int, back: Int) {
  require is_photo(objects, front), is_photo(objects, back)
  require (objects[front].layer, front) > (objects[back].layer, back)
  require objects[front].frame.patch().contains(objects[back].frame.patch())
  claim is_hidden(objects, back)
}

pub data VisiblePhoto {
  index: Int,
  parts: List<Patch>,
  outline: Patch,     // the smallest rectangle around the parts
  is_backdrop: Bool,  // whether another photo that can be seen lies wholly on this one
}

pub fn visible_photos(objects: [Object]) -> List<VisiblePhoto> {
  claim every photo in result { not is_hidden(objects, photo.index) }
  claim every index: Int {
    is_hidden(objects, index) or result.any(photo => photo.index == index)
  }

  var photos = List<VisiblePhoto>()
  for index, object in objects {
    invariant every done in 0..index {
      is_hidden(objects, done) or photos.any(photo => photo.index == done)
    }

    if object.content is :photo(_) and look_at(objects, index) is some(photo) { photos.push(photo) }
  }

  frames = photos.map(photo => objects[photo.index].frame.patch())
  photos.map(photo => {
    frame = objects[photo.index].frame.patch()
    VisiblePhoto {
      ..photo,
      is_backdrop: frames.any(other => other != frame and frame.contains(other)),
    }
  })
}

fn look_at(objects: [Object], index: Int) -> VisiblePhoto? {
  proved require is_photo(objects, index)
  claim (result is none) == is_hidden(objects, index)
  claim if result is some(photo) { photo.index == index }

  parts = visible_parts(objects, index)
  var outline = try parts.first()
  prove shows_at(objects, index, outline.across.start, outline.down.start)
  for part in parts { outline = outline.stretched_over(part) }
  VisiblePhoto { index, parts, outline, is_backdrop: false }
}

// Returns patches that don't overlap each other. There are none if the photo is completely hidden.
fn visible_parts(objects: [Object], photo: Int) -> List<Patch> {
  proved require is_photo(objects, photo)
  claim every x: Int, y: Int {
    result.any(part => part.has(x, y)) == shows_at(objects, photo, x, y)
  }

  layer = objects[photo].layer
  whole = objects[photo].frame.patch()
  var parts: List<Patch> = [whole]
  for index, other in objects {
    invariant every x: Int, y: Int {
      parts.any(part => part.has(x, y))
        == (whole.has(x, y) and every done in 0..index { not hides_at(objects, done, photo, x, y) })
    }

    if other.content is not :photo(_) or (other.layer, index) <= (layer, photo) { continue }
    cover = other.frame.patch()
    if cover.overlaps(whole) { parts = cut_out(parts, cover) }
    if parts.is_empty() { break }
  }

  parts
}

fn cut_out(parts: [Patch], hole: Patch) -> List<Patch> {
  claim every x: Int, y: Int {
    result.any(part => part.has(x, y)) == (parts.any(part => part.has(x, y)) and not hole.has(x, y))
  }

  parts.flat_map(part => part.without(hole))
}
