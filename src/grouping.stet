// Which photos a caption is grouped with.
import ./page { Object, groups_nest, holds, is_photo, photos_between }

spec fn holds_both(objects: [Object], group: Int, caption: Int, photo: Int) -> Bool {
  is_photo(objects, photo) and holds(objects, group, caption) and holds(objects, group, photo)
}

pub spec fn share_a_group(objects: [Object], caption: Int, photo: Int) -> Bool {
  any group in 0..objects.size { holds_both(objects, group, caption, photo) }
}

// Whether some group holds the caption, this photo and no other photo.
pub spec fn is_grouped_with_only(objects: [Object], caption: Int, photo: Int) -> Bool {
  any group in 0..objects.size {
    holds_both(objects, group, caption, photo) and every other in 0..objects.size {
      if holds_both(objects, group, caption, other) { other == photo }
    }
  }
}

pub spec fn is_grouped(objects: [Object], caption: Int) -> Bool {
  any photo in 0..objects.size { share_a_group(objects, caption, photo) }
}

// Whether this photo is in every group that holds the caption and any photo.
pub spec fn groups_allow(objects: [Object], caption: Int, photo: Int) -> Bool {
  is_photo(objects, photo) and every group: Int, other: Int {
    if holds_both(objects, group, caption, other) { holds(objects, group, photo) }
  }
}

// Whether these are the photos that the caption is grouped with.
pub spec fn is_group_of(objects: [Object], caption: Int, grouped: [Int]) -> Bool {
  grouped.is_empty() == (not is_grouped(objects, caption))
    and (every photo: Int {
      grouped.has(photo) == (is_grouped(objects, caption) and groups_allow(objects, caption, photo))
    })
    and every photo: Int {
      groups_allow(objects, caption, photo)
        == (is_photo(objects, photo)
          and (grouped.is_empty() or grouped[0] <= photo <= grouped[grouped.size - 1]))
    }
}

// Returns the photos of the innermost group around the caption that has any.
pub fn photos_grouped_with(objects: [Object], caption: Int) -> List<Int> {
  proved require groups_nest(objects), 0 <= caption < objects.size
  claim every photo in result { share_a_group(objects, caption, photo) }
  claim every photo: Int {
    if share_a_group(objects, caption, photo) { not result.is_empty() }
  }

  claim every photo: Int {
    (result == [photo]) == is_grouped_with_only(objects, caption, photo)
  }

  claim is_group_of(objects, caption, result)

  // They're in order.
  claim every later in 0..result.size {
    every earlier in 0..later { result[earlier] < result[later] }
  }

  group = innermost_group_with_a_photo(objects, caption) else return []
  photos_between(objects, group + 1, group + 1 + objects[group].members())
}

// Whether a caption that's grouped with these photos may go to this one. A group's photos are
// consecutive, so their range has just the ones that it allows.
pub fn is_allowed(grouped: [Int], photo: Int) -> Bool {
  grouped.is_empty() or grouped[0] <= photo <= grouped[grouped.size - 1]
}

fn innermost_group_with_a_photo(objects: [Object], caption: Int) -> Int? {
  proved require 0 <= caption < objects.size
  claim if result is some(group) {
    any photo in 0..objects.size { holds_both(objects, group, caption, photo) }
  }

  claim every other: Int, photo: Int {
    if holds_both(objects, other, caption, photo) { result is some(group) and group >= other }
  }

  // A group's members are consecutive, so if it holds the caption and any photo, it holds one of
  // these two. That saves searching each of many nested groups.
  previous = objects[..caption].find_last_where(object => object.content is :photo(_))
  steps_to_next = objects[caption..].find_where(object => object.content is :photo(_))

  for group in reverse 0..caption {
    last = group + objects[group].members()
    if last < caption { continue }
    if previous is some(photo) and photo > group { return group }
    if steps_to_next is some(steps) and caption + steps <= last { return group }
  }

  none
}
