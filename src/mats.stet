// A mat is a photo that frames another. A page doesn't say which those are, so it goes by borders.
import ./grouping { groups_allow, is_allowed, is_group_of }
import ./page { Page, is_photo }
import ./rect { Span }
import ./visibility {
  VisiblePhoto, are_those_seen, is_as_seen, is_hidden, compute_is_on_top, is_on_top,
}

part proofs/mats

// In millimeters.
const widest_border = 15

// The picture can be seen, and lies on the mat with a narrow border on each side.
spec fn frames(page: Page, mat: Int, picture: Int) -> Bool {
  opaque

  claim if result {
    is_photo(page.objects, mat)
      and is_photo(page.objects, picture)
      and (page.objects[picture].layer, picture) > (page.objects[mat].layer, mat)
  }

  if not is_photo(page.objects, mat) or not is_photo(page.objects, picture) { return false }

  (outer, inner) = (page.objects[mat].frame, page.objects[picture].frame)
  not is_hidden(page, picture)
    and is_on_top(page.objects, picture, mat)
    and is_narrow(outer.x, inner.x, page.width)
    and is_narrow(outer.y, inner.y, page.height)
    and is_narrow(inner.x + inner.width, outer.x + outer.width, page.width)
    and is_narrow(inner.y + inner.height, outer.y + outer.height, page.height)
}

// Only the part of a border that's on the page counts.
spec fn is_narrow(start: Int, end: Int, page_size: Int) -> Bool {
  0 <= min(max(end, 0), page_size) - min(max(start, 0), page_size) <= 15
}

// Whether the mat frames this picture, and the picture may have the caption.
spec fn gives_way_to(page: Page, caption: Int, mat: Int, picture: Int) -> Bool {
  frames(page, mat, picture) and groups_allow(page.objects, caption, picture)
}

pub spec fn is_mat_for(page: Page, caption: Int, photo: Int) -> Bool {
  opaque

  any picture in 0..page.objects.size { gives_way_to(page, caption, photo, picture) }
}

// Whether the caption, given to one photo, passes through any number of mats to end at this one.
pub spec fn passes_to(page: Page, caption: Int, first: Int, last: Int) -> Bool {
  decreases (layers_above(page, first), page.objects.size - first)
  claim if result { not is_mat_for(page, caption, last) }
  claim if result and last != first {
    not is_hidden(page, last) and groups_allow(page.objects, caption, last)
  }

  if not is_mat_for(page, caption, first) { return last == first }
  any next in 0..page.objects.size {
    gives_way_to(page, caption, first, next) and passes_to(page, caption, next, last)
  }
}

// For each object on a page, the photos that it frames.
pub type Mats { framed: List<List<Int>> }

pub spec fn Mats.are_of(self, page: Page) -> Bool {
  opaque

  @framed.size == page.objects.size and every mat, pictures in @framed {
    every picture: Int { pictures.has(picture) == frames(page, mat, picture) }
  }
}

pub fn Mats.of(page: Page, visible: [VisiblePhoto]) -> Mats {
  proved require are_those_seen(page, visible)
  claim result.are_of(page)

  // This saves trying every pair of photos.
  by_left_edge = visible.group_by(photo => Int(photo.frame.across.start))
  Mats { framed: List.filled_by(page.objects.size, index => framed_by(page, by_left_edge, index)) }
}

fn framed_by(page: Page, by_left_edge: Map<Int, List<VisiblePhoto>>, mat: Int) -> List<Int> {
  proved require are_by_left_edge(page, by_left_edge), 0 <= mat < page.objects.size
  claim every picture: Int { result.has(picture) == frames(page, mat, picture) }

  if page.objects[mat].content is not :photo(_) { return [] }
  outer = page.trimmed_frame(mat) else return []
  var pictures = List<Int>()
  for border in 0..widest_border + 1 {
    invariant every picture: Int {
      pictures.has(picture)
        == (frames(page, mat, picture) and left_edge(page, picture) < outer.across.start + border)
    }

    photos = by_left_edge.get(outer.across.start + border) else continue
    spec earlier = pictures
    for at, photo in photos {
      invariant every picture: Int {
        pictures.has(picture)
          == (earlier.has(picture)
            or (frames(page, mat, picture) and photos[..at].any(done => done.index == picture)))
      }

      is_framed = leaves_borders(outer.across, photo.frame.across)
        and leaves_borders(outer.down, photo.frame.down)
        and compute_is_on_top(page.objects, photo.index, mat)
      if is_framed { pictures.push(photo.index) }
    }
  }

  pictures
}

fn leaves_borders(outer: Span, inner: Span) -> Bool {
  0 <= inner.start - outer.start <= widest_border and 0 <= outer.end - inner.end <= widest_border
}

// Replaces each mat with the photos that it frames, until no mat is left. `grouped` has the photos
// that the caption is grouped with.
pub fn Mats.replace(self, page: Page, caption: Int, grouped: [Int], photos: [Int]) -> List<Int> {
  proved require @are_of(page), is_group_of(page.objects, caption, grouped)
  proved require every photo in photos { is_photo(page.objects, photo) }
  claim every last: Int {
    result.has(last) == any first in photos { passes_to(page, caption, first, last) }
  }

  claim every first in photos {
    any last in result { passes_to(page, caption, first, last) }
  }

  claim every photo: Int { result.count_of(photo) <= 1 }

  // Each photo is only looked at once, since a pile of mats has very many ways through it.
  var is_done = List.filled(@framed.size, false), waiting = copy photos, pictures = List<Int>()
  while waiting.pop() is some(photo) {
    invariant is_done.size == page.objects.size

    // A photo that's done is among the pictures just once, unless it's a mat.
    invariant every last: Int {
      pictures.count_of(last)
        == Int(0 <= last < is_done.size and is_done[last] and not is_mat_for(page, caption, last))
    }

    invariant every last in pictures {
      any first in photos { passes_to(page, caption, first, last) }
    }

    invariant every next in waiting {
      every last: Int {
        if passes_to(page, caption, next, last) {
          any first in photos { passes_to(page, caption, first, last) }
        }
      }
    }

    invariant every first in photos { is_done[first] or waiting.has(first) }
    invariant every mat: Int, picture: Int {
      if gives_way_to(page, caption, mat, picture) and is_done[mat] {
        is_done[picture] or waiting.has(picture)
      }
    }

    if is_done[photo] { continue }
    is_done[photo] = true
    framed = @framed[photo].filter(picture => is_allowed(grouped, picture))
    prove every picture: Int {
      framed.has(picture) == gives_way_to(page, caption, photo, picture)
    }

    prove framed.is_empty() == not is_mat_for(page, caption, photo)
    if framed.is_empty() { pictures.push(photo) } else { waiting.append(framed) }
  }

  prove every first in photos { has_all_from(page, caption, pictures, first) } by {
    nothing_is_missed(page, caption, is_done, pictures, first)
  }

  pictures
}
