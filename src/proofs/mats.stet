part of mats

// Each photo that can be seen is listed under its left edge, and nothing else is listed.
spec fn are_by_left_edge(page: Page, by_left_edge: Map<Int, List<VisiblePhoto>>) -> Bool {
  (every edge, photos in by_left_edge {
    every photo in photos {
      is_as_seen(page, photo) and left_edge(page, photo.index) == edge
    }
  })
    and every index: Int {
      is_hidden(page, index)
        or (by_left_edge.get(left_edge(page, index)) is some(photos)
          and photos.any(photo => photo.index == index))
    }
}

spec fn left_edge(page: Page, photo: Int) -> Int {
  object = page.objects.get(photo) else return 0
  max(object.frame.x, 0)
}

spec fn layers_above(page: Page, photo: Int) -> Int {
  object = page.objects.get(photo) else return 0
  (1 << 31) - 1 - object.layer
}

// The caption passes from `first` to at least one photo, and all of those were found.
spec fn has_all_from(page: Page, caption: Int, found: [Int], first: Int) -> Bool {
  (any last in found { passes_to(page, caption, first, last) }) and every last: Int {
    if passes_to(page, caption, first, last) { found.has(last) }
  }
}

// A search that has followed each mat that it met has gone all the way through them.
proof fn nothing_is_missed(page: Page, caption: Int, is_done: [Bool], found: [Int], first: Int) {
  require is_done.size == page.objects.size, 0 <= first < is_done.size, is_done[first]
  require every mat: Int, picture: Int {
    if gives_way_to(page, caption, mat, picture) and is_done[mat] { is_done[picture] }
  }

  require every photo in 0..is_done.size {
    if is_done[photo] { is_mat_for(page, caption, photo) or found.has(photo) }
  }

  decreases (layers_above(page, first), page.objects.size - first)
  claim has_all_from(page, caption, found, first)

  prove every next in 0..is_done.size {
    if gives_way_to(page, caption, first, next) { has_all_from(page, caption, found, next) }
  } by {
    nothing_is_missed(page, caption, is_done, found, next)
  }
}
