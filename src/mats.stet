// A mat is a photo that frames another. A page doesn't say which those are, so it goes by borders.
import ./grouping { groups_allow }
import ./page { Page, is_photo }
import ./visibility { is_hidden, lies_over }

// The picture can be seen, and lies on the mat with a narrow border on each side.
spec fn frames(page: Page, mat: Int, picture: Int) -> Bool {
  opaque

  if not is_photo(page.objects, mat) or not is_photo(page.objects, picture) { return false }

  (outer, inner) = (page.objects[mat].frame, page.objects[picture].frame)
  not is_hidden(page, picture)
    and lies_over(page.objects, picture, mat)
    and is_narrow(outer.x, inner.x, page.width)
    and is_narrow(outer.y, inner.y, page.height)
    and is_narrow(inner.x + inner.width, outer.x + outer.width, page.width)
    and is_narrow(inner.y + inner.height, outer.y + outer.height, page.height)
}

// Only the part of a border that's on the page counts.
spec fn is_narrow(start: Int, end: Int, page_size: Int) -> Bool {
  0 <= min(max(end, 0), page_size) - min(max(start, 0), page_size) <= 15
}

// Whether the mat frames this picture, and the picture may have the caption.
spec fn gives_way_to(page: Page, caption: Int, mat: Int, picture: Int) -> Bool {
  frames(page, mat, picture) and groups_allow(page.objects, caption, picture)
}

pub spec fn is_mat_for(page: Page, caption: Int, photo: Int) -> Bool {
  opaque

  any picture in 0..page.objects.size { gives_way_to(page, caption, photo, picture) }
}
