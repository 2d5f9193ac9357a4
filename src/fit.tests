import ./page { Object }
import ./rect { Rect }
import ./test_pages { at, page_of, photo }
import ./visibility { visible_photos }

const snap = photo("snap", at(0, 0, 100, 100))

// This is for the first photo that can be seen.
fn fit_of(caption: Rect, objects: [Object]) -> Fit {
  Fit.of(caption.patch(), visible_photos(page_of(objects))[0])
}

// Returns the gap and the cost.
fn measure(caption: Rect, objects: [Object] = [snap]) -> (Int, Int) {
  fit = fit_of(caption, objects)
  (fit.gap, fit.cost)
}

test "a caption costs less the more of it lies on the photo" {
  expect measure(at(10, 90, 40, 10)) == (0, 0)
  expect measure(at(10, 95, 40, 10)) == (0, 10)
  expect measure(at(10, 100, 40, 10)) == (0, 20)
}

test "distance counts alike on every side" {
  caption = each(at(10, 103, 40, 10), at(10, -13, 40, 10), at(103, 10, 40, 10), at(-43, 10, 40, 10))
  expect measure(caption) == (3, 23)
}

test "a caption costs more the less it lines up" {
  expect measure(at(-50, 103, 200, 10)) == (3, 23)
  expect measure(at(80, 103, 40, 10)) == (3, 33)
  expect measure(at(104, 103, 40, 10)) == (7, 47)
}

test "the covered part of a photo counts for nothing" {
  objects = [snap, photo("cover", at(30, -10, 100, 120))]
  expect measure(at(50, 50, 40, 10), objects) == (20, 40)
  expect measure(at(50, 113, 40, 10), objects) == (33, 73)
}

test "a covered corner counts for nothing, though the photo shows on two sides of it" {
  objects = [snap, photo("cover", at(20, 20, 100, 100))]
  expect measure(at(50, 60, 40, 10), objects) == (30, 50)
}

test "against photos on top, lying on a backdrop is worth no more than being near it" {
  objects = [snap, photo("inset", at(10, 10, 30, 30))]
  expect fit_of(at(10, 43, 30, 10), objects) == Fit { photo: 0, gap: 0, cost: 0, backdrop_cost: 30 }
  expect fit_of(at(95, 95, 10, 10), objects)
    == Fit { photo: 0, gap: 0, cost: 25, backdrop_cost: 40 }
  expect fit_of(at(10, 103, 30, 10), objects)
    == Fit { photo: 0, gap: 3, cost: 23, backdrop_cost: none }
  expect fit_of(at(10, 43, 30, 10), [snap]).backdrop_cost is none
}

test "the largest and farthest rectangles can be measured" {
  frame = at(-(1 << 31), -(1 << 31), 65_535, 65_535).patch()
  far = VisiblePhoto { index: 0, frame, parts: [frame], outline: frame, is_backdrop: false }
  gap = 2 * ((1 << 32) - 65_536)
  expect Fit.of(at((1 << 31) - 1, (1 << 31) - 1, 65_535, 65_535).patch(), far)
    == Fit { photo: 0, gap, cost: gap + 40, backdrop_cost: none }
}
