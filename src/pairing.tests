import ./rect { Rect }
import ./test_pages { Sketch, at, grid_mm, group, photo, sketched_page, text }
import ./visibility { visible_photos }

const left = photo("left", at(0, 0, 100, 80))
const right = photo("right", at(120, 0, 100, 80))
const under_left = at(10, 83, 80, 10)
const under_right = at(130, 83, 80, 10)

// Adds a caption after the other objects, and finds its home.
fn home(others: [Object], caption: Rect) -> Home {
  page = Page { width: 2000, height: 300, objects: others + [text("caption", caption)] }
  visible = visible_photos(page)
  home_of(page, visible, Mats.of(page, visible), others.size)
}

test "a caption goes to the photo that it's under" {
  expect home([left, right], under_left) == :near(0)
  expect home([left, right], under_right) == :near(1)
}

test "lining up beats being a little nearer" {
  off_corner = photo("off corner", at(91, 101, 50, 50))
  expect home([left, off_corner], at(10, 90, 80, 10)) == :near(0)
}

test "a caption on overlapping photos goes to the one in front" {
  expect home([left, photo("front", at(50, 20, 100, 80))], at(52, 30, 40, 10)) == :near(1)
}

test "a caption under an inset goes to the inset, and one far from it to the backdrop" {
  objects = [photo("backdrop", at(0, 0, 300, 200)), left]
  expect home(objects, under_left) == :near(1)
  expect home(objects, at(10, 90, 80, 10)) == :one_of([0, 1])
  expect home(objects, at(10, 150, 80, 10)) == :near(0)
}

test "a caption from 5 to 15 mm beneath an inset raises a question" {
  objects = [photo("paper", at(0, 0, 127, 127)), photo("inset", at(10, 10, 60, 40))]
  expect home(objects, at(10, 54, 60, 6)) == :near(1)
  expect home(objects, at(10, each(55, 65), 60, 6)) == :one_of([0, 1])
  expect home(objects, at(10, 66, 60, 6)) == :near(0)
}

test "only a photo that can be seen makes a backdrop" {
  objects = [
    photo("paper", at(20, 20, 100, 100)),
    photo("reject", at(20, 30, 60, 40)),
    photo("overhanging", at(19, 30, 61, 40)),
  ]
  expect home(objects, at(30, 72, 40, 10)) == :near(0)
}

// README.md gives this as a limit.
test "on background paper, a mat under two pictures takes a caption from just beneath one" {
  matted: List<Object> = [
    photo("mat", at(20, 20, 220, 90)),
    photo("first", at(25, 25, 100, 80)),
    photo("second", at(135, 25, 100, 80)),
  ]
  under_first = at(45, 108, 60, 10)
  expect home(matted, under_first) == :near(1)
  on_paper = [photo("paper", at(0, 0, 305, 300), layer: -1)]
  expect home(matted + on_paper, under_first) == :near(0)
}

test "an inset that hangs over the page's edge still lies on its backdrop" {
  objects = [photo("backdrop", at(0, 0, 300, 200)), photo("inset", at(-5, 0, 100, 80))]
  expect home(objects, under_left) == :near(1)
}

test "a photo that's wholly off the page only gets a caption by being grouped with it" {
  outside = photo("outside", at(-100, 0, 100, 80))
  expect home([outside], under_left) == :no_photo
  expect home([group(2), outside], under_left) == :grouped_with(1)
}

test "it asks until one photo is more than 5 mm nearer" {
  expect home([left, right], at(105, 10, 10, 10)) == :one_of([0, 1])
  expect home([left, right], at(103, 10, 9, 10)) == :one_of([0, 1])
  expect home([left, right], at(103, 10, 8, 10)) == :near(0)
}

test "a question offers every photo that's tied" {
  third = photo("third", at(240, 0, 50, 80))
  expect home([left, right, third], at(0, 83, 290, 10)) == :one_of([0, 1, 2])
}

test "text more than 40 mm from every photo has none" {
  expect home([left], at(10, 120, 80, 10)) == :near(0)
  expect home([left], at(10, 121, 80, 10)) == :no_photo
  expect home([], under_left) == :no_photo
}

test "a rival just out of reach still raises a question" {
  expect home([left, photo("below", at(0, 171, 100, 80))], at(10, 120, 80, 10)) == :one_of([0, 1])
}

test "a caption stays with the only photo in its group, even a far or hidden one" {
  expect home([left, group(2), right], under_left) == :grouped_with(2)
  expect home([Object { ..left, layer: 1 }, group(2), left], under_left) == :grouped_with(2)
}

test "a caption grouped with several photos goes to one of them, at any distance" {
  far = photo("far", at(900, 0, 100, 80))
  farther = photo("farther", at(1900, 0, 100, 80))
  expect home([left, group(3), farther, far], under_left) == :near(3)
}

test "a hidden photo doesn't win by being nearest" {
  cover = photo("cover", at(0, 0, 150, 80))
  expect home([left, cover], under_left) == :near(1)
  expect home([Object { ..cover, layer: 1 }, group(3), left, right], under_left) == :near(3)
}

test "if every photo in its group is hidden, it asks about them all" {
  cover = photo("cover", at(0, 0, 300, 80), layer: 1)
  expect home([cover, group(3), left, right], under_right) == :one_of([2, 3])
}

const inset = photo("inset", at(5, 5, 25, 20))
const at_foot_of_left = at(10, 68, 80, 10)

test "an inset doesn't send a caption that's on its photo to the photo next door" {
  below = photo("below", at(0, 82, 100, 80))
  expect home([left, below], at_foot_of_left) == :near(0)
  expect home([left, below, inset], at_foot_of_left) == :near(0)
}

test "an inset doesn't send a caption that's on its photo to the background behind that" {
  expect home([photo("background", at(0, 0, 300, 200)), left, inset], at_foot_of_left) == :near(1)
}

test "an inset doesn't settle a question between its photo and the next" {
  below = photo("below", at(0, 92, 100, 80))
  caption = each(at(10, 80, 80, 10), at(10, 79, 80, 10))
  expect home([left, below, inset], caption) == :one_of([0, 1])
}

test "a photo that's only partly on a backdrop is asked about, and can't rule it out" {
  overlapping = photo("overlapping", at(0, 78, 100, 80))
  expect home([left, overlapping, inset], at(10, 66, 80, 10)) == :one_of([0, 1])
}

test "an inset outside the caption's group doesn't count against its backdrop" {
  below = photo("below", at(0, 82, 100, 80))
  near_foot = photo("near foot", at(10, 40, 80, 26), layer: 1)
  expect home([near_foot, group(3), left, below], at_foot_of_left) == :near(2)
}

// The rest is about the harm that a wrong cost would do. It knows nothing of how they're worked
// out. It stops before mats give way, since a mat's picture may not touch what the mat lies on.
fn photos_picked(page: Page, visible: [VisiblePhoto], caption: Int) -> List<Int> {
  pick(page, visible, caption, photos_grouped_with(page.objects, caption))
}

fn is_drawn_over(page: Page, front: Int, back: Int) -> Bool {
  (over, under) = (page.objects[front], page.objects[back])
  (over.layer, front) > (under.layer, back) and over.frame.patch().overlaps(under.frame.patch())
}

test "text written on a photo is about that one, or one on top of it" (sketches: List<Sketch>) {
  page = sketched_page(sketches)
  visible = visible_photos(page)
  for under in visible {
    for part in under.parts {
      corner = at(part.across.start, part.down.start, grid_mm, grid_mm)
      on_top = text("caption", corner, layer: page.objects[under.index].layer)
      written = Page { ..page, objects: page.objects + [on_top] }
      named = photos_picked(written, visible, page.objects.size)
      expect not named.is_empty()
      expect named.all(other => other == under.index or is_drawn_over(page, other, under.index))
    }
  }
}

test "a backdrop only ever passes a caption to a photo on top of it" (sketches: List<Sketch>) {
  page = sketched_page(sketches)
  visible = visible_photos(page)
  no_backdrops = visible.map(seen => VisiblePhoto { ..seen, is_backdrop: false })
  for index, sketch in sketches {
    if sketch.kind is not :text { continue }
    before = photos_picked(page, no_backdrops, index)
    after = photos_picked(page, visible, index)
    for gained in after {
      expect before.has(gained) or before.any(under => is_drawn_over(page, gained, under))
    }

    for lost in before {
      expect after.has(lost) or after.any(over => is_drawn_over(page, over, lost))
    }
  }
}
