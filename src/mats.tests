import ./page { Object }
import ./sheet { Caption, Entry, arrange }
import ./test_albums { pairings }
import ./test_pages { at, group, mat, page_of, photo, text, under_mat, wedding }

// Adds a caption under the mat, after the other objects, and returns the names of its photos.
fn matted(others: [Object]) -> List<Text> { pairings(others + [under_mat])[0].1 }

test "a mat's caption goes to its picture, and the mat is still listed" {
  expect arrange(page_of([mat, wedding, under_mat])).entries == [
    Entry { photo: 0, is_hidden: false, captions: [] },
    Entry { photo: 1, is_hidden: false, captions: [Caption { index: 2, wording: "Our wedding" }] },
  ]
}

test "a border of 15 mm makes a mat, and one of 16 doesn't" {
  expect pairings([
    mat,
    photo("fifteen", at(25, 25, 82, 62), layer: 1),
    text("Matted", at(26, 105, 80, 10)),
    photo("wide", at(256, 10, 48, 60)),
    photo("sixteen", at(260, 26, 40, 34), layer: 1),
    text("Not matted", at(260, 73, 40, 10)),
  ]) == [("Matted", ["fifteen"]), ("Not matted", ["wide"])]

  more = each(0, 1)
  frame = each(
    at(25 + more, 25, 82 - more, 62),
    at(25, 25 + more, 82, 62 - more),
    at(25, 25, 82 - more, 62),
    at(25, 25, 82, 62 - more),
  )
  expect matted([mat, photo("picture", frame)]) == [if more == 0 { "picture" } else { "mat" }]
}

test "a picture can be flush with its mat's edge, but can't stick out" {
  expect matted([mat, photo("picture", at(10, 10, 112, 80))]) == ["picture"]
  frame = each(at(9, 10, 113, 80), at(10, 9, 112, 81), at(10, 10, 113, 80))
  expect matted([mat, photo("picture", frame)]) == ["mat"]
}

test "what hangs over the page's edge is left out of a mat and its picture" {
  expect matted([photo("mat", at(-50, 10, 172, 92)), photo("picture", at(15, 16, 100, 80))])
    == ["picture"]
  expect matted([photo("mat", at(0, 10, 122, 92)), photo("picture", at(-50, 16, 166, 80))])
    == ["picture"]
}

test "a caption passes through a double mat" {
  inner_mat = photo("inner mat", at(20, 20, 92, 72), layer: 1)
  picture = photo("wedding", at(30, 30, 72, 52), layer: 2)
  expect matted([mat, inner_mat, picture]) == ["wedding"]
  expect matted([picture, inner_mat, mat]) == ["wedding"]

  // The picture is too far in for the outer mat to frame it, and the inner one isn't in the group.
  expect matted([inner_mat, group(3), mat, picture]) == ["mat"]
}

test "a question offers the pictures in place of their mats" {
  expect pairings([
    photo("upper mat", at(10, 10, 60, 40)),
    photo("pier", at(13, 13, 54, 34), layer: 1),
    photo("lower mat", at(10, 70, 60, 40)),
    photo("beach", at(18, 78, 44, 24), layer: 1),
    text("August", at(20, 55, 40, 10)),
  ]) == [("August", ["pier", "beach"])]
}

test "there's no question between a narrow mat and its own picture" {
  expect matted([mat, photo("picture", at(12, 12, 108, 88))]) == ["picture"]
}

test "if mats frame several pictures, the question offers each once" {
  pictures = [photo("first", at(12, 12, 100, 80)), photo("second", at(20, 20, 100, 80))]
  expect matted([mat] + pictures) == ["first", "second"]
  expect matted([mat, photo("inner mat", at(11, 11, 110, 90))] + pictures) == ["first", "second"]
}

test "for a grouped caption, a mat only frames the photos in that group" {
  expect pairings([
    group(5),
    group(2),
    mat,
    text("Cut from my dress", at(26, 118, 80, 8)),
    wedding,
    under_mat,
  ]) == [("Cut from my dress", ["mat"]), ("Our wedding", ["wedding"])]
  expect matted([wedding, group(3), mat, photo("far", at(200, 200, 50, 50))]) == ["mat"]
  expect matted([mat, group(1), wedding]) == ["wedding"]
}

test "a hidden photo isn't framed" {
  behind = photo("behind", at(16, 16, 100, 80))
  expect matted([behind, photo("front", at(10, 10, 112, 92), layer: 1)]) == ["front"]
  expect matted([mat, wedding, photo("cover", at(16, 0, 100, 96), layer: 2)]) == ["mat"]
}
