import ./test_albums { placements }
import ./test_pages { at, group, mat, page_of, photo, text, under_mat, wedding, whitby_page }

test "an empty page makes an empty sheet" {
  expect arrange(page_of([])) == Sheet { entries: [], questions: [], other_text: [] }
}

test "photos and captions are in reading order, and repeated wording is kept" {
  sheet = arrange(page_of([
    photo("right", at(120, 0, 100, 80)),
    photo("left", at(0, 0, 100, 80)),
    text("1998", at(10, 95, 80, 10)),
    text("1998", at(10, 83, 80, 10)),
    text("between", at(105, 10, 10, 10)),
    text("far", at(0, 190, 80, 10)),
    group(2),
    photo("hidden", at(130, 10, 50, 50), layer: -1),
    text("secret", at(10, 10, 50, 10)),
  ]))
  years: List<Caption> = [
    Caption { index: 3, wording: "1998" },
    Caption { index: 2, wording: "1998" },
  ]
  expect sheet.entries == [
    Entry { photo: 1, is_hidden: false, captions: years },
    Entry { photo: 0, is_hidden: false, captions: [] },
    Entry { photo: 7, is_hidden: true, captions: [Caption { index: 8, wording: "secret" }] },
  ]
  expect sheet.questions
    == [Question { caption: Caption { index: 4, wording: "between" }, photos: [0, 1] }]
  expect sheet.other_text == [Caption { index: 5, wording: "far" }]
}

test "a photo that only sticks out beyond the page's edge is hidden, and wins nothing" {
  objects: List<Object> = [
    photo("behind", at(-5, 100, 100, 80)),
    photo("whole page", at(0, 0, 305, 305)),
    photo("inset", at(150, 20, 100, 80)),
    text("words", at(3, 130, 60, 10)),
  ]
  expect arrange(Page { width: 305, height: 305, objects }).entries == [
    Entry { photo: 1, is_hidden: false, captions: [Caption { index: 3, wording: "words" }] },
    Entry { photo: 2, is_hidden: false, captions: [] },
    Entry { photo: 0, is_hidden: true, captions: [] },
  ]
}

test "an answer moves its own text alone, and its place keeps reading order" {
  sheet = arrange(
    whitby_page(),
    Map.of_pairs([(6, Answer.photo(1)), (3, Answer.photo(0)), (5, Answer.no_photo)]),
  )
  expect sheet.entries.map(entry => entry.captions.map(caption => caption.wording).join(", "))
    == ["Ticket stub", "August, Low tide"]
  expect sheet.questions
    == [Question { caption: Caption { index: 4, wording: "August" }, photos: [0, 1] }]
  expect sheet.other_text == [Caption { index: 5, wording: "Whitby & <us>" }]
}

test "an answer can name a hidden photo, a mat, or one outside the caption's group" {
  page = page_of([
    photo("blurry", at(20, 20, 40, 40)),
    photo("cake", at(260, 10, 40, 40)),
    group(3),
    mat,
    wedding,
    under_mat,
  ])
  chosen = each(0, 1, 3)
  expect placements(arrange(page, Map.of_pairs([(5, Answer.photo(chosen))])))
    == [(Caption { index: 5, wording: "Our wedding" }, [chosen])]
}
