import ./test_pages { at, group, photo, text }

test "an empty page makes an empty sheet" {
  expect arrange([]) == Sheet { entries: [], questions: [], other_text: [] }
}

test "photos and captions are in reading order, and repeated wording is kept" {
  sheet = arrange([
    photo("right", at(120, 0, 100, 80)),
    photo("left", at(0, 0, 100, 80)),
    text("1998", at(10, 95, 80, 10)),
    text("1998", at(10, 83, 80, 10)),
    text("between", at(105, 10, 10, 10)),
    text("far", at(0, 190, 80, 10)),
    group(2),
    photo("hidden", at(130, 10, 50, 50), layer: -1),
    text("secret", at(10, 10, 50, 10)),
  ])
  years: List<Caption> = [
    Caption { index: 3, wording: "1998" },
    Caption { index: 2, wording: "1998" },
  ]
  expect sheet.entries == [
    Entry { photo: 1, is_hidden: false, captions: years },
    Entry { photo: 0, is_hidden: false, captions: [] },
    Entry { photo: 7, is_hidden: true, captions: [Caption { index: 8, wording: "secret" }] },
  ]
  expect sheet.questions
    == [Question { caption: Caption { index: 4, wording: "between" }, photos: [0, 1] }]
  expect sheet.other_text == [Caption { index: 5, wording: "far" }]
}
