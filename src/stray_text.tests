// Text that's off the page, covered up or blank, which pairing.stet calls stray.
import ./answer { Answer }
import ./sheet { Caption, arrange }
import ./test_albums { pairings, placements }
import ./test_pages { at, beach, between, group, page_of, photo, pier, sticker, text }

test "text that's parked off the page is listed by itself" {
  expect pairings([
    photo("garden", at(260, 10, 40, 80)),
    photo("spare", at(320, 10, 60, 50)),
    text("Just on", at(304, 20, 10, 10)),
    text("Just off", at(305, 40, 10, 10)),
    text("The spare one", at(320, 62, 60, 10)),
  ]) == [("Just on", ["garden"]), ("Just off", []), ("The spare one", [])]
}

test "text that only touches an edge is off the page, and 1 mm farther in is on it" {
  inside = each(0, 1)
  frame = each(
    at(inside - 10, 50, 10, 10),
    at(50, inside - 10, 10, 10),
    at(305 - inside, 50, 10, 10),
    at(50, 305 - inside, 10, 10),
    at(305 - inside, 305 - inside, 10, 10),
  )
  expect pairings([photo("whole page", at(0, 0, 305, 305)), text("words", frame)])
    == [("words", if inside == 1 { ["whole page"] } else { [] })]
}

test "text off the page stays with its group, if that has a photo" {
  garden = photo("garden", at(260, 10, 40, 80))
  spare = photo("spare", at(320, 10, 60, 50))
  parked = text("parked", at(320, 62, 60, 10))
  expect pairings([garden, group(2), spare, parked]) == [("parked", ["spare"])]
  expect pairings([group(3), garden, spare, parked]) == [("parked", ["garden"])]
  expect pairings([garden, spare, group(1), parked]) == [("parked", [])]
}

test "a caption that's covered up with its photo doesn't go to the replacement" {
  expect pairings([
    photo("reject", at(30, 30, 80, 60)),
    text("Uncle Bob, blinking", at(30, 92, 80, 10)),
    photo("better", at(20, 20, 120, 100), layer: 1),
  ]) == [("Uncle Bob, blinking", [])]
}

test "photos can cover text between them, as far as it's on the page, but stickers and text can't" {
  expect pairings([
    text("Under two", at(30, 20, 40, 10)),
    text("A sliver shows", at(10, 31, 20, 10)),
    photo("left", at(10, 10, 40, 30)),
    photo("right", at(50, 10, 40, 30)),
    text("On top", at(60, 12, 20, 6)),
    sticker("star", at(58, 11, 24, 8), layer: 1),
    text("Over that", at(60, 12, 20, 6)),
    text("Half off the page", at(295, 20, 20, 10)),
    photo("edge", at(280, 10, 25, 30)),
  ])
    == [
      ("Under two", []),
      ("A sliver shows", ["left"]),
      ("On top", ["right"]),
      ("Over that", ["right"]),
      ("Half off the page", []),
    ]
}

test "a group or an answer still places covered text" {
  covered = text("covered", at(15, 20, 30, 10))
  cake = photo("cake", at(10, 10, 40, 30))
  far = photo("far", at(200, 10, 40, 30))
  expect pairings([group(2), covered, far, cake]) == [("covered", ["far"])]
  expect pairings([group(3), covered, far, cake]) == [("covered", ["cake"])]
  expect placements(arrange(page_of([covered, cake]), Map.of_pairs([(0, Answer.photo(1))])))
    == [(Caption { index: 0, wording: "covered" }, [1])]
}

test "blank text is listed by itself, unchanged" {
  wording = each("", " ", "\t", "\r", "\n", " \t\r\n ")
  frame = each(between, pier.frame)
  expect pairings([pier, beach, text(wording, frame)]) == [(wording, [])]
}

test "text with any other character isn't blank, even if that can't be seen" {
  wording = each(" . ", "\u{b}", "\u{c}", "\u{a0}", "\u{200b}", "\u{3000}")
  expect pairings([pier, beach, text(wording, between)]) == [(wording, ["pier", "beach"])]
}

test "blank text stays with its group, if that has a photo" {
  expect pairings([
    pier,
    text("", at(10, 55, 30, 10)),
    text(" \n", at(40, 55, 30, 10)),
    group(3),
    beach,
    text("", at(10, 112, 60, 10)),
    text("Low tide", at(320, 70, 60, 10)),
  ]) == [("", []), (" \n", []), ("", ["beach"]), ("Low tide", ["beach"])]
  expect pairings([group(3), pier, beach, text("", between)]) == [("", ["pier", "beach"])]
  expect pairings([pier, beach, group(1), text("", between)]) == [("", [])]
}
