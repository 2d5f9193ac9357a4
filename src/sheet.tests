import ./test_pages {
  Cell, Cells, Few, Sketch, at, beach, between, grid_mm, group, is_on_sketched_page, page_of, photo,
  pier, sketched_page, sticker, text,
}

test "an empty page makes an empty sheet" {
  expect arrange(page_of([])) == Sheet { entries: [], questions: [], other_text: [] }
}

test "photos and captions are in reading order, and repeated wording is kept" {
  sheet = arrange(page_of([
    photo("right", at(120, 0, 100, 80)),
    photo("left", at(0, 0, 100, 80)),
    text("1998", at(10, 95, 80, 10)),
    text("1998", at(10, 83, 80, 10)),
    text("between", at(105, 10, 10, 10)),
    text("far", at(0, 190, 80, 10)),
    group(2),
    photo("hidden", at(130, 10, 50, 50), layer: -1),
    text("secret", at(10, 10, 50, 10)),
  ]))
  years: List<Caption> = [
    Caption { index: 3, wording: "1998" },
    Caption { index: 2, wording: "1998" },
  ]
  expect sheet.entries == [
    Entry { photo: 1, is_hidden: false, captions: years },
    Entry { photo: 0, is_hidden: false, captions: [] },
    Entry { photo: 7, is_hidden: true, captions: [Caption { index: 8, wording: "secret" }] },
  ]
  expect sheet.questions
    == [Question { caption: Caption { index: 4, wording: "between" }, photos: [0, 1] }]
  expect sheet.other_text == [Caption { index: 5, wording: "far" }]
}

test "a photo that only sticks out beyond the page's edge is hidden, and wins nothing" {
  objects: List<Object> = [
    photo("behind", at(-5, 100, 100, 80)),
    photo("whole page", at(0, 0, 305, 305)),
    photo("inset", at(150, 20, 100, 80)),
    text("words", at(3, 130, 60, 10)),
  ]
  expect arrange(Page { width: 305, height: 305, objects }).entries == [
    Entry { photo: 1, is_hidden: false, captions: [Caption { index: 3, wording: "words" }] },
    Entry { photo: 2, is_hidden: false, captions: [] },
    Entry { photo: 0, is_hidden: true, captions: [] },
  ]
}

// Returns each text's wording, in the page's order, with its photo's name or those in its question.
fn pairings(objects: [Object]) -> List<(Text, List<Text>)> {
  placements(arrange(Page { width: 305, height: 305, objects })).map(((caption, photos)) => {
    (caption.wording, photos.map(index => name_of(objects[index])))
  })
}

fn placements(sheet: Sheet) -> List<(Caption, List<Int>)> {
  var found = sheet.questions.map(question => (question.caption, question.photos))
  for caption in sheet.other_text { found.push((caption, [])) }
  for entry in sheet.entries {
    for caption in entry.captions { found.push((caption, [entry.photo])) }
  }

  found.sorted_by(((caption, _)) => caption.index)
}

fn name_of(object: Object) -> Text {
  :photo(named) = object.content else panic("only a photo gets a caption")
  named.name
}

test "text that's parked off the page is listed by itself" {
  expect pairings([
    photo("garden", at(260, 10, 40, 80)),
    photo("spare", at(320, 10, 60, 50)),
    text("Just on", at(304, 20, 10, 10)),
    text("Just off", at(305, 40, 10, 10)),
    text("The spare one", at(320, 62, 60, 10)),
  ]) == [("Just on", ["garden"]), ("Just off", []), ("The spare one", [])]
}

test "text that only touches an edge is off the page, and 1 mm farther in is on it" {
  inside = each(0, 1)
  frame = each(
    at(inside - 10, 50, 10, 10),
    at(50, inside - 10, 10, 10),
    at(305 - inside, 50, 10, 10),
    at(50, 305 - inside, 10, 10),
    at(305 - inside, 305 - inside, 10, 10),
  )
  expect pairings([photo("whole page", at(0, 0, 305, 305)), text("words", frame)])
    == [("words", if inside == 1 { ["whole page"] } else { [] })]
}

test "text off the page stays with its group, if that has a photo" {
  garden = photo("garden", at(260, 10, 40, 80))
  spare = photo("spare", at(320, 10, 60, 50))
  parked = text("parked", at(320, 62, 60, 10))
  expect pairings([garden, group(2), spare, parked]) == [("parked", ["spare"])]
  expect pairings([group(3), garden, spare, parked]) == [("parked", ["garden"])]
  expect pairings([garden, spare, group(1), parked]) == [("parked", [])]
}

test "a caption that's covered up with its photo doesn't go to the replacement" {
  expect pairings([
    photo("reject", at(30, 30, 80, 60)),
    text("Uncle Bob, blinking", at(30, 92, 80, 10)),
    photo("better", at(20, 20, 120, 100), layer: 1),
  ]) == [("Uncle Bob, blinking", [])]
}

test "photos can cover text between them, as far as it's on the page, but stickers and text can't" {
  expect pairings([
    text("Under two", at(30, 20, 40, 10)),
    text("A sliver shows", at(10, 31, 20, 10)),
    photo("left", at(10, 10, 40, 30)),
    photo("right", at(50, 10, 40, 30)),
    text("On top", at(60, 12, 20, 6)),
    sticker("star", at(58, 11, 24, 8), layer: 1),
    text("Over that", at(60, 12, 20, 6)),
    text("Half off the page", at(295, 20, 20, 10)),
    photo("edge", at(280, 10, 25, 30)),
  ])
    == [
      ("Under two", []),
      ("A sliver shows", ["left"]),
      ("On top", ["right"]),
      ("Over that", ["right"]),
      ("Half off the page", []),
    ]
}

test "a group or an answer still places covered text" {
  covered = text("covered", at(15, 20, 30, 10))
  cake = photo("cake", at(10, 10, 40, 30))
  far = photo("far", at(200, 10, 40, 30))
  expect pairings([group(2), covered, far, cake]) == [("covered", ["far"])]
  expect pairings([group(3), covered, far, cake]) == [("covered", ["cake"])]
  expect placements(arrange(page_of([covered, cake]), Map.of_pairs([(0, Answer.photo(1))])))
    == [(Caption { index: 0, wording: "covered" }, [1])]
}

test "blank text is listed by itself, unchanged" {
  wording = each("", " ", "\t", "\r", "\n", " \t\r\n ")
  frame = each(between, pier.frame)
  expect pairings([pier, beach, text(wording, frame)]) == [(wording, [])]
}

test "text with any other character isn't blank, even if that can't be seen" {
  wording = each(" . ", "\u{b}", "\u{c}", "\u{a0}", "\u{200b}", "\u{3000}")
  expect pairings([pier, beach, text(wording, between)]) == [(wording, ["pier", "beach"])]
}

test "blank text stays with its group, if that has a photo" {
  expect pairings([
    pier,
    text("", at(10, 55, 30, 10)),
    text(" \n", at(40, 55, 30, 10)),
    group(3),
    beach,
    text("", at(10, 112, 60, 10)),
    text("Low tide", at(320, 70, 60, 10)),
  ]) == [("", []), (" \n", []), ("", ["beach"]), ("Low tide", ["beach"])]
  expect pairings([group(3), pier, beach, text("", between)]) == [("", ["pier", "beach"])]
  expect pairings([pier, beach, group(1), text("", between)]) == [("", [])]
}

const mat = photo("mat", at(10, 10, 112, 92))
const wedding = photo("wedding", at(16, 16, 100, 80), layer: 1)
const under_mat = text("Our wedding", at(26, 105, 80, 10))

// Adds a caption under the mat, after the other objects, and returns the names of its photos.
fn matted(others: [Object]) -> List<Text> { pairings(others + [under_mat])[0].1 }

test "a mat's caption goes to its picture, and the mat is still listed" {
  expect arrange(page_of([mat, wedding, under_mat])).entries == [
    Entry { photo: 0, is_hidden: false, captions: [] },
    Entry { photo: 1, is_hidden: false, captions: [Caption { index: 2, wording: "Our wedding" }] },
  ]
}

test "a border of 15 mm makes a mat, and one of 16 doesn't" {
  expect pairings([
    mat,
    photo("fifteen", at(25, 25, 82, 62), layer: 1),
    text("Matted", at(26, 105, 80, 10)),
    photo("wide", at(256, 10, 48, 60)),
    photo("sixteen", at(260, 26, 40, 34), layer: 1),
    text("Not matted", at(260, 73, 40, 10)),
  ]) == [("Matted", ["fifteen"]), ("Not matted", ["wide"])]

  more = each(0, 1)
  frame = each(
    at(25 + more, 25, 82 - more, 62),
    at(25, 25 + more, 82, 62 - more),
    at(25, 25, 82 - more, 62),
    at(25, 25, 82, 62 - more),
  )
  expect matted([mat, photo("picture", frame)]) == [if more == 0 { "picture" } else { "mat" }]
}

test "a picture can be flush with its mat's edge, but can't stick out" {
  expect matted([mat, photo("picture", at(10, 10, 112, 80))]) == ["picture"]
  frame = each(at(9, 10, 113, 80), at(10, 9, 112, 81), at(10, 10, 113, 80))
  expect matted([mat, photo("picture", frame)]) == ["mat"]
}

test "what hangs over the page's edge is left out of a mat and its picture" {
  expect matted([photo("mat", at(-50, 10, 172, 92)), photo("picture", at(15, 16, 100, 80))])
    == ["picture"]
  expect matted([photo("mat", at(0, 10, 122, 92)), photo("picture", at(-50, 16, 166, 80))])
    == ["picture"]
}

test "a caption passes through a double mat" {
  inner_mat = photo("inner mat", at(20, 20, 92, 72), layer: 1)
  picture = photo("wedding", at(30, 30, 72, 52), layer: 2)
  expect matted([mat, inner_mat, picture]) == ["wedding"]
  expect matted([picture, inner_mat, mat]) == ["wedding"]

  // The picture is too far in for the outer mat to frame it, and the inner one isn't in the group.
  expect matted([inner_mat, group(3), mat, picture]) == ["mat"]
}

test "a question offers the pictures in place of their mats" {
  expect pairings([
    photo("upper mat", at(10, 10, 60, 40)),
    photo("pier", at(13, 13, 54, 34), layer: 1),
    photo("lower mat", at(10, 70, 60, 40)),
    photo("beach", at(18, 78, 44, 24), layer: 1),
    text("August", at(20, 55, 40, 10)),
  ]) == [("August", ["pier", "beach"])]
}

test "there's no question between a narrow mat and its own picture" {
  expect matted([mat, photo("picture", at(12, 12, 108, 88))]) == ["picture"]
}

test "if mats frame several pictures, the question offers each once" {
  pictures = [photo("first", at(12, 12, 100, 80)), photo("second", at(20, 20, 100, 80))]
  expect matted([mat] + pictures) == ["first", "second"]
  expect matted([mat, photo("inner mat", at(11, 11, 110, 90))] + pictures) == ["first", "second"]
}

test "for a grouped caption, a mat only frames the photos in that group" {
  expect pairings([
    group(5),
    group(2),
    mat,
    text("Cut from my dress", at(26, 118, 80, 8)),
    wedding,
    under_mat,
  ]) == [("Cut from my dress", ["mat"]), ("Our wedding", ["wedding"])]
  expect matted([wedding, group(3), mat, photo("far", at(200, 200, 50, 50))]) == ["mat"]
  expect matted([mat, group(1), wedding]) == ["wedding"]
}

test "a hidden photo isn't framed" {
  behind = photo("behind", at(16, 16, 100, 80))
  expect matted([behind, photo("front", at(10, 10, 112, 92), layer: 1)]) == ["front"]
  expect matted([mat, wedding, photo("cover", at(16, 0, 100, 96), layer: 2)]) == ["mat"]
}

test "an answer moves its own text alone, and its place keeps reading order" {
  sheet = arrange(
    test_pages.whitby_page(),
    Map.of_pairs([(6, Answer.photo(1)), (3, Answer.photo(0)), (5, Answer.no_photo)]),
  )
  expect sheet.entries.map(entry => entry.captions.map(caption => caption.wording).join(", "))
    == ["Ticket stub", "August, Low tide"]
  expect sheet.questions
    == [Question { caption: Caption { index: 4, wording: "August" }, photos: [0, 1] }]
  expect sheet.other_text == [Caption { index: 5, wording: "Whitby & <us>" }]
}

test "an answer can name a hidden photo, a mat, or one outside the caption's group" {
  page = page_of([
    photo("blurry", at(20, 20, 40, 40)),
    photo("cake", at(260, 10, 40, 40)),
    group(3),
    mat,
    wedding,
    under_mat,
  ])
  chosen = each(0, 1, 3)
  expect placements(arrange(page, Map.of_pairs([(5, Answer.photo(chosen))])))
    == [(Caption { index: 5, wording: "Our wedding" }, [chosen])]
}

// The rest is a slow model of the rules in README.md. It paints the sketches onto a grid, and
// measures by counting cells.
type Point = (Int, Int)

fn cells_of(sketch: Sketch) -> List<Point> {
  List.filled_by(
    sketch.width * sketch.height,
    n => (sketch.x + n % sketch.width, sketch.y + n / sketch.width),
  )
}

fn cells_on_page(sketch: Sketch) -> List<Point> {
  cells_of(sketch).filter(cell => is_on_sketched_page(cell.0, cell.1))
}

fn seen_cells(sketches: [Sketch]) -> Map<Int, List<Point>> {
  var canvas = Map<Point, Int>()
  for layer in 0..=5 {
    for index, sketch in sketches {
      if sketch.kind is not :photo or sketch.layer != layer { continue }
      for cell in cells_on_page(sketch) { canvas[cell] = index }
    }
  }

  var seen = Map<Int, List<Point>>()
  for cell, index in canvas { seen.get_or_insert(index, []).push(cell) }
  seen
}

fn model_gap(written: [Point], seen: [Point]) -> Int {
  gaps = written.flat_map(
    a => seen.map(b => max(0, (a.0 - b.0).abs() - 1) + max(0, (a.1 - b.1).abs() - 1))
  )
  grid_mm * (gaps.min() else panic("both have cells"))
}

fn model_misalignment(written: Set<Int>, seen: [Int]) -> Int {
  lines = seen.sorted()
  (first, last) = (lines[0], lines[lines.size - 1])
  shorter = min(written.size, last - first + 1)
  20 * (shorter - written.count(line => first <= line <= last)) / shorter
}

fn model_out_of_line(written: [Point], seen: [Point]) -> Int {
  min(
    model_misalignment(Set.of(written.map(cell => cell.0)), seen.map(cell => cell.0)),
    model_misalignment(Set.of(written.map(cell => cell.1)), seen.map(cell => cell.1)),
  )
}

fn model_cost(written: [Point], seen: [Point]) -> Int {
  cells_off = written.count(cell => not seen.has(cell))
  model_gap(written, seen) + 20 * cells_off / written.size + model_out_of_line(written, seen)
}

fn model_best(costs: Map<Int, Int>) -> List<Int> {
  costs.filter((_, cost) => costs.all((_, other) => cost <= other + 5)).keys()
}

fn is_partly_on(sketches: [Sketch], front: Int, back: Int) -> Bool {
  (sketches[front].layer, front) > (sketches[back].layer, back)
    and cells_on_page(sketches[front]).any(cell => cells_of(sketches[back]).has(cell))
}

fn is_wholly_on(sketches: [Sketch], front: Int, back: Int) -> Bool {
  is_partly_on(sketches, front, back)
    and cells_on_page(sketches[front]).all(cell => cells_of(sketches[back]).has(cell))
}

// Whether some cell of the text is on bare paper, or on a photo that was painted before it.
fn model_shows(sketches: [Sketch], seen: Map<Int, List<Point>>, caption: Int) -> Bool {
  cells_on_page(sketches[caption]).any(cell => seen.all((index, cells) => {
    not cells.has(cell) or (sketches[index].layer, index) < (sketches[caption].layer, caption)
  }))
}

// Returns the photos of the group with the fewest, among those that hold the caption and any photo.
fn model_group(objects: [Object], caption: Int) -> List<Int> {
  var fewest = List<Int>()
  for index, object in objects {
    :group(count) = object.content else continue
    members = List.filled_by(Int(count), n => index + 1 + n)
    photos = members.filter(member => objects[member].content is :photo(_))
    if not members.has(caption) or photos.is_empty() { continue }
    if fewest.is_empty() or photos.size < fewest.size { fewest = photos }
  }

  fewest
}

// Returns the caption's photo, or the photos that its question offers, or no photos.
fn model_photos(sketches: [Sketch], seen: Map<Int, List<Point>>, caption: Int) -> List<Int> {
  grouped = model_group(sketched_page(sketches).objects, caption)
  rivals = seen.keys().sorted().filter(index => grouped.is_empty() or grouped.has(index))
  if grouped.size == 1 or rivals.is_empty() { return grouped }

  if grouped.is_empty() and sketches[caption].kind is :blank_text { return [] }
  if grouped.is_empty() and not model_shows(sketches, seen, caption) { return [] }

  written = cells_of(sketches[caption])
  if grouped.is_empty() and seen.all((_, cells) => model_gap(written, cells) > 40) { return [] }

  costs = Map.of(rivals, index => (index, model_cost(written, seen[index])))
  var photos = Set<Int>()
  for leader in model_best(costs) {
    is_backdrop = seen.any((other, _) => is_wholly_on(sketches, other, leader))
    if not is_backdrop or not written.any(cell => seen[leader].has(cell)) {
      photos.add(leader)
      continue
    }

    var rematch = costs.filter((other, _) => is_partly_on(sketches, other, leader))
    handicap = 30 + model_out_of_line(written, seen[leader])
    rematch[leader] = handicap
    photos.extend(model_best(rematch))
    if not rematch.any(
      (other, cost) => is_wholly_on(sketches, other, leader) and cost + 5 < handicap
    ) {
      photos.add(leader)
    }
  }

  Set.of(photos.keys().flat_map(chosen => model_pictures(sketches, rivals, chosen))).keys().sorted()
}

// No cell of a mat is more than 15 mm, across or down, from some cell of its picture.
fn model_frames(sketches: [Sketch], back: Int, front: Int) -> Bool {
  picture = cells_on_page(sketches[front])
  is_wholly_on(sketches, front, back)
    and cells_on_page(sketches[back])
      .all(a => picture.any(b => grid_mm * max((a.0 - b.0).abs(), (a.1 - b.1).abs()) <= 15))
}

fn model_pictures(sketches: [Sketch], rivals: [Int], chosen: Int) -> List<Int> {
  framed = rivals.filter(other => model_frames(sketches, chosen, other))
  if framed.is_empty() { return [chosen] }
  framed.flat_map(other => model_pictures(sketches, rivals, other))
}

fn expect_as_modeled(sketches: [Sketch]) {
  sheet = arrange(sketched_page(sketches))
  found = placements(sheet).map(((caption, photos)) => (caption.index, photos))
  seen = seen_cells(sketches)
  var expected = List<(Int, List<Int>)>()
  for index, sketch in sketches {
    if sketch.kind is :text | :blank_text {
      expected.push((index, model_photos(sketches, seen, index)))
    }
  }

  expect found == expected
  expect sheet.entries.size == sketches.count(sketch => sketch.kind is :photo)
  expect sheet.entries.all(entry => entry.is_hidden == not seen.has(entry.photo))
}

test "every caption lands where the model puts it" (sketches: List<Sketch>) {
  expect_as_modeled(sketches)
}

// Text is seldom wholly covered by chance, so here two photos are cut to fit over each, side by
// side. Their layers decide whether they're in front.
test "on pages full of covered text, every caption lands where the model puts it" (
  parts: List<(Sketch, Cells, Few, Few)>,
) {
  expect_as_modeled(parts.flat_map(((sketch, width, left_layer, right_layer)) => {
    var stacked: List<Sketch> = [sketch]
    if sketch.kind is not :text { return stacked }
    stacked.push(Sketch { ..sketch, kind: :photo, width, layer: left_layer })
    if Cell.of(sketch.x + width) is some(x) {
      stacked.push(Sketch { ..sketch, kind: :photo, x, layer: right_layer })
    }

    stacked
  }))
}

// Photos seldom frame each other by chance, so these are cut to fit. Three cells are too wide.
type Border = Int where 0 <= it <= 3
data Inset { left: Border, top: Border, right: Border, bottom: Border, is_on_last: Bool }
type Insets = List<Inset> where it.size <= 3

// Returns the photo at the bottom, and one for each inset, which is on that or on the one before.
fn stack(bottom: Sketch, insets: [Inset]) -> List<Sketch> {
  var photos: List<Sketch> = [bottom]
  for inset in insets {
    under = if inset.is_on_last { photos[photos.size - 1] } else { bottom }
    width = Cells.of(under.width - inset.left - inset.right) else continue
    height = Cells.of(under.height - inset.top - inset.bottom) else continue
    x = Cell.of(under.x + inset.left) else continue
    y = Cell.of(under.y + inset.top) else continue
    photos.push(Sketch { ..under, x, y, width, height })
  }

  photos
}

test "on pages full of mats, every caption lands where the model puts it" (
  parts: List<(Sketch, Insets)>,
) {
  expect_as_modeled(parts.flat_map(((sketch, insets)) => {
    stack(sketch, if sketch.kind is :photo { insets } else { [] })
  }))
}
