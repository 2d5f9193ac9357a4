// A slow model of the steps in README.md. It paints the sketches onto a grid, and measures by
// counting cells. It shares no code with what it checks, so that one slip can't change both.
import ./page { Object }
import ./sheet { arrange }
import ./test_albums { placements }
import ./test_pages { Cell, Cells, Few, Sketch, grid_mm, is_on_sketched_page, sketched_page }

type Point = (Int, Int)

fn cells_of(sketch: Sketch) -> List<Point> {
  List.filled_by(
    sketch.width * sketch.height,
    n => (sketch.x + n % sketch.width, sketch.y + n / sketch.width),
  )
}

fn cells_on_page(sketch: Sketch) -> List<Point> {
  cells_of(sketch).filter(cell => is_on_sketched_page(cell.0, cell.1))
}

fn seen_cells(sketches: [Sketch]) -> Map<Int, List<Point>> {
  var canvas = Map<Point, Int>()
  for layer in 0..=5 {
    for index, sketch in sketches {
      if sketch.kind is not :photo or sketch.layer != layer { continue }
      for cell in cells_on_page(sketch) { canvas[cell] = index }
    }
  }

  var seen = Map<Int, List<Point>>()
  for cell, index in canvas { seen.get_or_insert(index, []).push(cell) }
  seen
}

fn model_gap(written: [Point], seen: [Point]) -> Int {
  gaps = written.flat_map(
    a => seen.map(b => max(0, (a.0 - b.0).abs() - 1) + max(0, (a.1 - b.1).abs() - 1))
  )
  grid_mm * (gaps.min() else panic("both have cells"))
}

fn model_misalignment(written: Set<Int>, seen: [Int]) -> Int {
  lines = seen.sorted()
  (first, last) = (lines[0], lines[lines.size - 1])
  shorter = min(written.size, last - first + 1)
  20 * (shorter - written.count(line => first <= line <= last)) / shorter
}

fn model_out_of_line(written: [Point], seen: [Point]) -> Int {
  min(
    model_misalignment(Set.of(written.map(cell => cell.0)), seen.map(cell => cell.0)),
    model_misalignment(Set.of(written.map(cell => cell.1)), seen.map(cell => cell.1)),
  )
}

fn model_cost(written: [Point], seen: [Point]) -> Int {
  cells_off = written.count(cell => not seen.has(cell))
  model_gap(written, seen) + 20 * cells_off / written.size + model_out_of_line(written, seen)
}

fn model_best(costs: Map<Int, Int>) -> List<Int> {
  costs.filter((_, cost) => costs.all((_, other) => cost <= other + 5)).keys()
}

fn is_partly_on(sketches: [Sketch], front: Int, back: Int) -> Bool {
  (sketches[front].layer, front) > (sketches[back].layer, back)
    and cells_on_page(sketches[front]).any(cell => cells_of(sketches[back]).has(cell))
}

fn is_wholly_on(sketches: [Sketch], front: Int, back: Int) -> Bool {
  is_partly_on(sketches, front, back)
    and cells_on_page(sketches[front]).all(cell => cells_of(sketches[back]).has(cell))
}

// Whether some cell of the text is on bare paper, or on a photo that was painted before it.
fn model_shows(sketches: [Sketch], seen: Map<Int, List<Point>>, caption: Int) -> Bool {
  cells_on_page(sketches[caption]).any(cell => seen.all((index, cells) => {
    not cells.has(cell) or (sketches[index].layer, index) < (sketches[caption].layer, caption)
  }))
}

// Returns the photos of the group with the fewest, among those that hold the caption and any photo.
fn model_group(objects: [Object], caption: Int) -> List<Int> {
  var fewest = List<Int>()
  for index, object in objects {
    :group(count) = object.content else continue
    members = List.filled_by(Int(count), n => index + 1 + n)
    photos = members.filter(member => objects[member].content is :photo(_))
    if not members.has(caption) or photos.is_empty() { continue }
    if fewest.is_empty() or photos.size < fewest.size { fewest = photos }
  }

  fewest
}

// Returns the caption's photo, or the photos that its question offers, or no photos.
fn model_photos(sketches: [Sketch], seen: Map<Int, List<Point>>, caption: Int) -> List<Int> {
  grouped = model_group(sketched_page(sketches).objects, caption)
  rivals = seen.keys().sorted().filter(index => grouped.is_empty() or grouped.has(index))
  if grouped.size == 1 or rivals.is_empty() { return grouped }

  if grouped.is_empty() and sketches[caption].kind is :blank_text { return [] }
  if grouped.is_empty() and not model_shows(sketches, seen, caption) { return [] }

  written = cells_of(sketches[caption])
  if grouped.is_empty() and seen.all((_, cells) => model_gap(written, cells) > 40) { return [] }

  costs = Map.of(rivals, index => (index, model_cost(written, seen[index])))
  var photos = Set<Int>()
  for leader in model_best(costs) {
    is_backdrop = seen.any((other, _) => is_wholly_on(sketches, other, leader))
    if not is_backdrop or not written.any(cell => seen[leader].has(cell)) {
      photos.add(leader)
      continue
    }

    var rematch = costs.filter((other, _) => is_partly_on(sketches, other, leader))
    handicap = 30 + model_out_of_line(written, seen[leader])
    rematch[leader] = handicap
    photos.extend(model_best(rematch))
    if not rematch.any(
      (other, cost) => is_wholly_on(sketches, other, leader) and cost + 5 < handicap
    ) {
      photos.add(leader)
    }
  }

  Set.of(photos.keys().flat_map(chosen => model_pictures(sketches, rivals, chosen))).keys().sorted()
}

// No cell of a mat is more than 15 mm, across or down, from some cell of its picture.
fn model_frames(sketches: [Sketch], back: Int, front: Int) -> Bool {
  picture = cells_on_page(sketches[front])
  is_wholly_on(sketches, front, back)
    and cells_on_page(sketches[back])
      .all(a => picture.any(b => grid_mm * max((a.0 - b.0).abs(), (a.1 - b.1).abs()) <= 15))
}

fn model_pictures(sketches: [Sketch], rivals: [Int], chosen: Int) -> List<Int> {
  framed = rivals.filter(other => model_frames(sketches, chosen, other))
  if framed.is_empty() { return [chosen] }
  framed.flat_map(other => model_pictures(sketches, rivals, other))
}

fn expect_as_modeled(sketches: [Sketch]) {
  sheet = arrange(sketched_page(sketches))
  found = placements(sheet).map(((caption, photos)) => (caption.index, photos))
  seen = seen_cells(sketches)
  var expected = List<(Int, List<Int>)>()
  for index, sketch in sketches {
    if sketch.kind is :text | :blank_text {
      expected.push((index, model_photos(sketches, seen, index)))
    }
  }

  expect found == expected
  expect sheet.entries.size == sketches.count(sketch => sketch.kind is :photo)
  expect sheet.entries.all(entry => entry.is_hidden == not seen.has(entry.photo))
}

test "every caption lands where the model puts it" (sketches: List<Sketch>) {
  expect_as_modeled(sketches)
}

// Text is seldom wholly covered by chance, so here two photos are cut to fit over each, side by
// side. Their layers decide whether they're in front.
test "on pages full of covered text, every caption lands where the model puts it" (
  parts: List<(Sketch, Cells, Few, Few)>,
) {
  expect_as_modeled(parts.flat_map(((sketch, width, left_layer, right_layer)) => {
    var stacked: List<Sketch> = [sketch]
    if sketch.kind is not :text { return stacked }
    stacked.push(Sketch { ..sketch, kind: :photo, width, layer: left_layer })
    if Cell.of(sketch.x + width) is some(x) {
      stacked.push(Sketch { ..sketch, kind: :photo, x, layer: right_layer })
    }

    stacked
  }))
}

// Photos seldom frame each other by chance, so these are cut to fit. Three cells are too wide.
type Border = Int where 0 <= it <= 3
data Inset { left: Border, top: Border, right: Border, bottom: Border, is_on_last: Bool }
type Insets = List<Inset> where it.size <= 3

// Returns the photo at the bottom, and one for each inset, which is on that or on the one before.
fn stack(bottom: Sketch, insets: [Inset]) -> List<Sketch> {
  var photos: List<Sketch> = [bottom]
  for inset in insets {
    under = if inset.is_on_last { photos[photos.size - 1] } else { bottom }
    width = Cells.of(under.width - inset.left - inset.right) else continue
    height = Cells.of(under.height - inset.top - inset.bottom) else continue
    x = Cell.of(under.x + inset.left) else continue
    y = Cell.of(under.y + inset.top) else continue
    photos.push(Sketch { ..under, x, y, width, height })
  }

  photos
}

test "on pages full of mats, every caption lands where the model puts it" (
  parts: List<(Sketch, Insets)>,
) {
  expect_as_modeled(parts.flat_map(((sketch, insets)) => {
    stack(sketch, if sketch.kind is :photo { insets } else { [] })
  }))
}
