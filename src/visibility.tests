import ./test_pages {
  Sketch, at, grid_mm, is_on_sketched_page, page_of, photo, sketched_page, sticker, text,
}

fn visible_area(objects: [Object], index: Int) -> Int {
  area(visible_parts(page_of(objects), index))
}

fn area(parts: [Patch]) -> Int {
  parts.sum(part => (part.across.end - part.across.start) * (part.down.end - part.down.start))
}

const square = at(0, 0, 10, 10)

test "a higher layer is in front, whatever the order" {
  objects = [photo("front", square, layer: 1), photo("back", square)]
  expect visible_area(objects, 0) == 100 and visible_area(objects, 1) == 0
}

test "within a layer, the later photo is in front" {
  objects = [photo("back", square), photo("front", square)]
  expect visible_area(objects, 0) == 0 and visible_area(objects, 1) == 100
}

test "two photos can hide a third between them, unless they leave a crack" {
  back = photo("back", square)
  left = photo("left", at(0, 0, 5, 10))
  expect visible_area([back, left, photo("right", at(5, 0, 5, 10))], 0) == 0
  expect visible_area([back, left, photo("right", at(6, 0, 5, 10))], 0) == 10
}

test "stickers and text hide nothing" {
  expect visible_area([photo("back", square), sticker("frame", square), text("Hi", square)], 0)
    == 100
}

test "nothing can be seen beyond any edge of the page" {
  inside = each(0, 1)
  frame = each(
    at(inside - 10, 50, 10, 10),
    at(50, inside - 10, 10, 10),
    at(300 - inside, 50, 10, 10),
    at(50, 200 - inside, 10, 10),
  )
  expect visible_area([photo("over the edge", frame)], 0) == 10 * inside
}

test "it agrees with painting the photos from back to front" (sketches: List<Sketch>) {
  page = sketched_page(sketches)
  photos =
    List.filled_by(sketches.size, index => index).filter(index => sketches[index].kind is :photo)

  var canvas = Map<(Int, Int), Int>()
  for index in photos.sorted_by(each_index => sketches[each_index].layer) {
    sketch = sketches[index]
    for x in 0..sketch.width {
      for y in 0..sketch.height { canvas[(sketch.x + x, sketch.y + y)] = index }
    }
  }

  for index in photos {
    cells =
      canvas.count((cell, painter) => painter == index and is_on_sketched_page(cell.0, cell.1))
    expect area(visible_parts(page, index)) == cells * grid_mm * grid_mm
  }
}
