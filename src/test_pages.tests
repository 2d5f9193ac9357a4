// Pages for the other tests, both written by hand and generated.
import glue
import ./old_program { OldProgram }
import ./page { Content, Object, Page, Photo }
import ./rect { Coordinate, Length, Rect }

pub fn at(x: Coordinate, y: Coordinate, width: Length, height: Length) -> Rect {
  Rect { x, y, width, height }
}

pub fn photo(name: Str, frame: Rect, layer: Coordinate = 0, picture: [u8] = []) -> Object {
  Object { frame, layer, content: :photo(Photo { name, picture }) }
}

pub fn text(wording: Str, frame: Rect, layer: Coordinate = 0) -> Object {
  Object { frame, layer, content: :text(wording) }
}

pub fn sticker(name: Str, frame: Rect, layer: Coordinate = 0) -> Object {
  Object { frame, layer, content: :sticker(name) }
}

const corner = Rect { x: 0, y: 0, width: 1, height: 1 }

pub fn group(members: u16, frame: Rect = corner, layer: Coordinate = 0) -> Object {
  Object { frame, layer, content: :group(members) }
}

pub fn page_of(objects: [Object]) -> Page { Page { width: 300, height: 200, objects } }

// Two photos, and a place for text that is just as near to each.
pub const pier = photo("pier", at(10, 10, 60, 40))
pub const beach = photo("beach", at(10, 70, 60, 40))
pub const between = at(10, 55, 60, 10)

// A picture on a mat, with a caption beneath them.
pub const mat = photo("mat", at(10, 10, 112, 92))
pub const wedding = photo("wedding", at(16, 16, 100, 80), layer: 1)
pub const under_mat = text("Our wedding", at(26, 105, 80, 10))

// Has every kind of object, a group inside a group, and an object after both have ended.
pub fn varied_page() -> Page {
  page_of([
    group(4, at(10, 20, 100, 100), layer: 5),
    photo("beach.jpg", at(15, 25, 80, 60), layer: 6, picture: [0xff, 0xd8, 0xff, 0]),
    group(1, at(5, 90, 80, 10), layer: 3),
    text("Zoë, 1998", at(15, 88, 80, 10), layer: -1),
    sticker("shell", at(-4, 18, 12, 12), layer: 9),
    text("Summer", at(200, 5, 80, 10)),
  ])
}

fn square_page(objects: [Object]) -> Page { Page { width: 305, height: 305, objects } }

// Isn't saved in reading order, and raises two questions with the same wording.
pub fn whitby_page() -> Page {
  square_page([
    photo("beach", at(10, 70, 60, 40), picture: "GIF89a"),
    photo("pier", at(10, 20, 60, 30), picture: "GIF89a"),
    text("Low tide", at(10, 112, 60, 10)),
    text("August", at(10, 55, 30, 10)),
    text("August", at(40, 55, 30, 10)),
    text("Whitby & <us>", at(10, 5, 60, 10)),
    text("Ticket stub", at(260, 260, 40, 10)),
  ])
}

// Has two texts along its top, and three photos.
pub fn harbor_page() -> Page {
  square_page([
    photo("pier", at(10, 20, 60, 30), picture: "GIF89a"),
    photo("beach", at(10, 70, 60, 40), picture: "GIF89a"),
    photo("boats", at(80, 20, 40, 90), picture: "GIF89a"),
    text("Whitby", at(10, 2, 60, 8)),
    text("1998", at(80, 2, 40, 8)),
    text("August", at(10, 55, 30, 10)),
    text("Windy", at(40, 55, 30, 10)),
    text("What a day", at(10, 112, 60, 10)),
  ])
}

// Its photos are 1, a mat; 2, which is grouped with text 1; 3, on the mat; and 4, which is hidden.
pub fn wedding_page() -> Page {
  square_page([
    photo("blurry", at(20, 20, 40, 40), picture: "GIF89a"),
    group(4),
    photo("mat", at(10, 10, 112, 92), picture: "GIF89a"),
    photo("wedding", at(16, 16, 100, 80), layer: 1, picture: "GIF89a"),
    text("Cut from my dress", at(26, 104, 80, 6)),
    text("The cake", at(26, 112, 80, 6)),
    text("The first try", at(26, 120, 80, 6)),
    group(2),
    photo("cake", at(260, 10, 40, 40), picture: "GIF89a"),
    text("Three tiers", at(260, 52, 40, 10)),
  ])
}

// Has every character that a form escapes.
pub fn lawn_page() -> Page {
  square_page([
    group(2),
    photo(`the "new" lawn`, at(10, 10, 60, 40), picture: "GIF89a"),
    text("Zoë said \"1 = 2\"\r\n\t# a\\b", at(10, 52, 60, 10)),
    sticker("bee", at(80, 10, 10, 10)),
    text("", at(10, 70, 60, 10)),
  ])
}

// Generated objects lie on a small, coarse grid, so that they often touch, tie and hide each other.
pub const grid_mm = 7

// Their page is this many cells across and down, so that they often hang over each of its edges.
const columns = 15
const rows = 14

pub fn is_on_sketched_page(x: Int, y: Int) -> Bool { 0 <= x < columns and 0 <= y < rows }

pub type Cell = Int where -2 <= it <= 12
pub type Cells = Int where 1 <= it <= 8
pub type Few = Int where 0 <= it <= 5
pub type SketchKind = photo | text | blank_text | sticker | group(members: Few)
pub data Sketch { kind: SketchKind, x: Cell, y: Cell, width: Cells, height: Cells, layer: Few }

// Names and wordings come from the index, and each group is cut to fit in the groups around it.
pub fn sketched_page(sketches: [Sketch]) -> Page {
  var objects = List<Object>(), group_ends: List<Int> = [sketches.size]
  for index, sketch in sketches {
    content: Content = match sketch.kind {
      :photo => :photo(Photo { name: "photo{index}", picture: [] })
      :text => :text("text{index}")
      :blank_text => :text(" \t\r\n".first_bytes(index))
      :sticker => :sticker("sticker{index}")
      :group(members) => {
        var end = index + 1 + members
        for outer_end in group_ends {
          if outer_end > index { end = min(end, outer_end) }
        }

        group_ends.push(end)
        :group(u16(end - index - 1))
      }
    }

    frame =
      at(sketch.x * grid_mm, sketch.y * grid_mm, sketch.width * grid_mm, sketch.height * grid_mm)
    objects.push(Object { frame, layer: sketch.layer, content })
  }

  Page { width: columns * grid_mm, height: rows * grid_mm, objects }
}

// An old program that can't load any page.
pub data RefusesAll {}

pub RefusesAll is OldProgram {
  fn save(self, _page: Page) -> List<u8> { fail glue.LibraryError { message: "no" } }
  fn load(self, _file: [u8]) -> Page { fail glue.LibraryError { message: "no" } }
}
