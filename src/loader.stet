// The new loader, which replaces sb_load. legacy/scrapbook.h describes the format.
import cursor { Cursor }
import ./page { Content, Object, Page, Photo, groups_nest, holds, no_text_has_a_zero }
import ./rect { Length, Rect }

pub const magic = "SCRP"
const version = 1

pub table Damage  | message: Str {
  not_a_page      | "it isn't a scrapbook page"
  unknown_version | "it's from an unknown version of the program"
  cut_short       | "the file ends too soon"
  no_size         | "a width or a height is 0"
  unknown_kind    | "an object is of an unknown kind"
  bad_text        | "a name or a text isn't valid"
  bad_group       | "a group runs past the end of what holds it"
  left_over       | "there's more after the last object"
}

// The page or an open group: where its members are measured from, and the index of the last one.
type Scope { x: Int, y: Int, layer: Int, last: Int }

pub fn load(file: [u8]) -> Page {
  claim if succeeds {
    groups_nest(result.objects) and no_text_has_a_zero(result.objects)
  }

  var input = cursor.new(file.strip_prefix(magic) else fail Damage.not_a_page)
  page = read_page(edit input) catch cursor.Error(_) { fail Damage.cut_short }
  if not input.is_at_end() { fail Damage.left_over }
  page
}

fn read_page(edit input: Cursor) -> Page {
  if input.le16() != version { fail Damage.unknown_version }
  width = read_length(edit input)
  height = read_length(edit input)
  count = input.le16()
  Page { width, height, objects: read_objects(edit input, count) }
}

fn read_objects(edit input: Cursor, count: Int) -> List<Object> {
  claim if succeeds { groups_nest(result) and no_text_has_a_zero(result) }

  var objects = List<Object>()
  var scopes: List<Scope> = [Scope { x: 0, y: 0, layer: 0, last: count - 1 }]
  for index in 0..count {
    invariant objects.size == index and groups_nest(objects) and inner_ends_first(scopes)

    // Every group that hasn't ended has a scope.
    invariant every group in 0..index {
      if holds(objects, group, index) {
        any open in scopes { open.last == group + objects[group].members() }
      }
    }

    close_groups(edit scopes, index)
    scope = scopes[scopes.size - 1]
    object = read_object(edit input, scope)
    last = index + object.members()
    if last > scope.last { fail Damage.bad_group }
    if last > index {
      scopes.push(Scope { x: object.frame.x, y: object.frame.y, layer: object.layer, last })
    }

    objects.push(object)
  }

  objects
}

spec fn inner_ends_first(scopes: [Scope]) -> Bool {
  every inner in 0..scopes.size {
    every outer in 0..inner { scopes[inner].last <= scopes[outer].last }
  }
}

// Drops the scopes that end before this index. The page's own, at the bottom, never does.
fn close_groups(edit scopes: List<Scope>, index: Int) {
  innermost = scopes.find_last_where(scope => scope.last >= index) else panic("past the page's end")
  scopes.truncate(innermost + 1)
}

fn read_object(edit input: Cursor, scope: Scope) -> Object {
  // At most 65,535 offsets of 16 bits are added up, so each of these is a Coordinate.
  x = scope.x + i16.wrap(input.le16())
  y = scope.y + i16.wrap(input.le16())
  layer = scope.layer + i16.wrap(input.le16())
  width = read_length(edit input)
  height = read_length(edit input)
  Object { frame: Rect { x, y, width, height }, layer, content: read_content(edit input) }
}

fn read_content(edit input: Cursor) -> Content {
  match input.u8() {
    0 => :group(input.le16())
    1 => {
      name = read_string(edit input)
      :photo(Photo { name, picture: read_blob(edit input) })
    }
    2 => :sticker(read_string(edit input))
    3 => :text(read_string(edit input))
    else => fail Damage.unknown_kind
  }
}

fn read_length(edit input: Cursor) -> Length { Length.of(input.le16()) else fail Damage.no_size }

fn read_blob(edit input: Cursor) -> List<u8> {
  size = input.le32()
  input.bytes(size)
}

fn read_string(edit input: Cursor) -> Text {
  text = read_blob(edit input).into_text() else fail Damage.bad_text
  if text.has(0) { fail Damage.bad_text }
  text
}
