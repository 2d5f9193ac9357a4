// These tests call the real C code.
import codec
import ./test_pages { Sketch, at, group, page_of, sketched_page, text, varied_page }

test "a page is saved as scrapbook.h describes, with members relative to their group" {
  page = page_of([group(1, at(16, 32, 5, 6), layer: 2), text("Hi", at(15, 35, 7, 8), layer: 3)])
  expected = [
    "53435250 0100 2c01 c800 0200",
    "1000 2000 0200 0500 0600 00 0100",
    "ffff 0300 0100 0700 0800 03 02000000 4869",
  ]
  expect codec.hex(OldProgram.save(page)) == expected.join("").replace(" ", "")
}

test "every kind of object loads as it was saved" {
  expect OldProgram.load(OldProgram.save(varied_page())) == varied_page()
}

test "any page loads as it was saved" (sketches: List<Sketch>) {
  page = sketched_page(sketches)
  expect OldProgram.load(OldProgram.save(page)) == page
}

test "a page that the format can't hold isn't saved" {
  note = text("a", at(0, 0, 1, 1))
  page = each(
    page_of([group(1)]),
    page_of([group(1), group(1), note]),
    page_of([text("a\0b", at(0, 0, 1, 1))]),
    page_of([text("a", at(32_768, 0, 1, 1))]),
    page_of(List.filled(65_536, note)),
  )
  expect OldProgram.save(page) fails glue.LibraryError { .. }
}

test "a file that's cut short anywhere isn't loaded" {
  file = OldProgram.save(varied_page())
  for size in 0..file.size {
    expect OldProgram.load(file[..size]) fails glue.LibraryError { .. }
  }
}
