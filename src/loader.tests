import ./old_program { OldProgram }
import ./test_pages { Sketch, at, group, page_of, sketched_page, text, varied_page }

// Whether both loaders refuse the file, or both return the same page.
fn loaders_agree(file: [u8]) -> Bool {
  new_page: Page? = some(load(file)) catch _ { none }
  old_page: Page? = some(OldProgram.load(file)) catch _ { none }
  new_page == old_page
}

test "it loads every kind of object" {
  expect load(OldProgram.save(varied_page())) == varied_page()
}

test "it loads any page that the old program saves" (sketches: List<Sketch>) {
  page = sketched_page(sketches)
  expect load(OldProgram.save(page)) == page
}

test "the deepest groups with the largest offsets load" {
  step = each(-32_768, 32_767)
  page = page_of(List.filled_by(65_535, index => {
    offset = (index + 1) * step
    group(u16(65_534 - index), at(offset, offset, 1, 1), layer: offset)
  }))

  file = OldProgram.save(page)
  expect load(file) == page and loaders_agree(file)
}

test "each kind of damage is named" {
  file = OldProgram.save(page_of([group(1), text("Hi", at(0, 0, 7, 8))]))
  (position, byte, damage) = each(
    (0, 0, Damage.not_a_page),
    (4, 2, Damage.unknown_version),
    (10, 3, Damage.cut_short),
    (18, 0, Damage.no_size),
    (22, 4, Damage.unknown_kind),
    (23, 2, Damage.bad_group),
    (36, 1, Damage.left_over),
    (39, 0xff, Damage.cut_short),
    (40, 0, Damage.bad_text),
    (40, 0xff, Damage.bad_text),
  )
  var damaged = copy file
  damaged[position] = u8(byte)
  expect load(damaged) fails found and found == damage
}

test "the loaders agree about a file with any one byte changed, or cut off there" {
  file = OldProgram.save(varied_page())
  for position in 0..file.size {
    expect loaders_agree(file[..position])
    for byte in [0, 1, 2, 3, 4, 0x7f, 0x80, 0xc3, 0xff] {
      var damaged = copy file
      damaged[position] = u8(byte)
      expect loaders_agree(damaged)
    }
  }
}

test "the loaders agree about what's UTF-8" {
  file = OldProgram.save(page_of([text("abcd", at(0, 0, 1, 1))]))
  first: u8 = each(0x7f, 0x80, 0xc1, 0xc2, 0xe0, 0xed, 0xef, 0xf0, 0xf4, 0xf5, 0xf8)
  second: u8 = each(0x41, 0x80, 0x8f, 0x90, 0x9f, 0xa0, 0xbf, 0xc0)
  third: u8 = each(0x41, 0xbf)
  fourth: u8 = each(0x41, 0xbf)
  expect loaders_agree(concat([file[..file.size - 4], [first, second, third, fourth]]))
}
