import ./test_pages { RefusesAll, at, page_of, photo, text, varied_page }

test "a page that both loaders read alike is accepted" {
  expect load(OldProgram.save(varied_page())) == varied_page()
}

test "any difference from the old loader is refused, and named" {
  beach = photo("beach", at(0, 0, 9, 9))
  page = page_of([beach, text("Hi", at(1, 2, 3, 4))])
  moved = "where object 2 is: new 3x4 at (1, 2) in layer 0, old"
  cases: List<(Page, Text)> = [
    (page_of([beach, text("Hi", at(2, 2, 3, 4))]), "{moved} 3x4 at (2, 2) in layer 0"),
    (page_of([beach, text("Hi", at(1, 2, 3, 5))]), "{moved} 3x5 at (1, 2) in layer 0"),
    (page_of([beach, text("Hi", at(1, 2, 3, 4), layer: 1)]), "{moved} 3x4 at (1, 2) in layer 1"),
    (page_of([beach, text("Ho", at(1, 2, 3, 4))]), "what object 2 is"),
    (page_of([beach]), "how many objects there are"),
    (Page { ..page, width: 1 }, "the page's size"),
  ]
  for (old_page, what) in cases {
    OldProgram.load.answer_next(old_page)
    expect load(OldProgram.save(page)) fails Disagreement(found)
      and found.message == "the loaders disagree about {what}"
  }
}

test "a page that only the old loader refuses is refused" {
  file = OldProgram.save(varied_page())
  with OldProgram = RefusesAll {} {
    expect load(file) fails Disagreement { message: "only the old loader refuses it: no" }
  }
}
