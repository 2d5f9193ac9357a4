import ./test_pages { at, lawn_page, page_of, photo, text, whitby_page }

test "a form numbers each page's photos and text, and says where each text goes" {
  form =
    Form.of([NamedPage("p0.scb", whitby_page()), NamedPage("p1.scb", lawn_page())], [Map(), Map()])
  expect form.open_questions == 2
  expect form.text == """
    # After each = put photo numbers, title or none, or leave it empty.

    page "p0.scb"
    photo 1 "pier"
    photo 2 "beach"
    # With photo 1
    text 1 "Whitby & <us>" =
    # Question: photo 1 or photo 2?
    text 2 "August" =
    # Question: photo 1 or photo 2?
    text 3 "August" =
    # With photo 2
    text 4 "Low tide" =
    # By itself
    text 5 "Ticket stub" =

    page "p1.scb"
    photo 1 "the \\"new\\" lawn"
    # Grouped with photo 1
    text 1 "Zoë said \\"1 = 2\\"\\r\\n\\t# a\\\\b" =
    # By itself
    text 2 "" =

    """
}

test "a question lists its photos by their numbers, and ties keep their saved order" {
  row = List.filled_by(3, n => photo("snap{n}", at(200 - n * 100, 0, 90, 80)))
  page = page_of(row + [text("Us", at(0, 83, 290, 10)), text("All", at(0, 83, 290, 9))])
  expect Form.of([NamedPage("a\\b", page_of([])), NamedPage("row", page)], [Map(), Map()]).text
    == """
      {instructions}
      page "a\\\\b"

      page "row"
      photo 1 "snap2"
      photo 2 "snap1"
      photo 3 "snap0"
      # Question: photo 1, photo 2 or photo 3?
      text 1 "Us" =
      # Question: photo 1, photo 2 or photo 3?
      text 2 "All" =

      """
}
