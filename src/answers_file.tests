import ./form { Form }
import ./test_albums { Wording, album_of, wordings }
import ./test_pages {
  Sketch, at, harbor_page, lawn_page, page_of, sketched_page, text, wedding_page, whitby_page,
}

fn pages() -> List<NamedPage> {
  [
    NamedPage("whitby", whitby_page()),
    NamedPage("harbor", harbor_page()),
    NamedPage("wedding", wedding_page()),
    NamedPage("lawn", lawn_page()),
  ]
}

fn mistakes(file: [u8]) -> List<Text> {
  _ = parse(file, pages()) catch e { return e.lines.map(line => "{line.number}: {line.reason}") }
  []
}

// Returns the mistakes in one line, when it's under this page.
fn mistakes_under(name: Str, line: Str) -> List<Text> { mistakes("page \"{name}\"\n{line}\n") }

test "an empty file or an untouched form has no answers" {
  file = each("", "\u{feff}", Form.of(pages(), List.filled(4, Answers())).text)
  expect parse(file, pages()).map(answers => answers.size) == [0, 0, 0, 0]
}

test "pages and lines can be left out or reordered, and what's around them is ignored" {
  file = "\u{feff}page \"harbor\"\r\ntext 5 \"What a day\" = 3, 1 2\r\n \t\r\n  # My own note\r\n"
    + "  text 2 \"1998\" =\ttitle  \r\ntext 1 \"Whitby\" =none\r\nphoto 2 \"boats\"\t\r\n"
    + "\tpage \"whitby\" \ntext 3 \"August\" = 2,1\ntext 2 \"August\" = 2"
  expect parse(file, pages()) == [
    Map.of_pairs([(3, Answer.photo(0)), (4, Answer.several([1, 0]))]),
    Map.of_pairs([(3, Answer.no_photo), (4, Answer.title), (7, Answer.several([0, 2, 1]))]),
    Map(),
    Map(),
  ]
}

test "an answer is numbers, title or none" {
  expect mistakes_under("whitby", `text 2 "August" = ` + each("01", "1 ,, 2", "1  2")) == []
  wrong =
    each(",", "1,", ",1", "1\t2", "+1", "-1", "1.0", "Title", "title 1", "1 # mine", "١", "\u{a0}")
  expect mistakes_under("whitby", `text 2 "August" = ` + wrong)
    == ["2: an answer has to be photo numbers, title or none"]
}

test "a line in none of the forms is bad" {
  line = each(
    "August",
    "text",
    `text 2 "August"`,
    `text 2 "August"= 1`,
    `text 2 "August" = = 1`,
    `text 2 August = 1`,
    `text  2 "August" =`,
    `text two "August" =`,
    `Text 2 "August" =`,
    `photo 1 "pier" = 1`,
    `photo "pier"`,
    "\u{feff}photo 1 \"pier\"",
  )
  expect mistakes_under("whitby", line)
    == ["2: it isn't a page, a photo or a text as the form writes one"]
}

test "a number has to be on the page, and can't be repeated" {
  (line, reason) = each(
    (`photo 0 "pier"`, "the page has no photo 0"),
    (`photo 3 "pier"`, "the page has no photo 3"),
    (`text 0 "August" =`, "the page has no text 0"),
    (`text 6 "August" =`, "the page has no text 6"),
    (`text 2 "August" = 0`, "the page has no photo 0"),
    (`text 2 "August" = 1 3`, "the page has no photo 3"),
    (`text 2 "August" = 18446744073709551617`, "the page has no photo 18446744073709551617"),
    (`text 2 "August" = 1 2, 01`, "the answer repeats photo 1"),
  )
  expect mistakes_under("whitby", line) == ["2: {reason}"]
}

test "a quote has to be exact, even with no answer" {
  expect mistakes_under("whitby", `photo 1 "beach"`) == [`2: on the page, photo 1 is "pier"`]
  quote = each(`"High tide"`, `"low tide"`, `"Low tide "`, `"Low\ tide"`, `""`, `"`)
  expect mistakes_under("whitby", "text 4 {quote} =") == [`2: on the page, text 4 is "Low tide"`]
}

table Piece | text: Str {
  letter    | "n"
  backslash | "\\"
  quote     | "\""
  line_feed | "\n"
  line_end  | "\r"
  tab       | "\t"
  equals    | " = "
}

type Pieces = List<Piece> where it.size <= 3

fn page_saying(pieces: [Piece]) -> NamedPage {
  NamedPage("page", page_of([text(pieces.map(piece => piece.text).join(""), at(0, 0, 9, 9))]))
}

test "a form fits its own wording, and no other" (pieces: Pieces, others: Pieces) {
  file = Form.of([page_saying(pieces)], [Map()]).text
  expect parse(file, [page_saying(pieces)]) succeeds
  if others != pieces {
    expect parse(file, [page_saying(others)]) fails BadAnswers { .. }
  }
}

test "a caption that's grouped with a single photo takes no other answer" {
  line = `text 1 "Three tiers" = `
  expect mistakes_under("wedding", line + each("", "2")) == []
  expect mistakes_under("wedding", line + each("1", "2 3", "title", "none"))
    == ["2: the text is grouped with photo 2, so it has to stay there"]
}

test "every bad line is reported, except under a page that isn't in this run" {
  expect mistakes("""
    photo 1 "pier"
    text 2 "August" =
    page "whitby"
    photo 1 "pier"
    photo 1 "pier"
    text 2 "July" = 1

    page "./whitby"
    text 9 "August" = 9
    nonsense
    page harbor
    text 1 "Whitby" =
    page "whitby"
    text 2 "August" =
    text 3 "August" = 1
    """)
    == [
      "1: it comes before any page",
      "2: it comes before any page",
      "5: it repeats photo 1",
      `6: on the page, text 2 is "August"`,
      "8: it doesn't name a page in this run, in quotes, as its heading does",
      "11: it doesn't name a page in this run, in quotes, as its heading does",
      "13: it repeats a page",
      "14: it repeats text 2",
    ]
}

test "a name that two pages share is refused" {
  twins = [NamedPage("twin", whitby_page()), NamedPage("twin", whitby_page())]
  _ = parse(`page "twin"`, twins) catch e {
    expect e.lines == [BadLine { number: 1, reason: "two pages in this run have that name" }]
    return
  }

  panic("it was accepted")
}

test "only a comment may be in another encoding" {
  expect mistakes(concat(["# Zo", [0xeb], "\npage \"lawn\"\nphoto 1 \"Zo", [0xeb], "\""]))
    == ["3: it isn't saved as UTF-8"]
}

test "a form with only carriage returns isn't taken for one comment" {
  expect mistakes("# Mine\rpage \"whitby\"\rtext 2 \"August\" = 1\r")
    == ["1: it runs on into a text, after a carriage return with no line feed"]
  expect mistakes("# Mine\rand yours\n# text 2 \"August\" = 1\n") == []
}

const after_comment =
  "it has more after the form's comment, but answers go after the = on the text's own line"

test "an answer after the question, or a text that's joined to its comment, is reported" {
  expect mistakes_under("whitby", "# Question: photo 1 or photo 2? 2\ntext 2 \"August\" =")
    == ["2: {after_comment}"]
  expect mistakes_under("whitby", `# With photo 2text 4 "Low tide" = 1`) == ["2: {after_comment}"]
}

test "the form's comments take only blanks after them, whatever photos they name" {
  comment = each(
    "# By itself",
    "# With photo 1",
    "# With photo 0099",
    "# Grouped with photo 18446744073709551617",
    "# Question: photo 2 or photo 2?",
    "# Question: photo 10, photo 9, photo 8 or photo 70?",
    " \t# By itself",
  )
  expect mistakes_under("whitby", comment + each("", " \t ", " \r")) == []
  more = each(" 2", "\ttitle", "?", "s", " = 1", " # mine", "\u{a0}", "\rtext 2 \"August\" = 1")
  expect mistakes_under("whitby", comment + more) == ["2: {after_comment}"]
  expect mistakes(concat([comment, [0xeb]])) == ["1: {after_comment}"]
}

test "any other comment is free" {
  comment = each(
    `# text 4 "Low tide" = 1`,
    `#text 4 "Low tide" = 1`,
    "# Question: who took these? Ask Tom",
    "# Question: photo 1? 2",
    "# Question: photo 1, photo 2? 2",
    "# Question: photo 1 or photo 2, I wonder",
    "# Question: photo 1 or photo 2 or photo 3? 2",
    "# Question: photo 1 or photo ? 2",
    "# With photo albums, ask Tom",
    "# With photos 1 and 2",
    "# Grouped with photo",
    "# by itself, I think",
    "## By itself 2",
    "# Was: # With photo 1 2",
  )
  expect mistakes_under("whitby", comment) == []
}

// These take their comments from the form, so one that it learns to write is tried too.
test "whichever line an answer is typed on, it's followed or reported" (sketches: List<Sketch>) {
  named = NamedPage("page", sketched_page(sketches))
  lines = Form.of([named], [Map()]).text.lines().map(line => copy line)
  for position in 1..lines.size {
    var typed = copy lines
    typed[position].add(" none")
    expect_followed_or_reported(typed, position, named)
  }
}

test "a text's line that's joined to the one above is followed or reported" (
  sketches: List<Sketch>,
) {
  named = NamedPage("page", sketched_page(sketches))
  lines = Form.of([named], [Map()]).text.lines().map(line => copy line)
  for position, line in lines {
    if not line.starts_with("text ") { continue }
    var joined = copy lines
    _ = joined.remove(position)
    joined[position - 1].add("{line} none")
    expect_followed_or_reported(joined, position - 1, named)
  }
}

// The line at this position has the only answer.
fn expect_followed_or_reported(lines: [Text], position: Int, named: NamedPage) {
  given = parse(lines.join("\n"), [named]) catch e {
    expect e.lines.map(line => line.number) == [position + 1]
    return
  }

  expect given[0].values() == [Answer.no_photo]
}

// The rest goes the whole round on generated pages, by reading only the form and the album.
type Pick = Int where 0 <= it <= 5
type Reply = nothing | title | by_itself | numbers(first: Pick, more: List<Pick>)

// Where a text should be, as a Wording's place and photos.
type Place = (Text, List<Text>)

fn place(kind: Str, numbers: [Text]) -> Place {
  (kind, numbers.map(number => "#page-1-photo-{number}"))
}

// Where the album has a text with this comment, if it has no answer.
fn place_by_comment(comment: Str) -> Place {
  photos = comment.split_in(ascii_set(" ,?")).filter(is_number).map(word => copy word)
  place(
    if photos.is_empty() { "h3" } else if photos.size == 1 { "figure" } else { "question" },
    photos,
  )
}

// Returns the reply as a form writes it, and the place that it asks for.
fn spelled_out(reply: Reply, photo_count: Int) -> (Text, Place)? {
  match reply {
    :nothing => none
    :title => ("title", place("wording", []))
    :by_itself => ("none", place("h3", []))
    :numbers(first, more) => {
      if photo_count == 0 { return none }
      picks = Set.of((more + [first]).map(pick => pick % photo_count + 1))
      photos = picks.keys().sorted().map(number => "{number}")
      (photos.join(" "), place(if photos.size == 1 { "figure" } else { "shared" }, photos))
    }
  }
}

test "every answer is followed and carried over, and no other text moves" (
  parts: List<(Sketch, Reply)>,
) {
  named = NamedPage("page", sketched_page(parts.map(part => part.0)))
  lines = Form.of([named], [Map()]).text.lines().map(line => copy line)
  photo_count = lines.count(line => line.starts_with("photo "))
  var filled = "", expected = List<Wording>(), is_allowed = true
  for position, line in lines {
    filled.add(line)
    if line.starts_with("text ") {
      comment = lines[position - 1]
      var wanted = place_by_comment(comment)
      if spelled_out(parts[expected.size].1, photo_count) is some((written, asked)) {
        if comment.starts_with("# Grouped") and asked != wanted { is_allowed = false }
        filled.add(" {written}")
        wanted = asked
      }

      quote = line.split('"').get(1) else panic("a text line has a quote")
      words = quote.replace(`\t`, "\t").replace(`\r`, "\r").replace(`\n`, "\n")
      expected.push(Wording { words, place: wanted.0, photos: wanted.1 })
    }

    filled.add("\n")
  }

  if not is_allowed {
    expect parse(filled, [named]) fails BadAnswers { .. }
    return
  }

  given = parse(filled, [named])
  expect Form.of([named], given).text == filled

  // Sorting is stable, so this also compares the order within each place.
  found = wordings(album_of([named.page], given[0]))
  expect found.size == parts.count(part => part.0.kind is :text | :blank_text)
  expect found.sorted_by(section_of) == expected.sorted_by(section_of)

  // Leaving out hidden photos moves no text, and breaks no link.
  shorter = album_of([named.page], given[0], skip_hidden: true)
  expect wordings(shorter) == found
  for number in 1..=photo_count {
    id = "page-1-photo-{number}"
    if shorter.contains("href='#{id}'") { expect shorter.contains("id=\"{id}\"") }
  }
}

// All questions are in one place, as are all shared captions, but each figure is its own.
fn section_of(item: Wording) -> Text {
  if item.place == "figure" { item.photos.join(" ") } else { item.place }
}
