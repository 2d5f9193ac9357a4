import html
import ./answer { Answer }
import ./sheet { arrange }
import ./test_albums { Wording, album_of, wordings }
import ./test_pages { Sketch, at, group, harbor_page, page_of, photo, sketched_page, sticker, text }

test "each text is written once, where its sheet puts it" (sketches: List<Sketch>) {
  page = sketched_page(sketches)
  sheet = arrange(page)
  var expected = List<Wording>(), links = Map<Int, Text>()
  for position, entry in sheet.entries {
    link = "#page-2-photo-{position + 1}"
    links[entry.photo] = link
    for caption in entry.captions {
      expected.push(Wording { words: caption.wording, place: "figure", photos: [link] })
    }
  }

  for question in sheet.questions {
    offered =
      links.filter_map((index, link) => if question.photos.has(index) { some(link) } else { none })
    expected.push(Wording { words: question.caption.wording, place: "question", photos: offered })
  }

  for caption in sheet.other_text {
    expected.push(Wording { words: caption.wording, place: "h3", photos: [] })
  }

  source = album_of([page_of([]), page])
  expect wordings(source) == expected
  expect source.count("text") == sketches.count(sketch => sketch.kind is :text)
}

table Fragment | text: Str {
  word         | "Zoë"
  spaces       | "  "
  line_end     | "\r\n"
  tag          | "</p><script>"
  comment      | "<!--"
  reference    | "&amp;"
  quotes       | "\"'"
  control      | "\x1b\u{85}"
  emoji        | "👵"
}

test "wording is unchanged in a caption, in a question and by itself" (fragments: List<Fragment>) {
  words = fragments.map(fragment => fragment.text).join("")
  page = page_of([
    photo(words, at(0, 0, 100, 80)),
    photo(words, at(120, 0, 100, 80), picture: "GIF89a"),
    sticker(words, at(0, 0, 9, 9)),
    text(words, at(10, 83, 80, 10)),
    text(words, at(105, 10, 10, 10)),
    text(words, at(0, 190, 80, 10)),
  ])
  expect wordings(album_of([page])).map(found => found.words) == [words, words, words]
}

test "wording is unchanged in a title and in a shared caption" (fragments: List<Fragment>) {
  words = fragments.map(fragment => fragment.text).join("")
  frame = at(0, 0, 9, 9)
  page = page_of([photo("a", frame), photo("b", frame), text(words, frame), text(words, frame)])
  answers = Map.of_pairs([(2, Answer.several([1, 0])), (3, Answer.title)])
  expect wordings(album_of([page], answers)) == [
    Wording { words, place: "wording", photos: [] },
    Wording { words, place: "shared", photos: ["#page-1-photo-1", "#page-1-photo-2"] },
  ]
}

test "titles go above the photos, and shared captions between those and the questions" {
  answers = Map.of_pairs([
    (7, Answer.several([1, 0, 2])),
    (4, Answer.title),
    (3, Answer.title),
    (5, Answer.several([2, 0])),
  ])
  source = album_of([harbor_page()], answers)
  expect source.contains("""
    <h2>Page 1 <small>page.scb</small></h2>
    <h3 class='wording' dir='auto'>Whitby</h3>
    <h3 class='wording' dir='auto'>1998</h3>
    <div class="photos">
    """)
  expect source.ends_with("""
    </figure>
    </div>
    <div class="shared">
    <p class='note'>About <a href='#page-1-photo-1'>photo 1</a> and <a href='#page-1-photo-2'>photo 2</a>:</p>
    <p class='wording' dir='auto'>August</p>
    </div>
    <div class="shared">
    <p class='note'>About <a href='#page-1-photo-1'>photo 1</a>, <a href='#page-1-photo-2'>photo 2</a> and <a href='#page-1-photo-3'>photo 3</a>:</p>
    <p class='wording' dir='auto'>What a day</p>
    </div>
    <div class="question">
    <p><b>Question 1.</b> Does this describe <a href='#page-1-photo-1'>photo 1</a>, <a href='#page-1-photo-2'>photo 2</a> or <a href='#page-1-photo-3'>photo 3</a>?</p>
    <p class='wording' dir='auto'>Windy</p>
    </div>
    </section>

    """)
  expect source.contains("Page 1</a> has 1 question for you.")
}

test "a question names its photos, and the opening leads to it" {
  row = List.filled_by(3, n => photo("snap", at(200 - n * 100, 0, 90, 80)))
  source = album_of([page_of([]), page_of(row + [text("All of us", at(0, 83, 290, 10))])])
  words = html.tokens(source)
    .filter_map(token => if token is :text(run) { some(run) } else { none })
    .join("")
  expect words.contains("Question 1. Does this describe photo 1, photo 2 or photo 3?\nAll of us")
  expect words.contains("Page 2 has 1 question for you.") and not words.contains("Page 1 has")
}

test "pictures go inside the album, and hidden or unknown ones are pointed out" {
  frame = at(0, 0, 9, 9)
  source = album_of([
    page_of([photo("a", frame, picture: [0xff, 0xd8, 0xff]), photo("b", frame, picture: "<svg>")]),
  ])
  expect source.contains("data:image/jpeg;base64,/9j/") and source.count("<img") == 1
  expect source.contains("Photo 1: a, which was completely hidden")
    and source.contains("Photo 2: b<")
  expect source.count("This picture can't be shown.") == 1
}

fn attributes(source: Str, name: Str) -> List<Text> {
  html.tokens(source).filter_map(token => if token is :start(tag) { tag.get(name) } else { none })
}

test "each kind of picture is shown whole, under its own media type" {
  (start, address) = each(
    ("ffd8ffe000104a464946", "data:image/jpeg;base64,/9j/4AAQSkZJRg=="),
    ("ffd8ffe1001845786966", "data:image/jpeg;base64,/9j/4QAYRXhpZg=="),
    ("89504e470d0a1a0a0000", "data:image/png;base64,iVBORw0KGgoAAA=="),
    ("47494638376101000100", "data:image/gif;base64,R0lGODdhAQABAA=="),
    ("47494638396101000100", "data:image/gif;base64,R0lGODlhAQABAA=="),
    ("424d3a00000000000000", "data:image/bmp;base64,Qk06AAAAAAAAAA=="),
  )
  bytes = codec.from_hex(start) else panic("it's written in hex")
  source = album_of([page_of([photo("snap", at(0, 0, 9, 9), picture: bytes)])])
  expect attributes(source, "src") == [address] and not source.contains("can't be shown")
}

test "a picture whose signature is wrong or cut short gets a note, and keeps its caption" {
  signature =
    codec.from_hex(each("ffd8ff", "89504e47", "47494638", "424d")) else panic("it's written in hex")
  position = each(0..signature.size)
  var wrong = copy signature
  wrong[position] ^= 1
  for bytes in [wrong[..], signature[..position]] {
    source = album_of([
      page_of([photo("snap", at(0, 0, 9, 9), picture: bytes), text("Hi", at(0, 9, 9, 9))]),
    ])
    expect attributes(source, "src") == [] and source.count("This picture can't be shown.") == 1
    expect wordings(source)
      == [Wording { words: "Hi", place: "figure", photos: ["#page-1-photo-1"] }]
  }
}

test "each figure has the whole of its own photo's picture" {
  jpegs = List.filled_by(3, n => concat([[0xff, 0xd8, 0xff], List.filled(5000, u8(n))]))
  row = List.filled_by(3, n => photo("snap{n}", at(200 - n * 100, 0, 90, 80), picture: jpegs[n]))
  source = album_of([page_of(row)])
  found = source.split_text("<figure ").list()
  for n, jpeg in jpegs {
    expect found[3 - n].contains("Photo {3 - n}: snap{n}<")
    expect attributes(found[3 - n], "src") == ["data:image/jpeg;base64,{codec.base64(jpeg)}"]
  }
}

test "questions are numbered on each page, and every link leads to its place" {
  page = page_of([
    photo("left", at(0, 0, 100, 80)),
    photo("right", at(120, 0, 100, 80)),
    text("first", at(105, 10, 10, 10)),
    text("second", at(105, 30, 10, 10)),
  ])
  source = album_of([page, page_of([]), page])
  expect source.count("Question 1.") == 2 and source.count("Question 2.") == 2
  expect attributes(source, "id").join(" ")
    == "page-1 page-1-photo-1 page-1-photo-2 page-2 page-3 page-3-photo-1 page-3-photo-2"
  expect attributes(source, "href").join(" ")
    == "#page-1 #page-3"
      + " #page-1-photo-1 #page-1-photo-2".repeat(2)
      + " #page-3-photo-1 #page-3-photo-2".repeat(2)
  expect not source.contains("no questions") and album_of([page_of([])]).contains("no questions")
}

test "every sticker is listed" {
  frame = at(0, 0, 9, 9)
  expect album_of([page_of([sticker("shell", frame), sticker("star", frame)])])
    .contains(">Stickers: shell, star<")
}

test "the style keeps a wording's spaces and line breaks" {
  expect album_of([]).contains(".wording \{ white-space: pre-wrap;")
}

test "the photos that stay keep their numbers, and the note comes after the stickers" {
  page = page_of([
    photo("between", at(30, 15, 40, 20)),
    photo("left", at(10, 10, 40, 30), layer: 1),
    photo("right", at(50, 10, 40, 30), layer: 1),
    photo("sliver", at(10, 70, 41, 30)),
    photo("top", at(10, 70, 40, 30), layer: 1),
    photo("starred", at(100, 70, 20, 20)),
    sticker("star", at(95, 65, 30, 30), layer: 2),
  ])
  source = album_of([page], skip_hidden: true)
  expect attributes(source, "id").join(" ")
    == "page-1 page-1-photo-1 page-1-photo-2 page-1-photo-4 page-1-photo-5 page-1-photo-6"
  expect source.contains("Photo 4: sliver<")
  expect source.ends_with("""
    </div>
    <p class='note'>Stickers: star</p>
    <p class='note'>Left out: photo 3 (between)</p>
    </section>

    """)
}

test "a page that loses all its photos is still there, without their pictures" {
  page = page_of([
    photo("Tom & Ann's <2>", at(320, 60, 40, 40), picture: "GIF89a"),
    photo("spare", at(320, 10, 40, 40), picture: "GIF89a"),
    text("Ticket stub", at(10, 10, 40, 10)),
  ])
  source = album_of([page], skip_hidden: true)
  expect source.ends_with("""
    <h2>Page 1 <small>page.scb</small></h2>
    <div class="photos">
    </div>
    <h3>Also written on this page</h3>
    <p class='wording' dir='auto'>Ticket stub</p>
    <p class='note'>Left out: photo 1 (spare), photo 2 (Tom &amp; Ann&#39;s &lt;2&gt;)</p>
    </section>

    """)
}

test "a page whose hidden photo has a caption is written as it is without the option" {
  frame = at(0, 0, 9, 9)
  page = page_of([group(2), photo("under", frame), text("Hi", frame), photo("over", frame)])
  expect album_of([page], skip_hidden: true) == album_of([page])
}

// Works out the album with the option from the one without it, by cutting out each figure that has
// the remark, no caption and no link to it.
fn with_figures_cut(source: Str) -> Text {
  var rest = "", names = List<Text>()
  for number, piece in source.split_text("<figure ").list() {
    (body, after) = piece.cut_text("</figure>\n")
    if number == 0 {
      rest.add(piece)
    } else if body.cut_text(", which was completely hidden") is (start, some(_))
        and not body.contains("'wording'")
        and not source.contains("#page-1-photo-{number}'") {
      names.push("photo {number} ({start.cut_last(' ').1 else panic("a label ends in a name")})")
      rest.add(after else panic("a figure ends"))
    } else {
      rest.add("<figure {piece}")
    }
  }

  if names.is_empty() { return rest }
  rest.replace("</section>", "<p class='note'>Left out: {names.join(", ")}</p>\n</section>")
}

test "the option only moves hidden photos that have no text from their figures to the note" (
  sketches: List<Sketch>,
) {
  page = sketched_page(sketches)
  expect album_of([page], skip_hidden: true) == with_figures_cut(album_of([page]))
}
