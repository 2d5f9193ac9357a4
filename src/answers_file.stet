// Reads a filled-in form, and checks each of its lines against the pages.
import ./answer { Answer, Answers, are_answers_for, can_follow, can_follow_all }
import ./form_wording { quoted }
import ./grouping { photos_grouped_with }
import ./numbering { Numbering }
import ./page { NamedPage, is_photo }
import ./sheet { Caption, captions_of }

// What may surround a line or an answer, and what may come between two numbers.
const padding = ascii_set(" \t")
const separators = ascii_set(" ,")

pub data BadLine { number: Int, reason: Text }
pub data BadAnswers { lines: List<BadLine> }
type Mistake { reason: Text }

// Returns the answers for each page, or fails with every line that's bad.
pub fn parse(file: [u8], pages: [NamedPage]) -> List<Answers> {
  // Whatever the file says, an answer only names photos of its page, and leaves a caption that's
  // grouped with a single photo there.
  claim if succeeds { are_answers_for(pages, result) }

  var listings = pages.map(named => Listing.of(named))
  var tracker = PageTracker.of(pages), bad = List<BadLine>()
  for at, line in lines_of(file) {
    read_line(line, edit tracker, edit listings) catch mistake {
      bad.push(BadLine { number: at + 1, reason: mistake.reason })
    }
  }

  if not bad.is_empty() { fail BadAnswers { lines: bad } }
  listings.map(listing => listing.answers)
}

fn lines_of(file: [u8]) -> List<[u8]> {
  (file.strip_prefix("\u{feff}") else file).split('\n')
    .map(line => (line.strip_suffix("\r") else line).trim_chars(padding))
}

fn read_line(line: [u8], edit tracker: PageTracker, edit listings: List<Listing>) {
  if line.starts_with("#") {
    check_comment(line)
  } else if form_wording.begins_as_page_line(line) {
    tracker.turn_to(line)
  } else if not line.is_empty() {
    match tracker.current {
      :before_any_page => fail Mistake { reason: "it comes before any page" }
      :unknown_page => {}
      :page(position) => listings[position].read_item(decoded(line))
    }
  }
}

fn decoded(line: [u8]) -> Str {
  line.utf8() else fail Mistake { reason: "it isn't saved as UTF-8" }
}

// Fails if the comment would hide an answer.
fn check_comment(line: [u8]) {
  if form_wording.after_comment(line) is some(more) and not more.is_empty() {
    fail Mistake {
      reason: "it has more after the form's comment, but answers go after the = on the text's own line",
    }
  }

  // A form that's saved with only carriage returns is one long comment.
  if line.split('\r').any(part => part.trim_chars(padding).starts_with("text ")) {
    fail Mistake { reason: "it runs on into a text, after a carriage return with no line feed" }
  }
}

type CurrentPage = before_any_page | unknown_page | page(position: Int)

// Follows the page lines. A name can have several positions, since a heading escapes odd bytes.
type PageTracker { positions: Map<Text, List<Int>>, seen: Set<Int>, current: CurrentPage }

fn PageTracker.of(pages: [NamedPage]) -> PageTracker {
  var positions = Map<Text, List<Int>>()
  for at, named in pages {
    positions.get_or_insert(form_wording.page_line(named.file_name), []).push(at)
  }

  PageTracker { positions, seen: Set(), current: :before_any_page }
}

fn PageTracker.turn_to(edit self, line: [u8]) {
  @current = :unknown_page
  found = @positions.get(decoded(line)) else fail Mistake {
    reason: "it doesn't name a page in this run, in quotes, as its heading does",
  }

  [position] = found else fail Mistake { reason: "two pages in this run have that name" }
  @current = :page(position)
  if @seen.has(position) { fail Mistake { reason: "it repeats a page" } }
  @seen.add(position)
}

type Kind = photo | text

// A page as the form numbers it, with what has been read about it so far.
type Listing {
  named: read NamedPage,
  numbering: Numbering,
  captions: List<Caption>,
  seen: Set<(Kind, Int)>,
  answers: Answers,
}
  claim every photo in @numbering.photos { is_photo(@named.page.objects, photo) }
  claim every caption in @captions { 0 <= caption.index < @named.page.objects.size }
  claim can_follow_all(@named.page.objects, @answers)

fn Listing.of(named: NamedPage) -> Listing {
  objects = named.page.objects
  Listing {
    named,
    numbering: Numbering.of(objects),
    captions: captions_of(objects),
    seen: Set(),
    answers: Map(),
  }
}

fn Listing.read_item(edit self, line: Str) {
  claim @named.page == old @named.page

  item = parse_item(line)
    else fail Mistake { reason: "it isn't a page, a photo or a text as the form writes one" }
  at = @position_of(item.kind, item.digits)
  if @seen.has((item.kind, at)) {
    fail Mistake { reason: "it repeats {item.kind.name} {at + 1}" }
  }

  @seen.add((item.kind, at))

  actual = quoted(match item.kind {
    :photo => @named.page.photo(@numbering.photos[at]).name
    :text => @captions[at].wording
  })

  if item.quote != actual {
    fail Mistake { reason: "on the page, {item.kind.name} {at + 1} is {actual}" }
  }

  if item.answer.is_empty() { return }
  text = @captions[at].index
  @answers[text] = @read_answer(text, item.answer)
}

fn Listing.read_answer(self, text: Int, written: Str) -> Answer {
  proved require 0 <= text < @named.page.objects.size
  claim if succeeds { can_follow(@named.page.objects, text, result) }

  answer: Answer = match written {
    form_wording.title_answer => :title
    form_wording.no_photo_answer => :no_photo
    else => {
      photos = @read_photos(written)
      if photos is [only] { :photo(only) } else { :several(photos) }
    }
  }

  if photos_grouped_with(@named.page.objects, text) is [only] and answer != :photo(only) {
    number = @numbering.number_of(only)
    fail Mistake { reason: "the text is grouped with photo {number}, so it has to stay there" }
  }

  answer
}

fn Listing.read_photos(self, written: Str) -> List<Int> {
  claim if succeeds {
    every photo in result { is_photo(@named.page.objects, photo) }
  }

  words = written.split_in(separators).filter(word => not word.is_empty())
  if written.starts_with(",") or written.ends_with(",") or not words.all(is_number) {
    fail Mistake { reason: "an answer has to be photo numbers, title or none" }
  }

  var positions = List<Int>()
  for word in words { positions.push(@position_of(:photo, word)) }
  positions.sort()
  for at in 1..positions.size {
    if positions[at] == positions[at - 1] {
      fail Mistake { reason: "the answer repeats photo {positions[at] + 1}" }
    }
  }

  positions.map(position => @numbering.photos[position])
}

// Returns where the photo or the text with this number is in its list.
fn Listing.position_of(self, kind: Kind, digits: Str) -> Int {
  count = match kind {
    :photo => @numbering.photos.size
    :text => @captions.size
  }

  if digits.parse_digits(10) is some(number) and 1 <= number <= count { return number - 1 }
  fail Mistake { reason: "the page has no {kind.name} {digits}" }
}

// The parts of a photo line or a text line. The quote is left escaped, to be compared with the
// page's own.
type Item { kind: Kind, digits: Str, quote: Str, answer: Str }

fn parse_item(line: Str) -> Item? {
  (word, some(rest)) = line.cut(' ') else return none
  (digits, some(tail)) = rest.cut(' ') else return none
  item = match try Kind.from_name(word) {
    :photo => Item { kind: :photo, digits, quote: tail, answer: "" }
    :text => {
      // A wording can have an = in it, but an answer can't.
      (before, some(answer)) = tail.cut_last('=') else return none
      Item {
        kind: :text,
        digits,
        quote: try before.strip_suffix(" "),
        answer: answer.trim_chars(padding),
      }
    }
  }

  if is_number(digits) and item.quote.starts_with("\"") and item.quote.ends_with("\"") {
    item
  } else {
    none
  }
}

fn is_number(word: Str) -> Bool {
  not word.is_empty() and word.bytes.all(byte => byte.is_digit())
}
