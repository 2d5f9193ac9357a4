// The form's own words. form.stet writes them, and answers_file.stet has to know them again.
import ./numbering { Numbering }
import ./pairing { Home }

pub const instructions = "# After each = put photo numbers, title or none, or leave it empty.\n"

// The answers that aren't photo numbers.
pub const title_answer = "title"
pub const no_photo_answer = "none"

// How each comment above a text begins.
const grouped_start = "# Grouped with "
const near_start = "# With "
const question_start = "# Question: "
const by_itself = "# By itself"

pub fn comment(home: Home, numbering: Numbering) -> Text {
  match home {
    :grouped_with(photo) => grouped_start + mention(numbering.number_of(photo))
    :near(photo) => near_start + mention(numbering.number_of(photo))
    :one_of(photos) => question_start + choices(numbering.sorted_numbers_of(photos))
    :no_photo => by_itself
  }
}

// If the line begins with a comment that the form writes above a text, this returns the rest.
pub fn after_comment(line: [u8]) -> [u8]? {
  if line.strip_prefix(grouped_start) is some(rest) { return after_mention(rest) }
  if line.strip_prefix(near_start) is some(rest) { return after_mention(rest) }
  if line.strip_prefix(question_start) is some(rest) { return after_choices(rest) }
  line.strip_prefix(by_itself)
}

// Writes a list such as "photo 1, photo 2 or photo 3?", which after_choices skips.
fn choices(numbers: [Int]) -> Text {
  mentions = numbers.map(mention)
  last = mentions.size - 1
  "{mentions[..last].join(", ")} or {mentions[last]}?"
}

fn after_choices(words: [u8]) -> [u8]? {
  var rest = try after_mention(words)
  while rest.strip_prefix(", ") is some(next) { rest = try after_mention(next) }
  rest = try after_mention(try rest.strip_prefix(" or "))
  rest.strip_prefix("?")
}

fn mention(number: Int) -> Text { "photo {number}" }

fn after_mention(words: [u8]) -> [u8]? {
  rest = try words.strip_prefix("photo ")
  end = rest.find_where(byte => not byte.is_digit()) else rest.size
  if end == 0 { none } else { rest[end..] }
}

pub fn page_line(file_name: Str) -> Text { "page {quoted(file_name)}" }

pub fn begins_as_page_line(line: [u8]) -> Bool { line.cut(' ').0 == "page" }

pub fn quoted(words: Str) -> Text {
  var text = "\""
  for character in words.chars {
    match character {
      '\\' => text.add(`\\`)
      '"' => text.add(`\"`)
      '\n' => text.add(`\n`)
      '\r' => text.add(`\r`)
      '\t' => text.add(`\t`)
      else => text.push_char(character)
    }
  }

  text + "\""
}
