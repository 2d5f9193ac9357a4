// How the marks of some HTML follow from those of its parts.
part of reading

proof fn text_is_plain(text: [u8]) {
  about is_plain(text)
  claim text.has('<') or is_plain(text)
}

proof fn plain_parts_join(first: [u8], second: [u8]) {
  about is_plain(first + second)
  claim if is_plain(first) and is_plain(second) { is_plain(first + second) }
}

proof fn plain_is_skipped(html: [u8], rest: [u8]) {
  require is_plain(html)
  claim marks(html + rest) == marks(rest)

  if not html.is_empty() {
    plain_is_skipped(html[1..], rest)
    prove mark_at_start(html + rest).is_empty()
  }
}

proof fn plain_has_no_marks(html: [u8]) {
  require is_plain(html)

  about marks(html)
  claim is_whole(html) and marks(html).is_empty()

  plain_is_skipped(html, [])
}

// It begins with a tag, and has all of that tag's words.
spec fn has_one_mark(html: [u8]) -> Bool {
  html.has('>')
    and not left_out_tag.bytes.starts_with(html)
    and is_plain(html[1..])
    and if html.starts_with(label_tag)
        or html.starts_with(title_tag)
        or html.starts_with(wording_tag)
        or html.starts_with(left_out_tag) {
          html[1..].has('<')
        }
}

proof fn words_end_inside(html: [u8], start: Int, rest: [u8]) {
  require 0 <= start <= html.size, html[start..].has('<')
  claim (html + rest)[start..].cut('<').0 == html[start..].cut('<').0
}

proof fn same_mark_then(html: [u8], rest: [u8]) {
  require has_one_mark(html)
  claim mark_at_start(html + rest) == mark_at_start(html)

  if html.starts_with(label_tag) { words_end_inside(html, label_tag.size, rest) }
  if html.starts_with(title_tag) { words_end_inside(html, title_tag.size, rest) }
  if html.starts_with(wording_tag) { words_end_inside(html, wording_tag.size, rest) }
  if html.starts_with(left_out_tag) { words_end_inside(html, left_out_tag.size, rest) }
}

proof fn one_mark_then(html: [u8], rest: [u8]) {
  require has_one_mark(html)
  claim marks(html + rest) == mark_at_start(html) + marks(rest)

  plain_is_skipped(html[1..], rest)
  same_mark_then(html, rest)
}

pub proof fn one_mark(html: [u8]) {
  require has_one_mark(html)

  claim is_whole(html) and marks(html) == mark_at_start(html)

  one_mark_then(html, [])
}

pub proof fn box_marks() {
  spec shared_start = "<div class=\"shared\">\n".bytes
  spec question_start = "<div class=\"question\">\n".bytes
  claim is_whole(shared_start) and marks(shared_start) == [:shared_caption]
  claim is_whole(question_start) and marks(question_start) == [:question]

  prove mark_at_start(question_start) == [:question]

  // Each is a single tag.
  one_mark(shared_start)
  one_mark(question_start)
}

pub proof fn paragraph_marks(words: [u8]) {
  require not words.has('<')

  spec label = label_tag.bytes + words + "</p>\n".bytes
  spec wording = wording_tag.bytes + words + "</p>\n".bytes
  claim is_whole(label) and marks(label) == [:label(words)]
  claim is_whole(wording) and marks(wording) == [:wording(words)]

  cut_join(words, '<', "/p>\n")
  prove label[1..] == label_tag.bytes[1..] + words + "</p>\n".bytes
  prove wording[1..] == wording_tag.bytes[1..] + words + "</p>\n".bytes
  prove label[label_tag.size..] == words + ['<'] + "/p>\n".bytes
  prove wording[wording_tag.size..] == words + ['<'] + "/p>\n".bytes
  one_mark(label)
  one_mark(wording)
}

pub proof fn heading_marks(words: [u8]) {
  require not words.has('<')

  spec title = title_tag.bytes + words + "</h3>\n".bytes
  claim is_whole(title) and marks(title) == [:title(words)]

  cut_join(words, '<', "/h3>\n")
  one_mark(title)
}

pub proof fn note_marks(words: [u8]) {
  require not words.has('<')

  spec note = left_out_tag.bytes + words + "</p>\n".bytes
  claim is_whole(note) and marks(note) == [:left_out(words)]

  cut_join(words, '<', "/p>\n")
  prove note[1..] == left_out_tag.bytes[1..] + words + "</p>\n".bytes
  prove note[left_out_tag.size..] == words + ['<'] + "/p>\n".bytes
  prove note[left_out_tag.size..].cut('<').0 == words
  prove note.starts_with(left_out_tag)
  prove mark_at_start(note) == [:left_out(words)]
  one_mark(note)
}

proof fn followed_by(html: [u8], rest: Rest) {
  require is_whole(html)
  claim marks(html + rest.bytes) == marks(html) + marks(rest.bytes)
}

pub proof fn marks_join(first: [u8], second: [u8]) {
  require is_whole(first), is_whole(second)
  claim is_whole(first + second) and marks(first + second) == marks(first) + marks(second)

  // The first part reads the same whatever follows it, even the second part and more.
  prove every rest: Rest {
    marks(first + second + rest.bytes) == marks(first + second) + marks(rest.bytes)
  } by {
    followed_by(first, Rest { bytes: second + rest.bytes })
  }
}

pub proof fn marks_of_list(parts: [Html]) {
  require every part in parts { is_whole(part.text()) }

  spec joined = parts.flat_map(part => part.text().bytes)
  claim is_whole(joined) and marks(joined) == parts.flat_map(part => marks(part.text()))

  if parts.last() is some(last) {
    earlier = parts[..parts.size - 1]
    marks_of_list(earlier)
    marks_join(earlier.flat_map(part => part.text().bytes), last.text())
  }
}
