// What a reader finds in the album's HTML. Only claims use this, and none of it is built.
import markup

part proofs/reading

// The words in a mark are still escaped.
pub spec type Mark =
  | title(words: List<u8>)
  | figure
  | label(words: List<u8>)  // says which photo the figure is of
  | end_of_figure
  | shared_caption
  | question
  | other_text  // the heading above the text that has no photo
  | wording(words: List<u8>)
  | left_out(words: List<u8>)  // names the photos that have no figure

// The album's other notes have their class in single quotes, so they aren't taken for labels.
const label_tag = `<p class="note">`
const title_tag = "<h3 class='wording' dir='auto'>"
const wording_tag = "<p class='wording' dir='auto'>"
const left_out_tag = "<p class='note'>Left out: "

// Looks for a mark at every position, so one that's smuggled in by a name would be found too.
pub spec fn marks(html: [u8]) -> [Mark] {
  opaque

  if html.is_empty() { [] } else { mark_at_start(html) + marks(html[1..]) }
}

// Returns one mark or none.
spec fn mark_at_start(html: [u8]) -> [Mark] {
  if html.starts_with("<figure ") { return [:figure] }
  if html.starts_with("</figure>") { return [:end_of_figure] }
  if html.starts_with(`<div class="shared">`) { return [:shared_caption] }
  if html.starts_with(`<div class="question">`) { return [:question] }
  if html.starts_with("<h3>") { return [:other_text] }
  if html.starts_with(label_tag) { return [:label(html[label_tag.size..].cut('<').0)] }
  if html.starts_with(title_tag) { return [:title(html[title_tag.size..].cut('<').0)] }
  if html.starts_with(wording_tag) { return [:wording(html[wording_tag.size..].cut('<').0)] }
  if html.starts_with(left_out_tag) { return [:left_out(html[left_out_tag.size..].cut('<').0)] }
  []
}

// Any bytes at all, with no limit on their size.
spec data Rest { bytes: List<u8> }

// Whether this part of an album reads the same whatever follows it.
pub spec fn is_whole(html: [u8]) -> Bool {
  opaque

  every rest: Rest { marks(html + rest.bytes) == marks(html) + marks(rest.bytes) }
}

// Whether each of its tags is finished, and isn't a mark or the start of one.
pub spec fn is_plain(html: [u8]) -> Bool {
  opaque

  every at in 0..html.size {
    if html[at] == '<' {
      html[at..].has('>')
        and mark_at_start(html[at..]).is_empty()
        and not left_out_tag.bytes.starts_with(html[at..])
    }
  }
}

pub spec fn reads_as(html: Html, expected: [Mark]) -> Bool {
  is_whole(html.text()) and marks(html.text()) == expected
}
