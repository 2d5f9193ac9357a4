// What a reader has to find in the album's HTML. render.stet is proved to write just this.
import ./chapter { Chapter }
import ./page { Object, Page, Photo, is_photo }
import ./reading { Mark }
import ./sheet { Caption, Entry, Question, SharedCaption, Sheet, appearances, is_on_page }

part proofs/contents

// Rule 1, with no sheet in between: any wording is among a chapter's marks just as often as it's on
// the page.
pub proof fn each_text_is_there_once(chapter: Chapter, words: [u8]) {
  spec objects = chapter.page.objects
  claim chapter_marks(chapter).count(mark => shows(mark, words)) == texts_saying(objects, words)

  marks_count(chapter, words)
  listed_count(chapter.page, chapter.sheet, words)
}

// Escaping changes no wording, since a browser decodes it back to what was on the page.
pub proof fn wording_reads_back(chapter: Chapter) {
  claim every object in chapter.page.objects {
    if object.content is :text(wording) {
      wording.bytes.html_escaped().html_decoded() == some(wording.bytes)
    }
  } by {
    if object.content is :text(words) { html_reads_back(words) }
  }
}

spec fn shows(mark: Mark, words: [u8]) -> Bool { mark == :wording(words) or mark == :title(words) }

spec fn texts_saying(objects: [Object], words: [u8]) -> Int {
  objects.count(object => object.content is :text(wording) and says(wording, words))
}

spec fn says(wording: [u8], words: [u8]) -> Bool { wording.html_escaped() == words }

pub spec fn album_marks(chapters: [Chapter]) -> [Mark] {
  chapters.flat_map(chapter => chapter_marks(chapter))
}

// Each text is a title, in its photo's figure, shared, in a question or under the last heading, as
// on the sheet. Each photo has a figure if it isn't left out, and is in the last note if it is.
pub spec fn chapter_marks(chapter: Chapter) -> [Mark] {
  sheet = chapter.sheet
  title_marks(sheet.titles)
    + range_list(0, sheet.entries.size).flat_map(at => entry_marks(chapter, at))
    + sheet.shared_captions.flat_map(item => shared_marks(item))
    + sheet.questions.flat_map(question => question_marks(question))
    + other_text_marks(sheet.other_text)
    + left_out_marks(chapter)
}

pub spec fn title_marks(captions: [Caption]) -> [Mark] {
  captions.map(caption => title_mark(caption))
}

pub spec fn title_mark(caption: Caption) -> Mark { :title(caption.wording.bytes.html_escaped()) }

pub spec fn entry_marks(chapter: Chapter, at: Int) -> [Mark] {
  entry = chapter.sheet.entries.get(at) else return []
  if chapter.left_out.has(entry.photo) { return [] }
  object = chapter.page.objects.get(entry.photo) else return []
  if object.content is :photo(photo) { figure_marks(at + 1, photo, entry) } else { [] }
}

pub spec fn figure_marks(number: Int, photo: Photo, entry: Entry) -> [Mark] {
  [Mark.figure, :label(label_words(number, photo, entry))]
    + wording_marks(entry.captions)
    + [Mark.end_of_figure]
}

pub spec fn label_words(number: Int, photo: Photo, entry: Entry) -> [u8] {
  remark = if entry.is_hidden { ", which was completely hidden on the page" } else { "" }
  "Photo ".bytes
    + signed_decimal(number)
    + ": ".bytes
    + photo.name.bytes.html_escaped()
    + remark.bytes.html_escaped()
}

pub spec fn shared_marks(item: SharedCaption) -> [Mark] {
  [:shared_caption, wording_mark(item.caption)]
}

pub spec fn question_marks(question: Question) -> [Mark] {
  [:question, wording_mark(question.caption)]
}

pub spec fn other_text_marks(captions: [Caption]) -> [Mark] {
  if captions.is_empty() { [] } else { [Mark.other_text] + wording_marks(captions) }
}

pub spec fn wording_marks(captions: [Caption]) -> [Mark] {
  captions.map(caption => wording_mark(caption))
}

pub spec fn wording_mark(caption: Caption) -> Mark {
  :wording(caption.wording.bytes.html_escaped())
}

pub spec fn left_out_marks(chapter: Chapter) -> [Mark] {
  words = left_out_words(chapter, chapter.sheet.entries.size)
  if words.is_empty() { [] } else { [:left_out(words)] }
}

// Names those of the chapter's first photos that are left out.
pub spec fn left_out_words(chapter: Chapter, count: Int) -> [u8] {
  entry = chapter.sheet.entries.get(count - 1) else return []
  earlier = left_out_words(chapter, count - 1)
  if not chapter.left_out.has(entry.photo) { return earlier }
  object = chapter.page.objects.get(entry.photo) else return earlier
  :photo(photo) = object.content else return earlier
  earlier + (if earlier.is_empty() { "" } else { ", " }).bytes + mention_words(count, photo)
}

pub spec fn mention_words(number: Int, photo: Photo) -> [u8] {
  "photo ".bytes + signed_decimal(number) + " (".bytes + photo.name.bytes.html_escaped() + ")".bytes
}
