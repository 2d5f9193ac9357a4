// Writes the album as one web page that has its pictures inside it. Each part claims what a reader
// will find in it, and `joined` adds those up.
import codec
import markup
import ./chapter { Chapter }
import ./contents {
  album_marks, chapter_marks, entry_marks, figure_marks, label_words, left_out_words, mention_words,
  other_text_marks, question_marks, shared_marks, title_mark, title_marks, wording_mark,
  wording_marks,
}
import ./numbering { Numbering }
import ./page { Object, Photo }
import ./reading {
  Mark, box_marks, heading_marks, is_plain, is_whole, marks, marks_join, marks_of_list, note_marks,
  one_mark, paragraph_marks, reads_as,
}
import ./sheet { Caption, Entry, Question, SharedCaption }

// check_out_path knows an earlier album by this, so if it changes, those can't be replaced.
pub const album_start: Html = "<!doctype html>"

const style: Html = embed "style.html"

// Passes the album to `add` a page at a time, since years of pictures make it large.
pub fn write_album<E>(chapters: [Chapter], add: fn([u8]) fails E) {
  add(opening(chapters).text())
  for at, chapter in chapters { add(section(at + 1, chapter).text()) }
}

// Collects what write_album passes to `add`. The command has no use for this. It is here to carry
// write_album's claim, since a function can't name the calls of its own parameter.
pub fn whole_album(chapters: [Chapter]) -> List<u8> {
  claim marks(result) == album_marks(chapters)

  var bytes = List<u8>()
  spec var done = -1  // How many chapters are written, or -1 before the opening.
  write_album(chapters, piece => {
    // The bytes so far read as the chapters so far.
    invariant is_whole(bytes) and marks(bytes) == album_marks(chapters[..max(done, 0)])

    proof marks_join(bytes, piece)
    bytes.extend(piece)
    spec done += 1
  })

  bytes
}

fn opening(chapters: [Chapter]) -> Html {
  claim is_plain(result.text())

  var links: Html = ""
  for at, chapter in chapters {
    count = chapter.sheet.questions.size
    if count == 0 { continue }
    link: Html = "<li><a href='#page-{at + 1}'>Page {at + 1}</a> has {count.with_noun("question", "questions")} for you.</li>"
    prove is_plain(link.text())
    links.add(link)
  }

  summary: Html = if links.text().is_empty() {
    "<p>There are no questions to answer.</p>"
  } else {
    "<ul>{links}</ul>"
  }

  prove is_plain(summary.text()) and is_plain(style.text())
  """
    {album_start}
    <meta charset="utf-8">
    <meta name="viewport" content="width=device-width, initial-scale=1">
    <title>Scrapbook album</title>
    {style}<h1>Scrapbook album</h1>
    {summary}

    """
}

fn joined(parts: [Html]) -> Html {
  proved require every part in parts { is_whole(part.text()) }
  claim reads_as(result, parts.flat_map(part => marks(part.text()))) by { marks_of_list(parts) }

  html = Html.join(parts)
  prove html.text().bytes == parts.flat_map(part => part.text().bytes)
  html
}

data NumberedPhoto { number: Int, photo: read Photo, entry: read Entry }

// Each list is in order of number.
data Selection { kept: List<NumberedPhoto>, left_out: List<NumberedPhoto> }

// Sorts a chapter's photos into those that get a figure, and those that its note names.
fn select_photos(chapter: Chapter) -> Selection {
  claim grid_marks(result.kept)
    == range_list(0, chapter.sheet.entries.size).flat_map(at => entry_marks(chapter, at))
  claim mentions(result.left_out) == left_out_words(chapter, chapter.sheet.entries.size)

  var kept = List<NumberedPhoto>(), left_out = List<NumberedPhoto>()
  for done, entry in chapter.sheet.entries {
    invariant grid_marks(kept) == range_list(0, done).flat_map(at => entry_marks(chapter, at))
    invariant mentions(left_out) == left_out_words(chapter, done)

    number = chapter.numbering.number_of(entry.photo)
    numbered = NumberedPhoto { number, photo: chapter.page.photo(entry.photo), entry }
    if chapter.left_out.has(entry.photo) { left_out.push(numbered) } else { kept.push(numbered) }
  }

  Selection { kept, left_out }
}

spec fn grid_marks(photos: [NumberedPhoto]) -> [Mark] {
  photos.flat_map(item => figure_marks(item.number, item.photo, item.entry))
}

spec fn mentions(photos: [NumberedPhoto]) -> [u8] {
  last = photos.last() else return []
  earlier = mentions(photos[..photos.size - 1])
  separator = if earlier.is_empty() { "" } else { ", " }
  earlier + separator.bytes + mention_words(last.number, last.photo)
}

fn section(page_number: Int, chapter: Chapter) -> Html {
  claim reads_as(result, chapter_marks(chapter))

  photos = select_photos(chapter)
  end: Html = "</section>\n"
  prove reads_as(end, [])
  joined([
    heading(page_number, chapter.file_name),
    titles(chapter.sheet.titles),
    photo_grid(page_number, photos.kept),
    shared_captions(page_number, chapter.sheet.shared_captions, chapter.numbering),
    questions(page_number, chapter.sheet.questions, chapter.numbering),
    other_text(chapter.sheet.other_text),
    stickers(chapter.page.objects),
    left_out_note(photos.left_out),
    end,
  ])
}

fn heading(page_number: Int, file_name: Str) -> Html {
  claim is_plain(result.text())

  """
    <section id="page-{page_number}">
    <h2>Page {page_number} <small>{file_name}</small></h2>

    """
}

fn titles(captions: [Caption]) -> Html {
  claim reads_as(result, title_marks(captions))

  joined(captions.map(page_title))
}

fn page_title(caption: Caption) -> Html {
  claim reads_as(result, [title_mark(caption)]) by {
    heading_marks(caption.wording.bytes.html_escaped())
  }

  "<h3 class='wording' dir='auto'>{caption.wording}</h3>\n"
}

fn photo_grid(page_number: Int, photos: [NumberedPhoto]) -> Html {
  claim reads_as(result, grid_marks(photos))

  joined(["<div class=\"photos\">\n", figures(page_number, photos), "</div>\n"])
}

fn figures(page_number: Int, photos: [NumberedPhoto]) -> Html {
  claim reads_as(result, grid_marks(photos))

  parts = photos.map(item => figure(page_number, item.number, item.photo, item.entry))
  proof flat_map_same(
    parts,
    part => marks(part.text()),
    photos,
    item => figure_marks(item.number, item.photo, item.entry),
  )
  joined(parts)
}

fn figure(page_number: Int, number: Int, photo: Photo, entry: Entry) -> Html {
  claim reads_as(result, figure_marks(number, photo, entry))

  start: Html = "<figure id=\"page-{page_number}-photo-{number}\">\n"
  prove reads_as(start, [:figure]) by { one_mark(start.text()) }
  end: Html = "</figure>\n"
  prove reads_as(end, [:end_of_figure]) by { one_mark(end.text()) }
  joined([
    start,
    picture(photo),
    "\n<figcaption>\n",
    label(number, photo, entry),
    paragraphs(entry.captions),
    "</figcaption>\n",
    end,
  ])
}

fn label(number: Int, photo: Photo, entry: Entry) -> Html {
  claim reads_as(result, [:label(label_words(number, photo, entry))]) by {
    paragraph_marks(label_words(number, photo, entry))
  }

  remark = if entry.is_hidden { ", which was completely hidden on the page" } else { "" }
  words: Html = "Photo {number}: {photo.name}{remark}"
  "<p class=\"note\">{words}</p>\n"
}

fn picture(photo: Photo) -> Html {
  claim is_plain(result.text())

  format =
    picture_format(photo.picture) else return "<p class='note'>This picture can't be shown.</p>"
  address = "data:image/{format.name};base64,{codec.base64(photo.picture)}"
  "<img src='{address}' alt='{photo.name}'>"
}

// Returns the number and the name of each photo whose figure has a note in place of its picture.
pub fn unshown_photos(chapter: Chapter) -> List<(Int, Text)> {
  select_photos(chapter).kept
    .filter(item => picture_format(item.photo.picture) is none)
    .map(item => (item.number, item.photo.name))
}

type PictureFormat = jpeg | png | gif | bmp

fn picture_format(bytes: [u8]) -> PictureFormat? {
  match bytes {
    [0xff, 0xd8, 0xff, ..] => :jpeg
    [0x89, 'P', 'N', 'G', ..] => :png
    ['G', 'I', 'F', '8', ..] => :gif
    ['B', 'M', ..] => :bmp
    else => none
  }
}

fn shared_captions(page_number: Int, items: [SharedCaption], numbering: Numbering) -> Html {
  claim reads_as(result, items.flat_map(item => shared_marks(item)))

  parts = items.map(item => {
    shared_caption(page_number, item, numbering.sorted_numbers_of(item.photos))
  })

  joined(parts)
}

fn shared_caption(page_number: Int, item: SharedCaption, photo_numbers: [Int]) -> Html {
  claim reads_as(result, shared_marks(item))

  links = photo_links(page_number, photo_numbers, "and")
  note: Html = "<p class='note'>About {links}:</p>\n"
  prove is_plain(note.text())
  start: Html = "<div class=\"shared\">\n"
  prove reads_as(start, [:shared_caption]) by { box_marks() }
  joined([start, note, wording(item.caption), "</div>\n"])
}

fn questions(page_number: Int, items: [Question], numbering: Numbering) -> Html {
  claim reads_as(result, items.flat_map(item => question_marks(item)))

  parts = List.filled_by(items.size, at => {
    ask(page_number, at + 1, items[at], numbering.sorted_numbers_of(items[at].photos))
  })

  joined(parts)
}

fn ask(page_number: Int, number: Int, question: Question, photo_numbers: [Int]) -> Html {
  claim reads_as(result, question_marks(question))

  choices = photo_links(page_number, photo_numbers, "or")
  asking: Html = "<p><b>Question {number}.</b> Does this describe {choices}?</p>\n"
  prove is_plain(asking.text())
  start: Html = "<div class=\"question\">\n"
  prove reads_as(start, [:question]) by { box_marks() }
  joined([start, asking, wording(question.caption), "</div>\n"])
}

fn photo_links(page_number: Int, numbers: [Int], conjunction: Str) -> Html {
  claim is_plain(result.text())

  before_last = " {conjunction} "
  var links: Html = ""
  for at, photo in numbers {
    separator = if at == 0 { "" } else if at == numbers.size - 1 { before_last[..] } else { ", " }
    link: Html = "{separator}<a href='#page-{page_number}-photo-{photo}'>photo {photo}</a>"
    prove is_plain(link.text())
    links.add(link)
  }

  links
}

fn other_text(captions: [Caption]) -> Html {
  claim reads_as(result, other_text_marks(captions))

  if captions.is_empty() { return "" }
  title: Html = "<h3>Also written on this page</h3>\n"
  prove reads_as(title, [:other_text]) by { one_mark(title.text()) }
  joined([title, paragraphs(captions)])
}

fn paragraphs(captions: [Caption]) -> Html {
  claim reads_as(result, wording_marks(captions))

  joined(captions.map(wording))
}

fn wording(caption: Caption) -> Html {
  claim reads_as(result, [wording_mark(caption)]) by {
    paragraph_marks(caption.wording.bytes.html_escaped())
  }

  "<p class='wording' dir='auto'>{caption.wording}</p>\n"
}

fn stickers(objects: [Object]) -> Html {
  claim is_plain(result.text())

  names =
    objects.filter_map(object => if object.content is :sticker(name) { some(name) } else { none })
  if names.is_empty() { return "" }
  "<p class='note'>Stickers: {names.join(", ")}</p>\n"
}

fn left_out_note(photos: [NumberedPhoto]) -> Html {
  spec words = mentions(photos)
  claim reads_as(result, if words.is_empty() { [] } else { [:left_out(words)] })

  var names: Html = ""
  for at, item in photos {
    invariant names.text().bytes == mentions(photos[..at]) and not names.text().has('<')

    if not names.text().is_empty() { names.add(", ") }
    names.add("photo {item.number} ({item.photo.name})")
  }

  if names.text().is_empty() { return "" }
  proof note_marks(names.text())
  "<p class='note'>Left out: {names}</p>\n"
}
