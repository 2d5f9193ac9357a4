// Writes the album as one web page that has its pictures inside it.
import codec
import markup
import ./album { Caption, Chapter, Entry, Question }
import ./page { Object, Photo }

const style: Html = embed "style.html"

// Passes the album to `add` a page at a time, since years of pictures make it large.
pub fn write_album<E>(chapters: [Chapter], add: fn([u8]) fails E) {
  add(opening(chapters).text())
  for at, chapter in chapters { add(section(at + 1, chapter).text()) }
}

fn opening(chapters: [Chapter]) -> Html {
  var links = List<Html>()
  for at, chapter in chapters {
    count = chapter.sheet.questions.size
    if count == 0 { continue }
    links.push(
      "<li><a href='#page-{at + 1}'>Page {at + 1}</a> has {count.with_noun("question", "questions")} for you.</li>"
    )
  }

  summary: Html = if links.is_empty() {
    "<p>There are no questions to answer.</p>"
  } else {
    "<ul>{links}</ul>"
  }

  """
    <!doctype html>
    <meta charset="utf-8">
    <meta name="viewport" content="width=device-width, initial-scale=1">
    <title>Scrapbook album</title>
    {style}<h1>Scrapbook album</h1>
    {summary}

    """
}

fn section(page_number: Int, chapter: Chapter) -> Html {
  sheet = chapter.sheet
  var photo_numbers = Map<Int, Int>(), figures = List<Html>(), questions = List<Html>()
  for at, entry in sheet.entries {
    :photo(photo) = chapter.page.objects[entry.photo].content else panic("an entry is of a photo")
    photo_numbers[entry.photo] = at + 1
    figures.push(figure(page_number, at + 1, photo, entry))
  }

  for at, question in sheet.questions {
    questions.push(ask(page_number, at + 1, question, photo_numbers))
  }

  """
    <section id="page-{page_number}">
    <h2>Page {page_number} <small>{chapter.file_name}</small></h2>
    <div class="photos">
    {figures}</div>
    {questions}{other_text(sheet.other_text)}{stickers(chapter.page.objects)}</section>

    """
}

fn figure(page_number: Int, number: Int, photo: Photo, entry: Entry) -> Html {
  remark = if entry.is_hidden { ", which was completely hidden on the page" } else { "" }
  """
    <figure id="page-{page_number}-photo-{number}">
    {picture(photo)}
    <figcaption>
    <p class="note">Photo {number}: {photo.name}{remark}</p>
    {entry.captions.map(wording)}</figcaption>
    </figure>

    """
}

fn picture(photo: Photo) -> Html {
  format =
    picture_format(photo.picture) else return "<p class='note'>This picture can't be shown.</p>"
  address = "data:image/{format.name};base64,{codec.base64(photo.picture)}"
  "<img src='{address}' alt='{photo.name}'>"
}

type PictureFormat = jpeg | png | gif | bmp

fn picture_format(bytes: [u8]) -> PictureFormat? {
  match bytes {
    [0xff, 0xd8, 0xff, ..] => :jpeg
    [0x89, 'P', 'N', 'G', ..] => :png
    ['G', 'I', 'F', '8', ..] => :gif
    ['B', 'M', ..] => :bmp
    else => none
  }
}

fn ask(page_number: Int, number: Int, question: Question, photo_numbers: Map<Int, Int>) -> Html {
  offered =
    question.photos.map(photo => photo_numbers.get(photo) else panic("each photo has a number"))
  var choices = List<Html>()
  for at, photo in offered.sorted() {
    separator = if at == 0 { "" } else if at == offered.size - 1 { " or " } else { ", " }
    choices.push("{separator}<a href='#page-{page_number}-photo-{photo}'>photo {photo}</a>")
  }

  """
    <div class="question">
    <p><b>Question {number}.</b> Does this describe {choices}?</p>
    {wording(question.caption)}</div>

    """
}

fn other_text(captions: [Caption]) -> Html {
  if captions.is_empty() { return "" }
  "<h3>Also written on this page</h3>\n{captions.map(wording)}"
}

fn wording(caption: Caption) -> Html { "<p class='wording' dir='auto'>{caption.wording}</p>\n" }

fn stickers(objects: [Object]) -> Html {
  names =
    objects.filter_map(object => if object.content is :sticker(name) { some(name) } else { none })
  if names.is_empty() { return "" }
  "<p class='note'>Stickers: {names.join(", ")}</p>\n"
}
