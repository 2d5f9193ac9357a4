// Helpers for the other tests, which read back where each text went.
import html
import ./answer { Answers }
import ./chapter { Chapter }
import ./page { NamedPage, Object, Page }
import ./render
import ./sheet { Caption, Sheet, arrange }

// Returns each text's wording, in the page's order, with its photo's name or those in its question.
pub fn pairings(objects: [Object]) -> List<(Text, List<Text>)> {
  page = Page { width: 305, height: 305, objects }
  placements(arrange(page)).map(((caption, photos)) => {
    (caption.wording, photos.map(index => page.photo(index).name))
  })
}

pub fn placements(sheet: Sheet) -> List<(Caption, List<Int>)> {
  var found = sheet.questions.map(question => (question.caption, question.photos))
  for caption in sheet.other_text { found.push((caption, [])) }
  for entry in sheet.entries {
    for caption in entry.captions { found.push((caption, [entry.photo])) }
  }

  found.sorted_by(((caption, _)) => caption.index)
}

// Each page gets the same name and the same answers.
pub fn album_of(pages: [Page], answers: Answers = Map(), skip_hidden: Bool = false) -> Text {
  chapters = pages.map(page => Chapter(NamedPage("page.scb", page), answers, skip_hidden))
  render.whole_album(chapters).into_text() else panic("an album is UTF-8")
}

// A text, as a browser would find it in an album.
pub data Wording {
  words: Text,
  place: Text,         // the class or the name of the tag that begins its place
  photos: List<Text>,  // a link to the figure that it's in, or else the links in its box
}

pub fn wordings(album: Str) -> List<Wording> {
  var found = List<Wording>(), place = "", photos = List<Text>(), is_in_wording = false
  for token in html.tokens(album) {
    match token {
      :start(tag) => {
        if tag.name is "figure" | "div" | "h3" { place = tag.get("class") else tag.name }
        if tag.name == "figure" and tag.get("id") is some(id) { photos.push("#{id}") }
        if tag.get("href") is some(link) { photos.push(link) }
        is_in_wording = tag.get("class") == "wording"
        if is_in_wording { found.push(Wording { words: "", place, photos }) }
      }
      :end(name) => {
        is_in_wording = false
        if name is "figure" | "div" | "ul" { photos.clear() }
      }
      :text(words) => if is_in_wording { found[found.size - 1].words.add(words) }
      :comment(_) => {}
    }
  }

  found
}
