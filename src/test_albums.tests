// Helpers for the other tests, which read back where each text went.
import ./page { Object, Page }
import ./sheet { Caption, Sheet, arrange }

// Returns each text's wording, in the page's order, with its photo's name or those in its question.
pub fn pairings(objects: [Object]) -> List<(Text, List<Text>)> {
  page = Page { width: 305, height: 305, objects }
  placements(arrange(page)).map(((caption, photos)) => {
    (caption.wording, photos.map(index => page.photo(index).name))
  })
}

pub fn placements(sheet: Sheet) -> List<(Caption, List<Int>)> {
  var found = sheet.questions.map(question => (question.caption, question.photos))
  for caption in sheet.other_text { found.push((caption, [])) }
  for entry in sheet.entries {
    for caption in entry.captions { found.push((caption, [entry.photo])) }
  }

  found.sorted_by(((caption, _)) => caption.index)
}
