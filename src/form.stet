// Writes the form, which lists each page's photos and text with room for an answer.
import ./answer { Answer, Answers }
import ./form_wording { comment, instructions, no_photo_answer, page_line, quoted, title_answer }
import ./mats { Mats }
import ./numbering { Numbering }
import ./page { NamedPage }
import ./pairing { home_of }
import ./sheet { captions_of }
import ./visibility { visible_photos }

pub type Form { pub readonly text: Text, pub readonly open_questions: Int }

// Carries over the answers that each page already has.
pub fn Form.of(pages: [NamedPage], answers: [Answers]) -> Form {
  require answers.size == pages.size

  var form = Form { text: instructions, open_questions: 0 }
  for at, named in pages { form.add_page(named, answers[at]) }
  form
}

fn Form.add_page(edit self, named: NamedPage, answers: Answers) {
  page = named.page
  @text.add("\n{page_line(named.file_name)}\n")

  numbering = Numbering.of(page.objects)
  for photo in numbering.photos {
    @text.add("photo {numbering.number_of(photo)} {quoted(page.photo(photo).name)}\n")
  }

  visible = visible_photos(page)
  mats = Mats.of(page, visible)
  for at, caption in captions_of(page.objects) {
    home = home_of(page, visible, mats, caption.index)
    answer = answers.get(caption.index)
    if home is :one_of(_) and answer is none { @open_questions += 1 }
    @text.add("{comment(home, numbering)}\n")
    @text.add("text {at + 1} {quoted(caption.wording)} =")
    if answer is some(given) { @text.add(" {answer_text(given, numbering)}") }
    @text.add("\n")
  }
}

fn answer_text(answer: Answer, numbering: Numbering) -> Text {
  match answer {
    :photo(photo) => "{numbering.number_of(photo)}"
    :several(photos) => numbering.sorted_numbers_of(photos).map(number => "{number}").join(" ")
    :title => title_answer
    :no_photo => no_photo_answer
  }
}
