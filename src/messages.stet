// What the command says on standard error.
import system
import ./chapter { Chapter }
import ./form { Form }
import ./page { NamedPage }
import ./render

pub const command_name = "caption-rescue"

pub fn complain(message: Str) {
  Log.line("{system.unquoted_line(command_name)}: {system.unquoted_line(message)}")
}

// Says why the run is ending, and returns the exit code for main.
pub fn give_up(exit_code: u8, reason: Str) -> u8 {
  complain(reason)
  exit_code
}

pub fn warn_of_unshown_photos(chapters: [Chapter]) {
  for chapter in chapters {
    for (number, name) in render.unshown_photos(chapter) {
      complain("{chapter.file_name}: photo {number} ({name}) can't be shown")
    }
  }
}

pub type Written = form(Form) | album(chapters: List<Chapter>, skip_hidden: Bool)

// Prints the last line of a run. For a form, it counts the questions that the album would have.
pub fn print_summary(agreed: Str, written: Written) {
  counts = match written {
    :form(form) => question_count(form.open_questions)
    :album(chapters, skip_hidden) => album_counts(chapters, skip_hidden)
  }

  summary = "{agreed} {counts}"
  Log.line(system.unquoted_line(summary))
}

pub fn agreement(pages: [NamedPage]) -> Text {
  objects = pages.sum(named => named.page.objects.size).with_noun("object", "objects")
  "The old loader agrees about {objects} on {pages.size.with_noun("page", "pages")}."
}

fn question_count(count: Int) -> Text {
  "The album has {count.with_noun("question", "questions")}."
}

fn album_counts(chapters: [Chapter], skip_hidden: Bool) -> Text {
  questions = question_count(chapters.sum(chapter => chapter.sheet.questions.size))
  if not skip_hidden { return questions }

  left_out = chapters.sum(chapter => chapter.left_out.size)
  "{questions} It leaves out {left_out.with_noun("hidden photo", "hidden photos")}."
}
