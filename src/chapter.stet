// A page as the album has it, and which of its photos --skip-hidden leaves out.
import ./answer { Answers, are_answers_for, can_follow_all }
import ./grouping { is_grouped_with_only }
import ./numbering { Numbering }
import ./page { NamedPage, Page, groups_nest, is_photo, no_text_has_a_zero }
import ./sheet { Caption, Sheet, appearances, arrange, is_on_page }
import ./visibility { is_hidden }

// A page with its sheet. Only these can be written to an album, so arrange's rules hold for all of
// it.
pub type Chapter {
  pub readonly file_name: Text,
  pub readonly page: Page,
  pub readonly answers: Answers,
  pub readonly sheet: Sheet,
  pub readonly numbering: Numbering,
  pub readonly left_out: Set<Int>,  // the photos that are only named in the page's note
}
  claim groups_nest(@page.objects) and no_text_has_a_zero(@page.objects)
  claim can_follow_all(@page.objects, @answers)
  claim arrange(@page, @answers) returns _ and @sheet == arrange(@page, @answers)
  claim @numbering.photos == @sheet.entries.map(entry => entry.photo)
  claim every photo in @left_out { is_spare(@sheet, photo) }

pub fn Chapter.new(
  take named: NamedPage,
  take answers: Answers = Map(),
  skip_hidden: Bool = false,
) -> Chapter {
  proved require can_follow_all(named.page.objects, answers)
  claim result.page == named.page and identical(result.answers, answers)
  claim leaves_out_as_asked(result, skip_hidden)

  (file_name, page) = named.into_parts()
  sheet = arrange(page, answers)
  left_out = if skip_hidden { spare_photos(sheet) } else { Set<Int>() }
  numbering = Numbering.of(page.objects)
  Chapter { file_name, page, answers, sheet, numbering, left_out }
}

pub fn chapters_of(
  take pages: List<NamedPage>,
  answers: [Answers],
  skip_hidden: Bool,
) -> List<Chapter> {
  proved require are_answers_for(pages, answers)
  claim result.size == pages.size and every at, named in pages {
    result[at].page == named.page and identical(result[at].answers, answers[at])
  }

  claim every chapter in result { leaves_out_as_asked(chapter, skip_hidden) }

  var chapters = List<Chapter>()
  for at, named in take pages { chapters.push(Chapter(named, answers[at], skip_hidden)) }
  chapters
}

pub spec fn leaves_out_as_asked(chapter: Chapter, skip_hidden: Bool) -> Bool {
  every photo: Int {
    chapter.left_out.has(photo) == (skip_hidden and is_spare(chapter.sheet, photo))
  }
}

// Whether it's a hidden photo that the album can do without, since no text belongs to it.
spec fn is_spare(sheet: Sheet, photo: Int) -> Bool {
  (any entry in sheet.entries {
    entry.photo == photo and entry.is_hidden and entry.captions.is_empty()
  })
    and (every item in sheet.shared_captions { not item.photos.has(photo) })
    and (every question in sheet.questions { not question.photos.has(photo) })
}

fn spare_photos(sheet: Sheet) -> Set<Int> {
  claim every photo: Int { result.has(photo) == is_spare(sheet, photo) }

  var linked = Set<Int>(), spare = Set<Int>()
  for item in sheet.shared_captions { linked.extend(item.photos) }
  for at, question in sheet.questions {
    invariant every photo: Int {
      linked.has(photo)
        == (sheet.shared_captions.any(item => item.photos.has(photo))
          or sheet.questions[..at].any(done => done.photos.has(photo)))
    }

    linked.extend(question.photos)
  }

  for entry in sheet.entries {
    if entry.is_hidden and entry.captions.is_empty() and not linked.has(entry.photo) {
      spare.add(entry.photo)
    }
  }

  spare
}

// Leaving photos out does no harm: nothing that shows is lost, and no text loses a photo that it's
// grouped with alone, or that its answer names.
pub proof fn nothing_wanted_is_left_out(chapter: Chapter, photo: Int, caption: Caption) {
  require chapter.left_out.has(photo)

  spec objects = chapter.page.objects
  claim is_photo(objects, photo) and is_hidden(chapter.page, photo)
  claim if is_on_page(objects, caption) { not is_grouped_with_only(objects, caption.index, photo) }
  claim if is_on_page(objects, caption) and chapter.answers.get(caption.index) is some(answer) {
    not answer.names(photo)
  }

  // The caption is somewhere on the sheet, where its answer says, and no such place has this photo.
  spec sheet = chapter.sheet
  prove every entry in sheet.entries {
    if entry.photo == photo { entry.captions.is_empty() }
  }

  prove if is_on_page(objects, caption) { appearances(sheet, caption) == 1 }
  prove if is_on_page(objects, caption) {
    sheet.titles.has(caption)
      or sheet.entries.any(entry => entry.captions.has(caption))
      or sheet.shared_captions.any(item => item.caption == caption)
      or sheet.questions.any(question => question.caption == caption)
      or sheet.other_text.has(caption)
  }
}
