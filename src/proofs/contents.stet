// Counts a wording in a chapter's marks and on its page, by way of a list of the sheet's captions.
part of contents

spec fn listed(sheet: Sheet) -> [Caption] {
  sheet.titles
    + sheet.entries.flat_map(entry => entry.captions)
    + sheet.shared_captions.map(item => item.caption)
    + sheet.questions.map(question => question.caption)
    + sheet.other_text
}

spec fn saying(captions: [Caption], words: [u8]) -> Int {
  captions.count(caption => says(caption.wording, words))
}

spec fn times_in(found: [Mark], words: [u8]) -> Int { found.count(mark => shows(mark, words)) }

proof fn wordings_count(captions: [Caption], words: [u8]) {
  claim times_in(wording_marks(captions), words) == saying(captions, words)
}

proof fn titles_count(captions: [Caption], words: [u8]) {
  claim times_in(title_marks(captions), words) == saying(captions, words)
}

proof fn entries_count(chapter: Chapter, count: Int, words: [u8]) {
  require 0 <= count <= chapter.sheet.entries.size

  spec entries = chapter.sheet.entries
  claim times_in(range_list(0, count).flat_map(at => entry_marks(chapter, at)), words)
    == saying(entries[..count].flat_map(entry => entry.captions), words)

  if count > 0 {
    entries_count(chapter, count - 1, words)
    wordings_count(entries[count - 1].captions, words)

    // A photo that's left out has no captions to lose.
    spec entry = entries[count - 1]
    prove is_photo(chapter.page.objects, entry.photo)
    prove if chapter.left_out.has(entry.photo) { entry.captions.is_empty() }
    prove times_in(entry_marks(chapter, count - 1), words) == saying(entry.captions, words)
  }
}

proof fn shared_count(items: [SharedCaption], words: [u8]) {
  claim times_in(items.flat_map(item => shared_marks(item)), words)
    == saying(items.map(item => item.caption), words)
}

proof fn questions_count(questions: [Question], words: [u8]) {
  claim times_in(questions.flat_map(question => question_marks(question)), words)
    == saying(questions.map(question => question.caption), words)
}

proof fn marks_count(chapter: Chapter, words: [u8]) {
  spec sheet = chapter.sheet
  claim times_in(chapter_marks(chapter), words) == saying(listed(sheet), words)

  titles_count(sheet.titles, words)
  entries_count(chapter, sheet.entries.size, words)
  shared_count(sheet.shared_captions, words)
  questions_count(sheet.questions, words)
  wordings_count(sheet.other_text, words)
}

proof fn count_in_entries(entries: [Entry], caption: Caption) {
  claim entries.flat_map(entry => entry.captions).count(other => other == caption)
    == entries.sum(entry => entry.captions.count(other => other == caption))

  if entries.last() is some(last) {
    earlier = entries[..entries.size - 1]
    count_in_entries(earlier, caption)
  }
}

proof fn one_more_index(captions: [Caption], index: Int, words: [u8]) {
  claim captions.count(caption => caption.index < index + 1 and says(caption.wording, words))
    == captions.count(caption => caption.index < index and says(caption.wording, words))
      + captions.count(caption => caption.index == index and says(caption.wording, words))
}

// The page's first objects have the wording as often as the captions with those indexes do.
proof fn first_objects_count(page: Page, captions: [Caption], count: Size, words: [u8]) {
  require count <= page.objects.size
  require every caption in captions { is_on_page(page.objects, caption) }
  require every caption: Caption {
    captions.count(other => other == caption) == Int(is_on_page(page.objects, caption))
  }

  claim captions.count(caption => caption.index < count and says(caption.wording, words))
    == texts_saying(page.objects[..count], words)

  if count > 0 {
    index = count - 1
    first_objects_count(page, captions, index, words)
    one_more_index(captions, index, words)
    if page.objects[index].content is :text(wording) and says(wording, words) {
      // The only caption with this index is the object's own.
      count_same(
        captions,
        other => other == Caption { index, wording },
        other => other.index == index and says(other.wording, words),
      )
      prove is_on_page(page.objects, Caption { index, wording })
    }
  }
}

proof fn listed_count(page: Page, sheet: Sheet, words: [u8]) {
  require every caption: Caption {
    appearances(sheet, caption) == Int(is_on_page(page.objects, caption))
  }

  claim saying(listed(sheet), words) == texts_saying(page.objects, words)

  prove every caption: Caption {
    listed(sheet).count(other => other == caption) == Int(is_on_page(page.objects, caption))
  } by {
    count_in_entries(sheet.entries, caption)
  }

  first_objects_count(page, listed(sheet), page.objects.size, words)
}
