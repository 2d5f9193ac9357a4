// Sorts a page's photos and text into a sheet of the album. Objects are named by their index on the
// page, and each list runs from the top of the page to the bottom.
import ./answer { Answer, Answers, can_follow_all }
import ./grouping { groups_allow, is_grouped, is_grouped_with_only, share_a_group }
import ./mats { Mats, is_mat_for }
import ./numbering { photos_in_order, reading_order }
import ./page { Object, Page, groups_nest, is_photo }
import ./pairing { Home, could_describe, home_of, is_stray }
import ./visibility { VisiblePhoto, is_hidden, visible_photos }

pub data Caption { index: Int, wording: Text }
pub data Entry { photo: Int, is_hidden: Bool, captions: List<Caption> }
pub data Question { caption: Caption, photos: List<Int> }
pub data SharedCaption { caption: Caption, photos: List<Int> }

pub data Sheet {
  titles: List<Caption> = [],
  entries: List<Entry>,
  shared_captions: List<SharedCaption> = [],
  questions: List<Question>,
  other_text: List<Caption>,
}

pub spec fn is_on_page(objects: [Object], caption: Caption) -> Bool {
  0 <= caption.index < objects.size
    and objects[caption.index].content is :text(wording)
    and wording == caption.wording
}

pub spec fn appearances(sheet: Sheet, caption: Caption) -> Int {
  sheet.titles.count(other => other == caption)
    + sheet.entries.sum(entry => entry.captions.count(other => other == caption))
    + sheet.shared_captions.count(item => item.caption == caption)
    + sheet.questions.count(question => question.caption == caption)
    + sheet.other_text.count(other => other == caption)
}

// Every piece of text appears exactly once, with its wording unchanged, and none is made up. Here
// and below, `unplaced` has the text that's still to be put on the sheet.
spec fn has_each_text_once(objects: [Object], sheet: Sheet, unplaced: [Caption]) -> Bool {
  every caption: Caption {
    appearances(sheet, caption) + unplaced.count(other => other == caption)
      == Int(is_on_page(objects, caption))
  }
}

// A caption grouped with a single photo stays with that photo, whatever the answers are.
spec fn keeps_pairs_together(objects: [Object], sheet: Sheet, unplaced: [Caption]) -> Bool {
  every caption: Caption, photo: Int {
    if is_on_page(objects, caption) and is_grouped_with_only(objects, caption.index, photo) {
      unplaced.has(caption)
        or sheet.entries.any(entry => entry.photo == photo and entry.captions.has(caption))
    }
  }
}

// Stray text is listed by itself, unless it's answered or grouped with a photo.
spec fn sets_strays_apart(page: Page, answers: Answers, sheet: Sheet, unplaced: [Caption]) -> Bool {
  every caption: Caption {
    if is_on_page(page.objects, caption) and is_stray(page, caption.index) {
      unplaced.has(caption)
        or answers.has(caption.index)
        or is_grouped(page.objects, caption.index)
        or sheet.other_text.has(caption)
    }
  }
}

// A completely hidden photo has no unanswered caption but those that are grouped with it alone.
spec fn lets_no_hidden_photo_win(page: Page, answers: Answers, sheet: Sheet) -> Bool {
  every entry in sheet.entries {
    if is_hidden(page, entry.photo) {
      every caption in entry.captions {
        answers.has(caption.index) or is_grouped_with_only(page.objects, caption.index, entry.photo)
      }
    }
  }
}

// Nor is it offered in a question, unless it's in the caption's group.
spec fn offers_no_hidden_photo(page: Page, sheet: Sheet) -> Bool {
  every question in sheet.questions {
    every photo in question.photos {
      not is_hidden(page, photo) or share_a_group(page.objects, question.caption.index, photo)
    }
  }
}

// Each text that has an answer is where that says. No other is a title, or shared by several
// photos.
spec fn follows_answers(answers: Answers, sheet: Sheet) -> Bool {
  (every entry in sheet.entries {
    every caption in entry.captions {
      if answers.get(caption.index) is some(answer) { answer == :photo(entry.photo) }
    }
  })
    and (every caption in sheet.titles { answers.get(caption.index) is some(:title) })
    and (every item in sheet.shared_captions {
      answers.get(item.caption.index) is some(:several(photos)) and photos == item.photos
    })
    and (every question in sheet.questions { not answers.has(question.caption.index) })
    and (every caption in sheet.other_text {
      if answers.get(caption.index) is some(answer) { answer is :no_photo }
    })
}

// Without an answer, a caption is with a photo only if it could describe no other. A question
// offers all the photos that its caption could describe, once each, and text is by itself only if
// there are none. What a caption could describe depends on the page alone, so no answer moves other
// text.
spec fn guesses_nothing(
  page: Page,
  visible: [VisiblePhoto],
  answers: Answers,
  sheet: Sheet,
) -> Bool {
  (every entry in sheet.entries {
    every caption in entry.captions {
      answers.has(caption.index) or every photo: Int {
        could_describe(page, visible, caption.index, photo) == (photo == entry.photo)
      }
    }
  })
    and (every question in sheet.questions {
      question.photos.size >= 2 and every photo: Int {
        could_describe(page, visible, question.caption.index, photo) == question.photos.has(photo)
          and question.photos.count_of(photo) <= 1
      }
    })
    and (every caption in sheet.other_text {
      answers.has(caption.index)
        or every photo: Int { not could_describe(page, visible, caption.index, photo) }
    })
}

// However the photos are measured, an unanswered caption that's grouped with some is with one of
// those, or in a question that offers no others.
spec fn keeps_groups_together(objects: [Object], answers: Answers, sheet: Sheet) -> Bool {
  (every entry in sheet.entries {
    every caption in entry.captions {
      answers.has(caption.index) or groups_allow(objects, caption.index, entry.photo)
    }
  })
    and (every question in sheet.questions {
      every photo in question.photos { groups_allow(objects, question.caption.index, photo) }
    })
    and (every caption in sheet.other_text {
      answers.has(caption.index) or not is_grouped(objects, caption.index)
    })
}

// A mat never keeps an unanswered caption, or is offered for one, when a picture that it frames may
// have it.
spec fn passes_over_mats(page: Page, answers: Answers, sheet: Sheet) -> Bool {
  (every entry in sheet.entries {
    every caption in entry.captions {
      answers.has(caption.index) or not is_mat_for(page, caption.index, entry.photo)
    }
  })
    and (every question in sheet.questions {
      every photo in question.photos { not is_mat_for(page, question.caption.index, photo) }
    })
}

// Every photo has one entry, which says rightly whether it's hidden, and nothing else has one.
spec fn lists_each_photo(page: Page, entries: [Entry]) -> Bool {
  (every photo: Int {
    entries.count(entry => entry.photo == photo) == Int(is_photo(page.objects, photo))
  }) and every entry in entries { entry.is_hidden == is_hidden(page, entry.photo) }
}

pub fn arrange(page: Page, answers: Answers = Map()) -> Sheet {
  proved require groups_nest(page.objects), can_follow_all(page.objects, answers)

  claim has_each_text_once(page.objects, result, unplaced: [])
  claim keeps_pairs_together(page.objects, result, unplaced: [])
  claim sets_strays_apart(page, answers, result, unplaced: [])
  claim lets_no_hidden_photo_win(page, answers, result)
  claim offers_no_hidden_photo(page, result)
  claim follows_answers(answers, result)
  claim guesses_nothing(page, visible_photos(page), answers, result)
  claim keeps_groups_together(page.objects, answers, result)
  claim passes_over_mats(page, answers, result)
  claim lists_each_photo(page, result.entries)

  // The photos are numbered as they are in the form.
  claim result.entries.map(entry => entry.photo) == photos_in_order(page.objects)

  visible = visible_photos(page)
  mats = Mats.of(page, visible)
  captions = captions_of(page.objects)
  var sheet = Sheet { entries: blank_entries(page.objects, visible), questions: [], other_text: [] }
  for at, next in captions {
    invariant has_each_text_once(page.objects, sheet, unplaced: captions[at..])
    invariant keeps_pairs_together(page.objects, sheet, unplaced: captions[at..])
    invariant sets_strays_apart(page, answers, sheet, unplaced: captions[at..])
    invariant lets_no_hidden_photo_win(page, answers, sheet)
    invariant offers_no_hidden_photo(page, sheet)
    invariant follows_answers(answers, sheet)
    invariant guesses_nothing(page, visible, answers, sheet)
    invariant keeps_groups_together(page.objects, answers, sheet)
    invariant passes_over_mats(page, answers, sheet)
    invariant lists_each_photo(page, sheet.entries)
    invariant sheet.entries.map(entry => entry.photo) == photos_in_order(page.objects)

    place = match answers.get(next.index) {
      some(answer) => Place.of_answer(answer)
      none => Place.of_home(home_of(page, visible, mats, next.index))
    }

    sheet.add(next, place)

    // Both ways leave a caption with the single photo that it's grouped with.
    prove every photo: Int {
      if is_grouped_with_only(page.objects, next.index, photo) {
        sheet.entries.any(entry => entry.photo == photo and entry.captions.has(next))
      }
    }
  }

  sheet
}

spec fn loses_no_caption(earlier: [Entry], later: [Entry]) -> Bool {
  later.size == earlier.size and every at, entry in earlier {
    later[at].photo == entry.photo and every kept in entry.captions { later[at].captions.has(kept) }
  }
}

// Where on a sheet a text can go.
type Place =
  | title
  | under(photo: Int)
  | shared_by(photos: List<Int>)
  | question(photos: List<Int>)
  | by_itself

fn Place.of_answer(answer: Answer) -> Place {
  match answer {
    :photo(photo) => :under(photo)
    :several(photos) => :shared_by(photos)
    :title => :title
    :no_photo => :by_itself
  }
}

fn Place.of_home(take home: Home) -> Place {
  match home {
    :grouped_with(photo) | :near(photo) => :under(photo)
    :one_of(photos) => :question(photos)
    :no_photo => :by_itself
  }
}

fn Sheet.add(edit self, caption: Caption, take place: Place) {
  claim every other: Caption {
    appearances(self, other) == appearances(old self, other) + Int(other == caption)
  }

  claim loses_no_caption(old @entries, @entries)

  match place {
    :title => @titles.push(caption)
    :under(photo) => @add_to_photo(caption, photo)
    :shared_by(photos) => @shared_captions.push(SharedCaption { caption, photos })
    :question(photos) => @questions.push(Question { caption, photos })
    :by_itself => @other_text.push(caption)
  }
}

fn Sheet.add_to_photo(edit self, caption: Caption, photo: Int) {
  at = @entries.find_where(entry => entry.photo == photo) else panic("each photo has an entry")
  @entries[at].captions.push(caption)
}

pub fn captions_of(objects: [Object]) -> List<Caption> {
  claim every caption: Caption {
    result.count(other => other == caption) == Int(is_on_page(objects, caption))
  }

  claim every caption in result { is_on_page(objects, caption) }

  var captions = List<Caption>()
  for index, object in objects {
    if object.content is :text(wording) { captions.push(Caption { index, wording }) }
  }

  captions.sorted_by(caption => reading_order(objects[caption.index]))
}

fn blank_entries(objects: [Object], visible: [VisiblePhoto]) -> List<Entry> {
  claim every photo: Int {
    result.count(entry => entry.photo == photo) == Int(is_photo(objects, photo))
  }

  seen = Set.of(visible.map(photo => photo.index))
  photos_in_order(objects)
    .map(photo => Entry { photo, is_hidden: not seen.has(photo), captions: [] })
}
