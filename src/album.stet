// Sorts a page's photos and text into a sheet of the album. Objects are named by their index on the
// page, and each list runs from the top of the page to the bottom.
import ./grouping { is_grouped_with_only }
import ./page { Object, Page, groups_nest, photos_between }
import ./pairing { Home, home_of }
import ./visibility { VisiblePhoto, is_hidden, visible_photos }

pub data Caption { index: Int, wording: Text }
pub data Entry { photo: Int, is_hidden: Bool, captions: List<Caption> }
pub data Question { caption: Caption, photos: List<Int> }
pub data Sheet { entries: List<Entry>, questions: List<Question>, other_text: List<Caption> }

spec fn is_on_page(objects: [Object], caption: Caption) -> Bool {
  0 <= caption.index < objects.size
    and objects[caption.index].content is :text(wording)
    and wording == caption.wording
}

spec fn appearances(sheet: Sheet, caption: Caption) -> Int {
  sheet.entries.sum(entry => entry.captions.count(other => other == caption))
    + sheet.questions.count(question => question.caption == caption)
    + sheet.other_text.count(other => other == caption)
}

pub fn arrange(page: Page) -> Sheet {
  proved require groups_nest(page.objects)

  // Every piece of text appears exactly once, with its wording unchanged, and none is made up.
  claim every caption: Caption {
    appearances(result, caption) == Int(is_on_page(page.objects, caption))
  }

  // A caption grouped with a single photo stays with that photo.
  claim every caption: Caption, photo: Int {
    if is_on_page(page.objects, caption)
        and is_grouped_with_only(page.objects, caption.index, photo) {
      result.entries.any(entry => entry.photo == photo and entry.captions.has(caption))
    }
  }

  // A completely hidden photo has no caption but those that are grouped with it alone.
  claim every entry in result.entries {
    if is_hidden(page, entry.photo) {
      every caption in entry.captions {
        is_grouped_with_only(page.objects, caption.index, entry.photo)
      }
    }
  }

  visible = visible_photos(page)
  captions = captions_of(page.objects)
  var sheet = Sheet { entries: blank_entries(page.objects, visible), questions: [], other_text: [] }
  for at, next in captions {
    invariant every caption: Caption {
      appearances(sheet, caption) == captions[..at].count(other => other == caption)
    }

    invariant every caption in captions[..at] {
      every photo: Int {
        if is_grouped_with_only(page.objects, caption.index, photo) {
          sheet.entries.any(entry => entry.photo == photo and entry.captions.has(caption))
        }
      }
    }

    invariant every entry in sheet.entries {
      if is_hidden(page, entry.photo) {
        every caption in entry.captions {
          is_grouped_with_only(page.objects, caption.index, entry.photo)
        }
      }
    }

    sheet.place(next, home_of(page, visible, next.index))
  }

  sheet
}

fn Sheet.place(edit self, caption: Caption, take home: Home) {
  claim every other: Caption {
    appearances(self, other) == appearances(old self, other) + Int(other == caption)
  }

  // No photo loses a caption.
  claim @entries.size == (old @entries).size
  claim every at, entry in old @entries {
    @entries[at].photo == entry.photo
      and every kept in entry.captions { @entries[at].captions.has(kept) }
  }

  match home {
    :grouped_with(photo) | :near(photo) => {
      at = @entries.find_where(entry => entry.photo == photo) else panic("each photo has an entry")
      @entries[at].captions.push(caption)
    }
    :one_of(photos) => @questions.push(Question { caption, photos })
    :no_photo => @other_text.push(caption)
  }
}

fn captions_of(objects: [Object]) -> List<Caption> {
  claim every caption: Caption {
    result.count(other => other == caption) == Int(is_on_page(objects, caption))
  }

  claim every caption in result { is_on_page(objects, caption) }

  var captions = List<Caption>()
  for index, object in objects {
    if object.content is :text(wording) { captions.push(Caption { index, wording }) }
  }

  captions.sorted_by(caption => reading_order(objects[caption.index]))
}

fn blank_entries(objects: [Object], visible: [VisiblePhoto]) -> List<Entry> {
  seen = Set.of(visible.map(photo => photo.index))
  photos_between(objects, 0, objects.size)
    .sorted_by(photo => reading_order(objects[photo]))
    .map(photo => Entry { photo, is_hidden: not seen.has(photo), captions: [] })
}

fn reading_order(object: Object) -> (Int, Int) { (object.frame.y, object.frame.x) }
