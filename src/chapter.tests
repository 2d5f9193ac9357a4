import ./answer { Answer }
import ./page { Object }
import ./test_pages { at, between, group, page_of, photo, pier, text }

// Returns the names of the photos that --skip-hidden leaves out.
fn left_out_of(objects: [Object], answers: Answers = Map()) -> List<Text> {
  chapter = Chapter(NamedPage("page", page_of(objects)), answers, skip_hidden: true)
  chapter.left_out.map(index => chapter.page.photo(index).name).sorted()
}

const old_pier = photo("old pier", pier.frame, layer: -1)
const pushed_off = photo("spare", at(300, 10, 60, 40))

test "covered photos and those off the page are left out, but only on request" {
  objects = [old_pier, pier, pushed_off, text("Whitby", between)]
  expect left_out_of(objects) == ["old pier", "spare"]
  expect Chapter(NamedPage("page", page_of(objects))).left_out.is_empty()
}

test "a photo stays if a sliver of it shows" {
  frame = each(at(11, 10, 60, 40), at(299, 199, 60, 40))
  expect left_out_of([photo("sliver", frame, layer: -1), pier]) == []
}

test "a hidden photo stays with the caption that's grouped with it, even a blank one" {
  wording = each("Whitby", "")
  expect left_out_of([group(2), old_pier, text(wording, between), pier, pushed_off]) == ["spare"]
}

test "a hidden photo stays if an answer names it" {
  answer = each(Answer.photo(1), Answer.several([2, 1]))
  objects = [text("Whitby", between), old_pier, pier, pushed_off]
  expect left_out_of(objects, Map.of_pairs([(0, answer)])) == ["spare"]
}

test "hidden photos stay while a question offers them, and its answer frees the rest" {
  objects = [group(3), text("Whitby", between), old_pier, pushed_off, pier]
  expect left_out_of(objects) == []
  expect left_out_of(objects, Map.of_pairs([(1, Answer.photo(3))])) == ["old pier"]

  answer = each(Answer.photo(4), Answer.title, Answer.no_photo)
  expect left_out_of(objects, Map.of_pairs([(1, answer)])) == ["old pier", "spare"]
}

test "being grouped doesn't keep a hidden photo that gets no caption" {
  expect left_out_of([group(3), text("Whitby", between), old_pier, pier]) == ["old pier"]
}
