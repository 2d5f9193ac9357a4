// Loads a page with the new loader, and accepts it only if the old loader reads the same.
import ./loader
import ./old_program { OldProgram }
import ./page { Object, Page, groups_nest }

pub data Disagreement { message: Text }

pub fn load(file: [u8]) -> Page {
  claim if succeeds { result == loader.load(file) and groups_nest(result.objects) }
  claim if succeeds {
    any OldProgram.load(given) returned old_page { given == file and old_page == result }
  }

  new_page = loader.load(file)
  old_page = OldProgram.load(file) catch e {
    fail Disagreement { message: "only the old loader refuses it: {e.message}" }
  }

  if new_page != old_page {
    fail Disagreement { message: "the loaders disagree about {difference(new_page, old_page)}" }
  }

  new_page
}

fn difference(new_page: Page, old_page: Page) -> Text {
  if new_page.objects.size != old_page.objects.size { return "how many objects there are" }

  for index, new_object in new_page.objects {
    old_object = old_page.objects[index]
    if new_object.content != old_object.content { return "what object {index + 1} is" }
    if new_object != old_object {
      return "where object {index + 1} is: new {position(new_object)}, old {position(old_object)}"
    }
  }

  "the page's size"
}

fn position(object: Object) -> Text {
  frame = object.frame
  "{frame.width}x{frame.height} at ({frame.x}, {frame.y}) in layer {object.layer}"
}
