// caption-rescue PAGE... [--out FILE]
//
// Turns scrapbook pages into an album. It exits with 1 if a page can't be used, with 2 for a wrong
// command line, and with 3 if the album can't be written.
import cli
import io
import system
import ./album
import ./cross_check { Disagreement }
import ./loader { Damage }
import ./old_program { OldProgram }
import ./page { Page }
import ./render { Chapter }

type PageFiles = List<cli.File> where it.size > 0

// Makes an album of scrapbook pages, with each caption beside its photo.
data Options {
  pages: PageFiles,  // the saved pages, in the order to show them
  out: cli.File?,    // save the album here, instead of printing it
}

Options is cli.Cli { pages as "PAGE", out as "-o --out FILE" }

// No page gets into the album unless the old loader read exactly the same from the same file.
claim before render.write_album(chapters, _) {
  every chapter in chapters { old_loader_agrees(chapter.page) }
}

spec fn old_loader_agrees(page: Page) -> Bool {
  any io.read(_, _) returned contents {
    any OldProgram.load(given) returned old_page {
      given == contents
        and old_page == page
        and loader.load(contents) returns new_page
        and new_page == page
    }
  }
}

fn complain(message: Str) { Log.line("caption-rescue: {system.unquoted_line(message)}") }

// Leaves out a file that was already named, as by two wildcards, so that its text isn't repeated.
fn distinct_files(files: [cli.File]) -> List<cli.File> {
  var seen = Set<(Int, Int)>(), kept = List<cli.File>()
  for file in files {
    // A file that can't be looked at is kept, and reading it then reports why.
    found = io.stat(file.path()) catch _ { none }
    if found is some(stat) {
      if seen.has((stat.device, stat.inode)) { continue }
      seen.add((stat.device, stat.inode))
    }

    kept.push(file)
  }

  kept
}

// If the page can't be used, this says why and returns none, so that one run names every such page.
fn read_chapter(file: cli.File) -> Chapter? {
  page = cross_check.load(io.read(file.path())) catch e {
    complain(match e {
      io.Error(error) => error.unquoted()
      Damage(damage) => "{file}: {damage.message}"
      Disagreement(disagreement) => "{file}: {disagreement.message}"
    })

    return none
  }

  sheet = album.arrange(page)
  Chapter { file_name: "{file}", page, sheet }
}

// This goes by the contents, since `--out *.scb` names a page that isn't one of the inputs.
fn is_scrapbook_page(path: Path) -> Bool {
  stat = io.stat(path) else return false
  stat.kind is :file and io.open(path).read_exact(0, loader.magic.size) == loader.magic.bytes
}

type WouldOverwritePage {}

fn deliver(chapters: [Chapter], out: Path?) {
  claim before io.save_or_print(target, _) {
    if target is some(path) { last is_scrapbook_page(path) returned false }
  }

  if out is some(path) and is_scrapbook_page(path) { fail WouldOverwritePage {} }
  io.save_or_print(out, add => render.write_album(chapters, add))
}

fn summary(chapters: [Chapter]) -> Text {
  objects = chapters.sum(chapter => chapter.page.objects.size).with_noun("object", "objects")
  pages = chapters.size.with_noun("page", "pages")
  questions =
    chapters.sum(chapter => chapter.sheet.questions.size).with_noun("question", "questions")
  "The old loader agrees about {objects} on {pages}. The album has {questions}."
}

fn main() -> u8 {
  options = cli.read<Options>("caption-rescue") catch e { return cli.report(e) }
  files = distinct_files(options.pages)
  chapters = files.filter_map(file => read_chapter(file))
  if chapters.size < files.size {
    complain("no album was written, since it would be missing text")
    return 1
  }

  deliver(chapters, options.out?.path()) catch e {
    return match e {
      WouldOverwritePage(_) => io.report(2, "caption-rescue: --out names a scrapbook page")
      io.Error(error) => io.report(3, "caption-rescue: the album couldn't be written: {error}")
    }
  }

  Log.line(system.unquoted_line(summary(chapters)))
  0
}
