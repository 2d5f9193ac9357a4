// caption-rescue PAGE... [--form] [--answers FILE] [--skip-hidden] [--out FILE]
//
// Turns scrapbook pages into an album, or into a form for correcting it. It exits with 1 if a page
// or the answers can't be used, with 2 for a wrong command line, and with 3 if the output can't be
// written.
import cli
import io
import ./album { Answers, NamedPage, are_answers_for, leaves_out_as_asked }
import ./answers { BadAnswers }
import ./cross_check { Disagreement }
import ./form { Form }
import ./loader { Damage }
import ./messages { Written, complain, give_up }
import ./old_program { OldProgram }
import ./page { Page }
import ./render

const album_start = "<!doctype html>"

type PageFiles = List<cli.File> where it.size > 0

// Makes an album of scrapbook pages, with each caption beside its photo.
data Options {
  pages: PageFiles,    // the saved pages, in the order to show them
  form: Bool,          // write a form for your answers, instead of the album
  answers: cli.File?,  // follow the answers in this form
  skip_hidden: Bool,   // leave hidden photos out of the album, unless some text belongs to them
  out: cli.File?,      // save the album or the form here, instead of printing it
}

Options is cli.Cli {
  pages as "PAGE", answers as "--answers FILE", out as "-o --out FILE"
}

// The album has a chapter for each file that's named, in order. No page gets into it unless the old
// loader read exactly the same from that file. That every repeated name is found is only tested.
claim before render.write_album(chapters, _) {
  any distinct_files(named) returned files {
    is_command_line(named)
      and chapters.size == files.size
      and every at, file in files { loaders_agree(file, chapters[at].page) }
  }
}

// The same goes for the pages of a form.
claim before Form.of(pages, _) {
  any distinct_files(named) returned files {
    is_command_line(named)
      and pages.size == files.size
      and every at, file in files { loaders_agree(file, pages[at].page) }
  }
}

// The album's answers are all those that were parsed from the file that's named, or else there are
// none.
claim before render.write_album(chapters, _) {
  any cli.read<Options>(_, _, _, _, _) returned options {
    any read_answers(file, _) returned found {
      identical(file, options.answers)
        and found is some(parsed)
        and parsed.size == chapters.size
        and every at, chapter in chapters { identical(chapter.answers, parsed[at]) }
    }
  }
}

// It leaves out the hidden photos that have no text if --skip-hidden is given, and otherwise none.
claim before render.write_album(chapters, _) {
  any cli.read<Options>(_, _, _, _, _) returned options {
    every chapter in chapters { leaves_out_as_asked(chapter, options.skip_hidden) }
  }
}

// It's never written twice.
claim before render.write_album(_, _) { not render.write_album called }

// The output is the only file that's ever changed, and it's never saved over a page.
claim never uses files except [files.read, io.save_or_print]

claim before io.save_or_print(target, _) {
  if target is some(path) { last is_scrapbook_page(path) returned false }
}

// Nor is it saved over the answers that are being read.
claim before io.save_or_print(target, _) {
  any cli.read<Options>(_, _, _, _, _) returned options {
    if target is some(path) and options.answers is some(file) {
      last io.is_same_file(first, second) returned false and first == path and second == file.path()
    }
  }
}

// A form replaces no regular file.
claim before io.save_or_print(target, _) {
  any cli.read<Options>(_, _, _, _, _) returned options {
    if options.form and target is some(path) { last is_regular_file(path) returned false }
  }
}

// Whatever the options are, a regular file is only replaced if it's empty or begins as an album
// does.
claim before io.save_or_print(target, _) {
  if target is some(path) { is_standard_stream(path) or found_nothing_to_lose(path) }
}

spec fn found_nothing_to_lose(path: Path) -> Bool {
  found_no_file(path)
    or (any io.stat(asked) returned found {
      asked == path and found is some(stat) and stat.size == 0
    })
    or any io.File.read_exact(file, at, _) returned start {
      file.name == path.display() and at == 0 and start == some("<!doctype html>".bytes)
    }
}

spec fn is_command_line(files: [cli.File]) -> Bool {
  any cli.read<Options>(_, _, _, _, _) returned options { identical(options.pages[..], files) }
}

spec fn loaders_agree(file: cli.File, page: Page) -> Bool {
  any read_page_file(asked) returned contents {
    identical(asked, file)
      and (any loader.load(given) returned new_page { given == contents and new_page == page })
      and any OldProgram.load(given) returned old_page { given == contents and old_page == page }
  }
}

spec fn has_file_at(files: [cli.File], device: Int, inode: Int) -> Bool {
  any io.stat(asked) returned found {
    found is some(stat)
      and stat.device == device
      and stat.inode == inode
      and any file in files { asked == file.path() }
  }
}

// Whether it's one of these files, by its name or by what the system said of it.
spec fn is_among(files: [cli.File], file: cli.File) -> Bool {
  (any other in files { identical(other, file) }) or any io.stat(asked) returned found {
    asked == file.path() and found is some(stat) and has_file_at(files, stat.device, stat.inode)
  }
}

// Leaves out a file that was already named, as by two wildcards, so that its text isn't repeated.
fn distinct_files(files: [cli.File]) -> List<cli.File> {
  // No page is lost: a name is only dropped if the system says that it's the same file as one
  // that's kept.
  claim every file in files { is_among(result, file) }

  var seen = Set<(Int, Int)>(), kept = List<cli.File>()
  for file in files {
    invariant every device: Int, inode: Int {
      if seen.has((device, inode)) { has_file_at(kept, device, inode) }
    }

    // A file that can't be looked at is kept, and reading it then reports why.
    found = io.stat(file.path()) catch _ { none }
    if found is some(stat) {
      if seen.has((stat.device, stat.inode)) { continue }
      seen.add((stat.device, stat.inode))
    }

    kept.push(file)
  }

  kept
}

fn read_page_file(file: cli.File) -> List<u8> {
  claim if succeeds {
    any io.read(from, _) returned contents { from == file.path() and contents == result }
  }

  io.read(file.path())
}

// If the page can't be used, this says why and returns none, so that one run names every such page.
fn read_page(file: cli.File) -> NamedPage? {
  claim if result is some(named) { loaders_agree(file, named.page) }

  page = cross_check.load(read_page_file(file)) catch e {
    complain(match e {
      io.Error(error) => error.unquoted()
      Damage(damage) => "{file}: {damage.message}"
      Disagreement(disagreement) => "{file}: {disagreement.message}"
    })

    return none
  }

  NamedPage("{file}", page)
}

// Leaves out the pages that can't be used.
fn read_pages(files: [cli.File]) -> List<NamedPage> {
  claim result.size <= files.size
  claim if result.size == files.size {
    every at, file in files { loaders_agree(file, result[at].page) }
  }

  var pages = List<NamedPage>()
  for at, file in files {
    invariant if pages.size == at {
      every done in 0..at { loaders_agree(files[done], pages[done].page) }
    }

    if read_page(file) is some(named) { pages.push(named) }
  }

  pages
}

// If the answers can't be used, this says why and returns none.
fn read_answers(file: cli.File?, pages: [NamedPage]) -> List<Answers>? {
  claim if result is some(found) { are_answers_for(pages, found) }
  claim if result is some(found) and file is some(named) {
    any io.read(from, _) returned contents {
      from == named.path() and any answers.parse(given, _) returned parsed {
        given == contents and identical(parsed, found)
      }
    }
  }

  claim if file is none {
    result is some(found) and found.all(given => given.is_empty())
  }

  named = file else return List.filled(pages.size, Answers())
  answers.parse(io.read(named.path()), pages) catch e {
    match e {
      io.Error(error) => complain(error.unquoted())
      BadAnswers(bad) => for line in bad.lines {
        complain("{named}: line {line.number}: {line.reason}")
      }
    }

    return none
  }
}

spec fn found_no_file(path: Path) -> Bool {
  any io.stat(asked) returned found {
    asked == path and not (found is some(entry) and entry.kind is :file)
  }
}

// This goes by the contents, since `--out *.scb` names a page that isn't one of the inputs.
fn is_scrapbook_page(path: Path) -> Bool {
  // It only says no if there's no regular file there, or it has read a start that isn't a page's.
  claim if succeeds and not result {
    found_no_file(path) or any io.File.read_exact(file, at, size) returned start {
      file.name == path.display() and at == 0 and size == 4 and start != some("SCRP".bytes)
    }
  }

  stat = io.stat(path) else return false
  stat.kind is :file and io.open(path).read_exact(0, loader.magic.size) == loader.magic.bytes
}

fn is_regular_file(path: Path) -> Bool {
  claim if succeeds and not result { found_no_file(path) }

  io.stat(path) is some(stat) and stat.kind is :file
}

// These are written to and never replaced, even if the shell has sent them to a regular file.
fn is_standard_stream(path: Path) -> Bool {
  path.display() is "/dev/stdout" | "/dev/fd/1" | "/proc/self/fd/1" | "/dev/stderr" | "/dev/fd/2"
    | "/proc/self/fd/2"
}

fn is_replaceable(path: Path) -> Bool {
  claim if succeeds and result { found_nothing_to_lose(path) }

  stat = io.stat(path) else return true
  stat.kind is not :file
    or stat.size == 0
    or io.open(path).read_exact(0, album_start.size) == album_start.bytes
}

// The reasons why nothing may be saved at --out.
table Clash     | message: Str {
  page          | "--out names a scrapbook page"
  answers       | "--out names the answers that are being read"
  existing_file | "--out names an existing file, which a form never replaces"
  not_an_album  | "--out names a file that isn't an album, which an album never replaces"
}

// Fails if saving the output would lose anything but an earlier album.
fn protect_files(options: Options) {
  out = options.out else return
  if options.answers is some(file) and io.is_same_file(out.path(), file.path()) {
    fail Clash.answers
  }

  if options.form and is_regular_file(out.path()) { fail Clash.existing_file }
  if is_scrapbook_page(out.path()) { fail Clash.page }
  if not is_standard_stream(out.path()) and not is_replaceable(out.path()) {
    fail Clash.not_an_album
  }
}

fn deliver(options: Options, fill: fn(fn([u8]) fails io.Error) fails io.Error) {
  protect_files(options)
  io.save_or_print(options.out?.path(), fill)
}

fn write_output(options: Options, take pages: List<NamedPage>, given: [Answers]) -> Written {
  proved require are_answers_for(pages, given)

  if options.form {
    form = Form.of(pages, given)
    deliver(options, add => add(form.text))
    return :form(form)
  }

  chapters = album.chapters_of(pages, given, options.skip_hidden)
  deliver(options, add => render.write_album(chapters, add))
  :album(chapters, options.skip_hidden)
}

fn main() -> u8 {
  options = cli.read<Options>(messages.command_name, reject_repeats: true) catch e {
    return cli.report(e)
  }

  // A wrong --out is refused before the slow work. deliver checks again, and reports a failure to
  // look.
  protect_files(options) catch e {
    if e is Clash(clash) { return give_up(2, clash.message) }
  }

  output = if options.form { "form" } else { "album" }
  files = distinct_files(options.pages)
  pages = read_pages(files)
  if pages.size < files.size {
    return give_up(1, "no {output} was written, since it would be missing text")
  }

  given = read_answers(options.answers, pages)
    else return give_up(1, "no {output} was written, since the answers can't be followed")

  agreed = messages.agreement(pages)
  written = write_output(options, pages, given) catch e {
    return match e {
      Clash(clash) => give_up(2, clash.message)
      io.Error(error) => give_up(3, "the {output} couldn't be written: {error}")
    }
  }

  if written is :album(chapters, _) { messages.warn_of_unshown_photos(chapters) }
  messages.print_summary(agreed, written)
  0
}
