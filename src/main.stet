// caption-rescue PAGE... [--form] [--answers FILE] [--skip-hidden] [--out FILE]
//
// Turns scrapbook pages into an album, or into a form for correcting it. It exits with 1 if a page
// or the answers can't be used, with 2 for a wrong command line, and with 3 if the output can't be
// written.
import cli
import io
import ./album { Answers, NamedPage, are_answers_for, leaves_out_as_asked }
import ./answers { BadAnswers }
import ./cross_check { Disagreement }
import ./form { Form }
import ./loader { Damage }
import ./messages { Written, complain, give_up }
import ./old_program { OldProgram }
import ./page { Page }
import ./render

part output

type PageFiles = List<cli.File> where it.size > 0

// Makes an album of scrapbook pages, with each caption beside its photo.
data Options {
  pages: PageFiles,    // the saved pages, in the order to show them
  form: Bool,          // write a form for your answers, instead of the album
  answers: cli.File?,  // follow the answers in this form
  skip_hidden: Bool,   // leave hidden photos out of the album, unless some text belongs to them
  out: cli.File?,      // save the album or the form here, instead of printing it
}

Options is cli.Cli {
  pages as "PAGE", answers as "--answers FILE", out as "-o --out FILE"
}

// The album has a chapter for each file that's named, in order. No page gets into it unless the old
// loader read exactly the same from that file. That every repeated name is found is only tested.
claim before render.write_album(chapters, _) {
  any distinct_files(named) returned files {
    is_command_line(named)
      and chapters.size == files.size
      and every at, file in files { loaders_agree(file, chapters[at].page) }
  }
}

// The same goes for the pages of a form.
claim before Form.of(pages, _) {
  any distinct_files(named) returned files {
    is_command_line(named)
      and pages.size == files.size
      and every at, file in files { loaders_agree(file, pages[at].page) }
  }
}

// The album's answers are all those that were parsed from the file that's named, or else there are
// none.
claim before render.write_album(chapters, _) {
  any cli.read<Options>(_, _, _, _, _) returned options {
    any read_answers(file, _) returned found {
      identical(file, options.answers)
        and found is some(parsed)
        and parsed.size == chapters.size
        and every at, chapter in chapters { identical(chapter.answers, parsed[at]) }
    }
  }
}

// It leaves out the hidden photos that have no text if --skip-hidden is given, and otherwise none.
claim before render.write_album(chapters, _) {
  any cli.read<Options>(_, _, _, _, _) returned options {
    every chapter in chapters { leaves_out_as_asked(chapter, options.skip_hidden) }
  }
}

// It's never written twice.
claim before render.write_album(_, _) { not render.write_album called }

// The output is the only file that's ever changed.
claim never uses files except [files.read, io.save_or_print]

// It's only saved if its path has just passed check_out_path, with the command line's options.
// That function's claims say what this protects.
claim before io.save_or_print(target, _) {
  any cli.read<Options>(_, _, _, _, _) returned options {
    if target is some(path) {
      last check_out_path(path, checked_with) returned _ and identical(checked_with, options)
    }
  }
}

spec fn is_command_line(files: [cli.File]) -> Bool {
  any cli.read<Options>(_, _, _, _, _) returned options { identical(options.pages[..], files) }
}

spec fn loaders_agree(file: cli.File, page: Page) -> Bool {
  any read_page_file(asked) returned contents {
    identical(asked, file)
      and (any loader.load(given) returned new_page { given == contents and new_page == page })
      and any OldProgram.load(given) returned old_page { given == contents and old_page == page }
  }
}

spec fn has_file_at(files: [cli.File], device: Int, inode: Int) -> Bool {
  any io.stat(asked) returned found {
    found is some(stat)
      and stat.device == device
      and stat.inode == inode
      and any file in files { asked == file.path() }
  }
}

// Whether it's one of these files, by its name or by what the system said of it.
spec fn is_among(files: [cli.File], file: cli.File) -> Bool {
  (any other in files { identical(other, file) }) or any io.stat(asked) returned found {
    asked == file.path() and found is some(stat) and has_file_at(files, stat.device, stat.inode)
  }
}

// Leaves out a file that was already named, as by two wildcards, so that its text isn't repeated.
fn distinct_files(files: [cli.File]) -> List<cli.File> {
  // No page is lost: a name is only dropped if the system says that it's the same file as one
  // that's kept.
  claim every file in files { is_among(result, file) }

  var seen = Set<(Int, Int)>(), kept = List<cli.File>()
  for file in files {
    invariant every device: Int, inode: Int {
      if seen.has((device, inode)) { has_file_at(kept, device, inode) }
    }

    // A file that can't be looked at is kept, and reading it then reports why.
    found = io.stat(file.path()) catch _ { none }
    if found is some(stat) {
      if seen.has((stat.device, stat.inode)) { continue }
      seen.add((stat.device, stat.inode))
    }

    kept.push(file)
  }

  kept
}

fn read_page_file(file: cli.File) -> List<u8> {
  claim if succeeds {
    any io.read(from, _) returned contents { from == file.path() and contents == result }
  }

  io.read(file.path())
}

// If the page can't be used, this says why and returns none, so that one run names every such page.
fn read_page(file: cli.File) -> NamedPage? {
  claim if result is some(named) { loaders_agree(file, named.page) }

  page = cross_check.load(read_page_file(file)) catch e {
    complain(match e {
      io.Error(error) => error.unquoted()
      Damage(damage) => "{file}: {damage.message}"
      Disagreement(disagreement) => "{file}: {disagreement.message}"
    })

    return none
  }

  NamedPage("{file}", page)
}

// Leaves out the pages that can't be used.
fn read_pages(files: [cli.File]) -> List<NamedPage> {
  claim result.size <= files.size
  claim if result.size == files.size {
    every at, file in files { loaders_agree(file, result[at].page) }
  }

  var pages = List<NamedPage>()
  for at, file in files {
    invariant if pages.size == at {
      every done in 0..at { loaders_agree(files[done], pages[done].page) }
    }

    if read_page(file) is some(named) { pages.push(named) }
  }

  pages
}

// If the answers can't be used, this says why and returns none.
fn read_answers(file: cli.File?, pages: [NamedPage]) -> List<Answers>? {
  claim if result is some(found) { are_answers_for(pages, found) }
  claim if result is some(found) and file is some(named) {
    any io.read(from, _) returned contents {
      from == named.path() and any answers.parse(given, _) returned parsed {
        given == contents and identical(parsed, found)
      }
    }
  }

  claim if file is none {
    result is some(found) and found.all(given => given.is_empty())
  }

  named = file else return List.filled(pages.size, Answers())
  answers.parse(io.read(named.path()), pages) catch e {
    match e {
      io.Error(error) => complain(error.unquoted())
      BadAnswers(bad) => for line in bad.lines {
        complain("{named}: line {line.number}: {line.reason}")
      }
    }

    return none
  }
}

fn write_output(options: Options, take pages: List<NamedPage>, given: [Answers]) -> Written {
  proved require are_answers_for(pages, given)

  if options.form {
    form = Form.of(pages, given)
    deliver(options, add => add(form.text))
    return :form(form)
  }

  chapters = album.chapters_of(pages, given, options.skip_hidden)
  deliver(options, add => render.write_album(chapters, add))
  :album(chapters, options.skip_hidden)
}

fn main() -> u8 {
  options = cli.read<Options>(messages.command_name, reject_repeats: true) catch e {
    return cli.report(e)
  }

  // A wrong --out is refused before the slow work. deliver checks again, and reports a failure to
  // look.
  if options.out is some(out) {
    check_out_path(out.path(), options) catch e {
      if e is Clash(clash) { return give_up(2, clash.message) }
    }
  }

  output = if options.form { "form" } else { "album" }
  files = distinct_files(options.pages)
  pages = read_pages(files)
  if pages.size < files.size {
    return give_up(1, "no {output} was written, since it would be missing text")
  }

  given = read_answers(options.answers, pages)
    else return give_up(1, "no {output} was written, since the answers can't be followed")

  agreed = messages.agreement(pages)
  written = write_output(options, pages, given) catch e {
    return match e {
      Clash(clash) => give_up(2, clash.message)
      io.Error(error) => give_up(3, "the {output} couldn't be written: {error}")
    }
  }

  if written is :album(chapters, _) { messages.warn_of_unshown_photos(chapters) }
  messages.print_summary(agreed, written)
  0
}
