// caption-rescue PAGE... [--form] [--answers FILE] [--skip-hidden] [--out FILE]
//
// Turns scrapbook pages into an album, or into a form for correcting it. It exits with 1 if a page
// or the answers can't be used, with 2 for a wrong command line, and with 3 if the output can't be
// written.
import cli
import io
import ./answer { Answers, are_answers_for }
import ./answers_file { BadAnswers }
import ./chapter { chapters_of, leaves_out_as_asked }
import ./cross_check { Disagreement }
import ./form { Form }
import ./loader { Damage }
import ./messages { Written, complain, give_up }
import ./old_program { OldProgram }
import ./page { NamedPage, Page }
import ./render

part input, output

type PageFiles = List<cli.File> where it.size > 0

// Makes an album of scrapbook pages, with each caption beside its photo.
data Options {
  pages: PageFiles,    // the saved pages, in the order to show them
  form: Bool,          // write a form for your answers, instead of the album
  answers: cli.File?,  // follow the answers in this form
  skip_hidden: Bool,   // leave hidden photos out of the album, unless some text belongs to them
  out: cli.File?,      // save the album or the form here, instead of printing it
}

Options is cli.Cli {
  pages as "PAGE", answers as "--answers FILE", out as "-o --out FILE"
}

// The album has a chapter for each file that's named, in order. No page gets into it unless the old
// loader read exactly the same from that file. That every repeated name is found is only tested.
claim before render.write_album(chapters, _) {
  any distinct_files(named) returned files {
    is_command_line(named)
      and chapters.size == files.size
      and every at, file in files { loaders_agree(file, chapters[at].page) }
  }
}

// The same goes for the pages of a form.
claim before Form.of(pages, _) {
  any distinct_files(named) returned files {
    is_command_line(named)
      and pages.size == files.size
      and every at, file in files { loaders_agree(file, pages[at].page) }
  }
}

// The album's answers are all those that were parsed from the file that's named, or else there are
// none.
claim before render.write_album(chapters, _) {
  any cli.read<Options>(_, _, _, _, _) returned options {
    any read_answers(file, _) returned found {
      identical(file, options.answers)
        and found is some(parsed)
        and parsed.size == chapters.size
        and every at, chapter in chapters { identical(chapter.answers, parsed[at]) }
    }
  }
}

// It leaves out the hidden photos that have no text if --skip-hidden is given, and otherwise none.
claim before render.write_album(chapters, _) {
  any cli.read<Options>(_, _, _, _, _) returned options {
    every chapter in chapters { leaves_out_as_asked(chapter, options.skip_hidden) }
  }
}

// It's never written twice.
claim before render.write_album(_, _) { not render.write_album called }

// The output is the only file that's ever changed.
claim never uses files except [files.read, io.save_or_print]

// It's only saved if its path has just passed check_out_path, with the command line's options.
// That function's claims say what this protects.
claim before io.save_or_print(target, _) {
  any cli.read<Options>(_, _, _, _, _) returned options {
    if target is some(path) {
      last check_out_path(path, checked_with) returned _ and identical(checked_with, options)
    }
  }
}

spec fn is_command_line(files: [cli.File]) -> Bool {
  any cli.read<Options>(_, _, _, _, _) returned options { identical(options.pages[..], files) }
}

fn write_output(options: Options, take pages: List<NamedPage>, given: [Answers]) -> Written {
  proved require are_answers_for(pages, given)

  if options.form {
    form = Form.of(pages, given)
    deliver(options, add => add(form.text))
    return :form(form)
  }

  chapters = chapters_of(pages, given, options.skip_hidden)
  deliver(options, add => render.write_album(chapters, add))
  :album(chapters, options.skip_hidden)
}

fn main() -> u8 {
  options = cli.read<Options>(messages.command_name, reject_repeats: true) catch e {
    return cli.report(e)
  }

  // A wrong --out is refused before the slow work. deliver checks again, and reports a failure to
  // look.
  if options.out is some(out) {
    check_out_path(out.path(), options) catch e {
      if e is Clash(clash) { return give_up(2, clash.message) }
    }
  }

  output = if options.form { "form" } else { "album" }
  files = distinct_files(options.pages)
  pages = read_pages(files)
  if pages.size < files.size {
    return give_up(1, "no {output} was written, since it would be missing text")
  }

  given = read_answers(options.answers, pages)
    else return give_up(1, "no {output} was written, since the answers can't be followed")

  agreed = messages.agreement(pages)
  written = write_output(options, pages, given) catch e {
    return match e {
      Clash(clash) => give_up(2, clash.message)
      io.Error(error) => give_up(3, "the {output} couldn't be written: {error}")
    }
  }

  if written is :album(chapters, _) { messages.warn_of_unshown_photos(chapters) }
  messages.print_summary(agreed, written)
  0
}
