// These tests run the real main on a simulated machine, with the real C code.
import server/scenarios {
  CommandResult, check_all_or_nothing, check_concurrent, main_host, read_file, read_file_bytes,
  run_command, write_file,
}
import ./old_program { OldProgram }
import ./test_pages {
  RefusesAll, Sketch, at, page_of, photo, sketched_page, text, varied_page, wedding_page,
  whitby_page,
}

const old_album = "<!doctype html>\nold album"

fn with_pages(scene: fn()) {
  summer = OldProgram.save(varied_page())
  winter = OldProgram.save(page_of([text("Snow", at(0, 0, 50, 10))]))
  whitby = OldProgram.save(whitby_page())
  scenarios.run(
    main,
    autostart: false,
    files: [("list.txt", "eggs"), ("album.html", old_album)],
    () => {
      write_file("summer.scb", summer)
      write_file("winter.scb", winter)
      write_file("p0.scb", whitby)
      write_file("torn.scb", summer[..40])
      scene()
    },
  )
}

test "the album is printed or saved, with its pages in the order given" with scenarios {
  with_pages(() => {
    stderr = "The old loader agrees about 7 objects on 2 pages. The album has 0 questions.\n"
    expect run_command("winter.scb summer.scb --out album.html") == CommandResult { stderr }
    stdout = read_file("album.html") else panic("no album was saved")
    expect run_command("winter.scb summer.scb") == CommandResult { stdout, stderr }
    expect stdout.cut_text("Page 2") is (first, some(second))
      and first.contains("winter.scb")
      and first.contains("Snow")
      and second.contains("summer.scb")
      and second.contains("Zoë, 1998")
  })
}

test "a page that's named twice appears once" with scenarios {
  with_pages(() => {
    expect run_command("winter.scb ./winter.scb") == run_command("winter.scb")
  })
}

test "a page that's named again later keeps its first place, and a copy is another page"
    with scenarios {
  with_pages(() => {
    write_file("copy.scb", read_file_bytes("winter.scb") else panic("it was just written"))
    once_each = run_command("winter.scb summer.scb copy.scb")
    expect once_each.stdout.count(">Snow<") == 2
    expect run_command("winter.scb summer.scb winter.scb copy.scb") == once_each
  })
}

test "every page that can't be used is named, and no album is written" with scenarios {
  with_pages(() => {
    expect run_command("torn.scb summer.scb gone.scb list.txt -o album.html") == CommandResult {
      exit_code: 1,
      stderr: """
        caption-rescue: torn.scb: the file ends too soon
        caption-rescue: gone.scb: no such file or folder
        caption-rescue: list.txt: it isn't a scrapbook page
        caption-rescue: no album was written, since it would be missing text

        """,
    }

    expect read_file("album.html") == old_album
  })
}

test "a page that the old loader reads differently stops the album" with scenarios {
  out = each("", "-o album.html")
  with_pages(() => {
    OldProgram.load.answer_next(page_of([text("Snow", at(1, 0, 50, 10))]))
    expect run_command("winter.scb summer.scb {out}") == CommandResult {
      exit_code: 1,
      stderr: """
        caption-rescue: winter.scb: the loaders disagree about where object 1 is: new 50x10 at (0, 0) in layer 0, old 50x10 at (1, 0) in layer 0
        caption-rescue: no album was written, since it would be missing text

        """,
    }

    expect read_file("album.html") == old_album
  })
}

test "a page that only the old loader refuses stops the album" with scenarios {
  summer = OldProgram.save(varied_page())
  with OldProgram = RefusesAll {} {
    scenarios.run(main, autostart: false, files: [("summer.scb", summer)], () => {
      expect run_command("summer.scb") == CommandResult {
        exit_code: 1,
        stderr: """
          caption-rescue: summer.scb: only the old loader refuses it: no
          caption-rescue: no album was written, since it would be missing text

          """,
      }
    })
  }
}

test "a page is never overwritten, whether or not it's an input" with scenarios {
  out = each("summer.scb", "winter.scb", "torn.scb")
  input = each("summer.scb", "gone.scb")
  with_pages(() => {
    before = read_file_bytes(out)
    expect run_command("{input} --out {out}")
      == CommandResult { exit_code: 2, stderr: "caption-rescue: --out names a scrapbook page\n" }
    expect read_file_bytes(out) == before
  })
}

const not_an_album =
  "caption-rescue: --out names a file that isn't an album, which an album never replaces\n"

test "an album doesn't replace a filled-in form when --form is forgotten" with scenarios {
  with_pages(() => {
    filled = run_command("p0.scb --form").stdout.replace(`"August" =`, `"August" = 2`)
    write_file("answers.txt", filled)
    expect run_command("p0.scb --out answers.txt")
      == CommandResult { exit_code: 2, stderr: not_an_album }
    expect read_file("answers.txt") == filled
  })
}

test "an album replaces an empty file, or an earlier album" with scenarios {
  with_pages(() => {
    earlier = each("", "<!doctype html>", run_command("winter.scb").stdout[..])
    write_file("album.html", earlier)
    expect run_command("p0.scb --out album.html").exit_code == 0
    expect read_file("album.html") == run_command("p0.scb").stdout
  })
}

test "any other file is refused before a page is read, and left alone" with scenarios {
  contents = each(
    "\n",
    "page \"p0.scb\"\ntext 2 \"August\" = 1\n",
    "<!doctype html",
    "<!doctype html5>",
    "<!DOCTYPE html>",
    " <!doctype html>",
    "\u{feff}<!doctype html>",
  )
  with_pages(() => {
    write_file("album.html", contents)
    expect run_command("gone.scb --out album.html")
      == CommandResult { exit_code: 2, stderr: not_an_album }
    expect read_file("album.html") == contents
  })
}

test "a page at --out that can't be read is left alone" with scenarios {
  with_pages(() => {
    before = read_file_bytes("winter.scb")
    main_host().edit_disk(disk => disk.denied = ["winter.scb"])
    expect run_command("summer.scb --out winter.scb").exit_code == 3
    main_host().edit_disk(disk => disk.denied = [])
    expect read_file_bytes("winter.scb") == before
  })
}

test "an album that can't be saved is reported" with scenarios {
  with_pages(() => {
    expect run_command("summer.scb -o nowhere/album.html").exit_code == 3
  })
}

test "whatever fails, the album is the old one or the new one" with scenarios {
  with_pages(() => check_all_or_nothing("summer.scb -o album.html"))
}

test "two runs at once leave one whole album" with scenarios {
  with_pages(() => check_concurrent("summer.scb -o album.html", "winter.scb -o album.html"))
}

test "at least one page has to be named" with scenarios {
  with_pages(() => { expect run_command("").exit_code == 2 })
}

test "a form is printed or saved in place of the album" with scenarios {
  with_pages(() => {
    stdout = Form.of([NamedPage("./p0.scb", whitby_page())], [Map()]).text
    stderr = "The old loader agrees about 7 objects on 1 page. The album has 2 questions.\n"
    expect run_command("./p0.scb p0.scb --form") == CommandResult { stdout, stderr }
    expect run_command("./p0.scb --form --out form.txt") == CommandResult { stderr }
    expect read_file("form.txt") == stdout
  })
}

test "a form replaces no file, even an empty one" with scenarios {
  out = each("list.txt", "empty.txt", "winter.scb")
  with_pages(() => {
    write_file("empty.txt", "")
    before = read_file_bytes(out)
    expect run_command("p0.scb --form --out {out}") == CommandResult {
      exit_code: 2,
      stderr: "caption-rescue: --out names an existing file, which a form never replaces\n",
    }

    expect read_file_bytes(out) == before
  })
}

test "whatever fails, a form is whole or missing" with scenarios {
  with_pages(() => check_all_or_nothing("p0.scb --form -o form.txt"))
}

test "an untouched form changes nothing" with scenarios {
  with_pages(() => {
    pages = "summer.scb p0.scb winter.scb"
    expect run_command("{pages} --form --out answers.txt").exit_code == 0
    expect run_command("{pages} --answers answers.txt") == run_command(pages)
  })
}

// Returns what follows the album's title, without its tags, with a | between lines.
fn words_of(source: Str) -> Text {
  body = source.cut_text("</h1>").1 else panic("an album has a title")
  body.lines()
    .map(line => line.split('<').map(part => part.cut('>').1 else part).join(""))
    .filter(line => not line.is_empty())
    .join("|")
}

test "answered questions disappear, and the rest are renumbered and recounted" with scenarios {
  with_pages(() => {
    write_file(
      "answers.txt",
      """
        page "p0.scb"
        text 1 "Whitby & <us>" = none
        text 2 "August" = 2
        text 3 "August" =
        text 5 "Ticket stub" = 1
        """,
    )
    run = run_command("p0.scb --answers answers.txt")
    expect run.stderr
      == "The old loader agrees about 7 objects on 1 page. The album has 1 question.\n"
    expect words_of(run.stdout)
      == "Page 1 has 1 question for you.|Page 1 p0.scb|Photo 1: pier|Ticket stub|Photo 2: beach|August|"
        + "Low tide|Question 1. Does this describe photo 1 or photo 2?|August|"
        + "Also written on this page|Whitby &amp; &lt;us&gt;"
  })
}

test "any photo on the page will do, and each page gets its own answers" with scenarios {
  wedding = OldProgram.save(wedding_page())
  with_pages(() => {
    write_file("p1.scb", wedding)
    write_file(
      "answers.txt",
      """
        page "p1.scb"
        text 1 "Three tiers" = 2
        text 2 "Cut from my dress" = 1
        text 3 "The cake" = 2
        text 4 "The first try" = 4
        page "winter.scb"
        text 1 "Snow" = title
        """,
    )
    expect words_of(run_command("winter.scb p1.scb --answers answers.txt").stdout)
      == "There are no questions to answer.|Page 1 winter.scb|Snow|Page 2 p1.scb|"
        + "Photo 1: mat|Cut from my dress|Photo 2: cake|Three tiers|The cake|Photo 3: wedding|"
        + "Photo 4: blurry, which was completely hidden on the page|The first try"
  })
}

test "every bad line is named, and nothing is written" with scenarios {
  (options, output) = each(("", "album"), ("-o album.html", "album"), ("--form -o new.txt", "form"))
  wedding = OldProgram.save(wedding_page())
  with_pages(() => {
    write_file("p1.scb", wedding)
    write_file(
      "answers.txt",
      """
        page "p1.scb"
        text 3 "The cake" = 5

        text 1 "Three tiers" = 2 3
        page "p0.scb"
        text 2 "August" = 1
        text 4 "High tide" =
        """,
    )
    expect run_command("p0.scb p1.scb --answers answers.txt {options}") == CommandResult {
      exit_code: 1,
      stderr: """
        caption-rescue: answers.txt: line 2: the page has no photo 5
        caption-rescue: answers.txt: line 4: the text is grouped with photo 2, so it has to stay there
        caption-rescue: answers.txt: line 7: on the page, text 4 is "Low tide"
        caption-rescue: no {output} was written, since the answers can't be followed

        """,
    }

    expect read_file("album.html") == old_album and read_file("new.txt") is none
  })
}

test "answers that can't be read stop the album" with scenarios {
  (file, reason) = each(("gone.txt", "no such file or folder"), ("list.txt", "access is denied"))
  with_pages(() => {
    main_host().edit_disk(disk => disk.denied = ["list.txt"])
    expect run_command("p0.scb --answers {file} -o album.html") == CommandResult {
      exit_code: 1,
      stderr: """
        caption-rescue: {file}: {reason}
        caption-rescue: no album was written, since the answers can't be followed

        """,
    }

    expect read_file("album.html") == old_album
  })
}

test "the answers are never overwritten, even if they're bad" with scenarios {
  written = each("page \"p0.scb\"\ntext 2 \"August\" = 1\n", "nonsense")
  options = each("--out ./answers.txt", "--form --out answers.txt")
  with_pages(() => {
    write_file("answers.txt", written)
    expect run_command("p0.scb {options} --answers answers.txt") == CommandResult {
      exit_code: 2,
      stderr: "caption-rescue: --out names the answers that are being read\n",
    }

    expect read_file("answers.txt") == written
  })
}

test "a second --answers or --out is refused, however it's spelled" with scenarios {
  (options, name) = each(
    ("--answers sea.txt --answers snow.txt", "--answers"),
    ("--answers=sea.txt --answers sea.txt", "--answers"),
    ("--answers sea.txt --out sea.txt --answers=snow.txt", "--answers"),
    ("--out new.txt --out other.txt", "--out"),
    ("-o new.txt --out=other.txt", "--out"),
    ("-onew.txt -o new.txt", "--out"),
  )
  form = each("", "--form")
  with_pages(() => {
    sea = "page \"p0.scb\"\ntext 2 \"August\" = 1\n"
    write_file("sea.txt", sea)
    write_file("snow.txt", "page \"winter.scb\"\ntext 1 \"Snow\" = title\n")
    expect run_command("p0.scb winter.scb {form} {options}") == CommandResult {
      exit_code: 2,
      stderr: "caption-rescue: {name} was given twice (see --help)\n",
    }

    expect read_file("sea.txt") == sea
    expect read_file("new.txt") is none and read_file("other.txt") is none
  })
}

test "an option that takes no value can be repeated" with scenarios {
  flag = each("--form", "--skip-hidden")
  with_pages(() => {
    expect run_command("p0.scb {flag} {flag}") == run_command("p0.scb {flag}")
  })
}

test "whatever fails, the album is the old one or the answered one" with scenarios {
  with_pages(() => {
    write_file("answers.txt", "page \"p0.scb\"\ntext 2 \"August\" = 1\n")
    check_all_or_nothing("p0.scb --answers answers.txt -o album.html")
  })
}

test "a new form carries the answers over, and has room for a new page's" with scenarios {
  with_pages(() => {
    write_file(
      "answers.txt",
      """
        page "p0.scb"
        text 5 "Ticket stub" =2
        text 2 "August" = 2, 1
        text 1 "Whitby & <us>" = title
        text 4 "Low tide" = none
        """,
    )
    expect run_command("p0.scb winter.scb --form --answers answers.txt") == CommandResult {
      stdout: """
        # After each = put photo numbers, title or none, or leave it empty.

        page "p0.scb"
        photo 1 "pier"
        photo 2 "beach"
        # With photo 1
        text 1 "Whitby & <us>" = title
        # Question: photo 1 or photo 2?
        text 2 "August" = 1 2
        # Question: photo 1 or photo 2?
        text 3 "August" =
        # With photo 2
        text 4 "Low tide" = none
        # By itself
        text 5 "Ticket stub" = 2

        page "winter.scb"
        # By itself
        text 1 "Snow" =

        """,
      stderr: "The old loader agrees about 8 objects on 2 pages. The album has 1 question.\n",
    }
  })
}

fn with_hidden_photos(scene: fn()) {
  lawn = OldProgram.save(page_of([
    photo("blurry", at(10, 10, 60, 40), picture: "GIF89a"),
    photo("lawn", at(10, 10, 60, 40), picture: "GIF89a"),
    text("The new lawn", at(10, 52, 60, 10)),
  ]))
  spares = OldProgram.save(page_of([
    photo("extra", at(320, 60, 40, 40), picture: "GIF89a"),
    photo("spare", at(320, 10, 40, 40), picture: "GIF89a"),
  ]))
  mat = OldProgram.save(page_of([
    photo("mat", at(10, 10, 112, 92), picture: "GIF89a"),
    photo("wedding", at(16, 16, 100, 80), layer: 1, picture: "GIF89a"),
    text("Our day", at(26, 104, 80, 6)),
  ]))
  pier = OldProgram.save(page_of([
    photo("old pier", at(10, 20, 60, 30), picture: "GIF89a"),
    photo("pier", at(10, 20, 60, 30), layer: 1, picture: "GIF89a"),
    photo("thumb", at(20, 75, 20, 20), picture: "GIF89a"),
    photo("beach", at(10, 70, 60, 40), layer: 1, picture: "GIF89a"),
    text("Whitby", at(10, 5, 60, 10)),
    text("August", at(10, 55, 30, 10)),
    text("Windy", at(40, 55, 30, 10)),
    text("Low tide", at(10, 112, 60, 10)),
  ]))
  files: List<(Str, [u8])> = [
    ("lawn.scb", lawn),
    ("spares.scb", spares),
    ("mat.scb", mat),
    ("pier.scb", pier),
  ]
  scenarios.run(main, autostart: false, files: files, scene)
}

test "--skip-hidden gives a note to each page that lost photos" with scenarios {
  with_hidden_photos(() => {
    expect words_of(run_command("spares.scb mat.scb lawn.scb --skip-hidden").stdout)
      == "There are no questions to answer.|"
        + "Page 1 spares.scb|Left out: photo 1 (spare), photo 2 (extra)|"
        + "Page 2 mat.scb|Photo 1: mat|Photo 2: wedding|Our day|"
        + "Page 3 lawn.scb|Photo 2: lawn|The new lawn|Left out: photo 1 (blurry)"
  })
}

test "the summary counts the photos that were left out of all the pages" with scenarios {
  (pages, loaded, count) = each(
    ("mat.scb", "3 objects on 1 page", "0 hidden photos"),
    ("lawn.scb", "3 objects on 1 page", "1 hidden photo"),
    ("spares.scb mat.scb lawn.scb", "8 objects on 3 pages", "3 hidden photos"),
  )
  with_hidden_photos(() => {
    usual = "The old loader agrees about {loaded}. The album has 0 questions."
    expect run_command(pages).stderr == "{usual}\n"
    expect run_command("{pages} --skip-hidden").stderr == "{usual} It leaves out {count}.\n"
  })
}

test "answers and questions use the same numbers with --skip-hidden" with scenarios {
  with_hidden_photos(() => {
    write_file(
      "answers.txt",
      """
        page "pier.scb"
        photo 1 "old pier"
        text 1 "Whitby" = title
        text 2 "August" = 2 3
        text 4 "Low tide" = 2
        """,
    )
    run = run_command("pier.scb --skip-hidden --answers answers.txt")
    expect run.stderr.ends_with(" The album has 1 question. It leaves out 2 hidden photos.\n")
    expect words_of(run.stdout)
      == "Page 1 has 1 question for you.|Page 1 pier.scb|Whitby|Photo 2: pier|Low tide|Photo 3: beach|"
        + "About photo 2 and photo 3:|August|Question 1. Does this describe photo 2 or photo 3?|Windy|"
        + "Left out: photo 1 (old pier), photo 4 (thumb)"
  })
}

test "a hidden photo that an answer names stays, and isn't counted" with scenarios {
  answer = each("1", "1 2")
  with_hidden_photos(() => {
    write_file("answers.txt", "page \"lawn.scb\"\ntext 1 \"The new lawn\" = {answer}\n")
    run = run_command("lawn.scb --answers answers.txt --skip-hidden")
    expect run.stdout == run_command("lawn.scb --answers answers.txt").stdout
    expect run.stderr.ends_with(" It leaves out 0 hidden photos.\n")
  })
}

test "--skip-hidden changes nothing with --form" with scenarios {
  with_hidden_photos(() => {
    run = run_command("lawn.scb --skip-hidden --form")
    expect run == run_command("lawn.scb --form")
    expect run.stdout == """
      # After each = put photo numbers, title or none, or leave it empty.

      page "lawn.scb"
      photo 1 "blurry"
      photo 2 "lawn"
      # With photo 2
      text 1 "The new lawn" =

      """
  })
}

fn page_with_scan(name: Str) -> List<u8> {
  OldProgram.save(page_of([
    photo(name, at(10, 10, 60, 40), picture: "II*\u{0}"),
    text("Mother, 1951", at(10, 52, 60, 10)),
  ]))
}

test "a picture that can't be shown is named before the summary" with scenarios {
  scan = page_with_scan("scan.tif")
  with_pages(() => {
    write_file("p1.scb", scan)
    expect run_command("summer.scb p1.scb -o album.html") == CommandResult {
      stderr: """
        caption-rescue: p1.scb: photo 1 (scan.tif) can't be shown
        The old loader agrees about 8 objects on 2 pages. The album has 0 questions.

        """,
    }
  })
}

test "its line is one line, whatever the names hold" with scenarios {
  long = "x".repeat(3000)
  scan = page_with_scan("Zoë's\r\n\"scan\"\u{2028}{long}")
  with_pages(() => {
    write_file("p\n1.scb", scan)
    expect run_command("'p\n1.scb'").stderr.lines()[0]
      == `caption-rescue: p\x0a1.scb: photo 1 (Zoë's\x0d\x0a"scan"\xe2\x80\xa8`
        + "{long}) can't be shown"
  })
}

test "no picture is named unless an album was written" with scenarios {
  (options, exit_code) = each(("--form", 0), ("gone.scb", 1), ("-o nowhere/album.html", 3))
  scan = page_with_scan("scan.tif")
  with_pages(() => {
    write_file("p1.scb", scan)
    run = run_command("p1.scb {options}")
    expect run.exit_code == exit_code and not run.stderr.contains("can't be shown")
  })
}

table Picture | bytes: Str {
  gif         | "GIF89a"
  bmp         | "BM"
  tiff        | "II*"
  webp        | "RIFF....WEBP"
  empty       | ""
}

fn page_with_pictures(parts: [(Sketch, Picture)]) -> List<u8> {
  var page = sketched_page(parts.map(part => part.0))
  for index, part in parts {
    if edit page.objects[index].content is :photo(saved) { saved.picture = copy part.1.bytes.bytes }
  }

  OldProgram.save(page)
}

// Works out what standard error should say from the album alone, by its figures that have no image.
fn missing_pictures(source: Str) -> List<Text> {
  var lines = List<Text>(), file_name = ""
  for piece in source.split_text("</figure>") {
    for start in piece.split_text("<small>").list()[1..] { file_name = start.cut('<').0 }
    if piece.cut_text(">Photo ").1 is some(label) and not piece.contains("<img ") {
      words = label.split_in(ascii_set(":, <")).list()
      lines.push("caption-rescue: {file_name}: photo {words[0]} ({words[2]}) can't be shown")
    }
  }

  lines
}

test "standard error names just the album's figures that have no picture, in order" (
  first: List<(Sketch, Picture)>,
  second: List<(Sketch, Picture)>,
  skips_hidden: Bool,
) with scenarios {
  files = [("b.scb", page_with_pictures(first)), ("a.scb", page_with_pictures(second))]
  scenarios.run(main, autostart: false, files: files.map(file => (file.0, file.1[..])), () => {
    run = run_command(if skips_hidden { "b.scb a.scb --skip-hidden" } else { "b.scb a.scb" })
    lines = run.stderr.lines().map(line => copy line)
    expect run.exit_code == 0 and lines[lines.size - 1].starts_with("The old loader agrees")
    expect lines[..lines.size - 1] == missing_pictures(run.stdout)
  })
}
