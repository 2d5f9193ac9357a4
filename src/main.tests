// These tests run the real main on a simulated machine, with the real C code. So do those in
// input.tests, output.tests and messages.tests.
import server/scenarios {
  CommandResult, main_host, read_file, read_file_bytes, run_command, write_file,
}
import ./old_program { OldProgram }
import ./test_pages { at, group, page_of, photo, text, varied_page, wedding_page, whitby_page }

const old_album = "<!doctype html>\nold album"

// Its photo 1 is hidden behind photo 2.
fn retaken_lawn_page() -> Page {
  page_of([
    photo("blurry", at(10, 10, 60, 40), picture: "GIF89a"),
    photo("lawn", at(10, 10, 60, 40), picture: "GIF89a"),
    text("The new lawn", at(10, 52, 60, 10)),
  ])
}

// Both of its photos are off the page.
fn spares_page() -> Page {
  page_of([
    photo("extra", at(320, 60, 40, 40), picture: "GIF89a"),
    photo("spare", at(320, 10, 40, 40), picture: "GIF89a"),
  ])
}

fn mat_page() -> Page {
  page_of([
    photo("mat", at(10, 10, 112, 92), picture: "GIF89a"),
    photo("wedding", at(16, 16, 100, 80), layer: 1, picture: "GIF89a"),
    text("Our day", at(26, 104, 80, 6)),
  ])
}

// Its photos 1 and 4 are hidden, and it raises two questions.
fn pier_page() -> Page {
  page_of([
    photo("old pier", at(10, 20, 60, 30), picture: "GIF89a"),
    photo("pier", at(10, 20, 60, 30), layer: 1, picture: "GIF89a"),
    photo("thumb", at(20, 75, 20, 20), picture: "GIF89a"),
    photo("beach", at(10, 70, 60, 40), layer: 1, picture: "GIF89a"),
    text("Whitby", at(10, 5, 60, 10)),
    text("August", at(10, 55, 30, 10)),
    text("Windy", at(40, 55, 30, 10)),
    text("Low tide", at(10, 112, 60, 10)),
  ])
}

// Runs the scene on a machine that has these files.
pub fn with_pages(scene: fn()) {
  summer = OldProgram.save(varied_page())
  pages: List<(Str, List<u8>)> = [
    ("summer.scb", summer),
    ("torn.scb", copy summer[..40]),
    ("winter.scb", OldProgram.save(page_of([text("Snow", at(0, 0, 50, 10))]))),
    ("p0.scb", OldProgram.save(whitby_page())),
    ("lawn.scb", OldProgram.save(retaken_lawn_page())),
    ("spares.scb", OldProgram.save(spares_page())),
    ("mat.scb", OldProgram.save(mat_page())),
    ("pier.scb", OldProgram.save(pier_page())),
  ]
  scenarios.run(
    main,
    autostart: false,
    files: [("list.txt", "eggs"), ("album.html", old_album)],
    () => {
      for (name, contents) in pages { write_file(name, contents) }
      scene()
    },
  )
}

// Returns what follows the album's title, without its tags, with a | between lines.
fn words_of(source: Str) -> Text {
  body = source.cut_text("</h1>").1 else panic("an album has a title")
  body.lines()
    .map(line => line.split('<').map(part => part.cut('>').1 else part).join(""))
    .filter(line => not line.is_empty())
    .join("|")
}

test "at least one page has to be named" with scenarios {
  with_pages(() => { expect run_command("").exit_code == 2 })
}

test "a second --answers or --out is refused, however it's spelled" with scenarios {
  (options, name) = each(
    ("--answers sea.txt --answers snow.txt", "--answers"),
    ("--answers=sea.txt --answers sea.txt", "--answers"),
    ("--answers sea.txt --out sea.txt --answers=snow.txt", "--answers"),
    ("--out new.txt --out other.txt", "--out"),
    ("-o new.txt --out=other.txt", "--out"),
    ("-onew.txt -o new.txt", "--out"),
  )
  form = each("", "--form")
  with_pages(() => {
    sea = "page \"p0.scb\"\ntext 2 \"August\" = 1\n"
    write_file("sea.txt", sea)
    write_file("snow.txt", "page \"winter.scb\"\ntext 1 \"Snow\" = title\n")
    expect run_command("p0.scb winter.scb {form} {options}") == CommandResult {
      exit_code: 2,
      stderr: "caption-rescue: {name} was given twice (see --help)\n",
    }

    expect read_file("sea.txt") == sea
    expect read_file("new.txt") is none and read_file("other.txt") is none
  })
}

test "an option that takes no value can be repeated" with scenarios {
  flag = each("--form", "--skip-hidden")
  with_pages(() => {
    expect run_command("p0.scb {flag} {flag}") == run_command("p0.scb {flag}")
  })
}

test "the album is printed or saved, with its pages in the order given" with scenarios {
  with_pages(() => {
    stderr = "The old loader agrees about 7 objects on 2 pages. The album has 0 questions.\n"
    expect run_command("winter.scb summer.scb --out album.html") == CommandResult { stderr }
    stdout = read_file("album.html") else panic("no album was saved")
    expect run_command("winter.scb summer.scb") == CommandResult { stdout, stderr }
    expect stdout.cut_text("Page 2") is (first, some(second))
      and first.contains("winter.scb")
      and first.contains("Snow")
      and second.contains("summer.scb")
      and second.contains("Zoë, 1998")
  })
}

test "a form is printed or saved in place of the album" with scenarios {
  with_pages(() => {
    stdout = Form.of([NamedPage("./p0.scb", whitby_page())], [Map()]).text
    stderr = "The old loader agrees about 7 objects on 1 page. The album has 2 questions.\n"
    expect run_command("./p0.scb p0.scb --form") == CommandResult { stdout, stderr }
    expect run_command("./p0.scb --form --out form.txt") == CommandResult { stderr }
    expect read_file("form.txt") == stdout
  })
}

test "an untouched form changes nothing" with scenarios {
  with_pages(() => {
    pages = "summer.scb p0.scb winter.scb"
    expect run_command("{pages} --form --out answers.txt").exit_code == 0
    expect run_command("{pages} --answers answers.txt") == run_command(pages)
  })
}

test "answered questions disappear, and the rest are renumbered and recounted" with scenarios {
  with_pages(() => {
    write_file(
      "answers.txt",
      """
        page "p0.scb"
        text 1 "Whitby & <us>" = none
        text 2 "August" = 2
        text 3 "August" =
        text 5 "Ticket stub" = 1
        """,
    )
    run = run_command("p0.scb --answers answers.txt")
    expect run.stderr
      == "The old loader agrees about 7 objects on 1 page. The album has 1 question.\n"
    expect words_of(run.stdout)
      == "Page 1 has 1 question for you.|Page 1 p0.scb|Photo 1: pier|Ticket stub|Photo 2: beach|August|"
        + "Low tide|Question 1. Does this describe photo 1 or photo 2?|August|"
        + "Also written on this page|Whitby &amp; &lt;us&gt;"
  })
}

test "any photo on the page will do, and each page gets its own answers" with scenarios {
  wedding = OldProgram.save(wedding_page())
  with_pages(() => {
    write_file("p1.scb", wedding)
    write_file(
      "answers.txt",
      """
        page "p1.scb"
        text 1 "Three tiers" = 2
        text 2 "Cut from my dress" = 1
        text 3 "The cake" = 2
        text 4 "The first try" = 4
        page "winter.scb"
        text 1 "Snow" = title
        """,
    )
    expect words_of(run_command("winter.scb p1.scb --answers answers.txt").stdout)
      == "There are no questions to answer.|Page 1 winter.scb|Snow|Page 2 p1.scb|"
        + "Photo 1: mat|Cut from my dress|Photo 2: cake|Three tiers|The cake|Photo 3: wedding|"
        + "Photo 4: blurry, which was completely hidden on the page|The first try"
  })
}

test "an answer gives covered text to the photo that was covered with it" with scenarios {
  retaken = OldProgram.save(page_of([
    photo("reject", at(30, 30, 80, 60), picture: "GIF89a"),
    text("Uncle Bob, blinking", at(30, 92, 80, 10)),
    photo("better", at(20, 20, 120, 100), layer: 1, picture: "GIF89a"),
  ]))
  with_pages(() => {
    write_file("p1.scb", retaken)
    filled = run_command("p1.scb --form").stdout.replace(`blinking" =`, `blinking" = 2`)
    write_file("answers.txt", "\u{feff}" + filled.replace("\n", "\r\n"))
    expect words_of(run_command("p1.scb --answers answers.txt").stdout)
      == "There are no questions to answer.|Page 1 p1.scb|Photo 1: better|"
        + "Photo 2: reject, which was completely hidden on the page|Uncle Bob, blinking"
  })
}

test "a new form carries the answers over, and has room for a new page's" with scenarios {
  with_pages(() => {
    write_file(
      "answers.txt",
      """
        page "p0.scb"
        text 5 "Ticket stub" =2
        text 2 "August" = 2, 1
        text 1 "Whitby & <us>" = title
        text 4 "Low tide" = none
        """,
    )
    expect run_command("p0.scb winter.scb --form --answers answers.txt") == CommandResult {
      stdout: """
        # After each = put photo numbers, title or none, or leave it empty.

        page "p0.scb"
        photo 1 "pier"
        photo 2 "beach"
        # With photo 1
        text 1 "Whitby & <us>" = title
        # Question: photo 1 or photo 2?
        text 2 "August" = 1 2
        # Question: photo 1 or photo 2?
        text 3 "August" =
        # With photo 2
        text 4 "Low tide" = none
        # By itself
        text 5 "Ticket stub" = 2

        page "winter.scb"
        # By itself
        text 1 "Snow" =

        """,
      stderr: "The old loader agrees about 8 objects on 2 pages. The album has 1 question.\n",
    }
  })
}

test "--skip-hidden gives a note to each page that lost photos" with scenarios {
  with_pages(() => {
    expect words_of(run_command("spares.scb mat.scb lawn.scb --skip-hidden").stdout)
      == "There are no questions to answer.|"
        + "Page 1 spares.scb|Left out: photo 1 (spare), photo 2 (extra)|"
        + "Page 2 mat.scb|Photo 1: mat|Photo 2: wedding|Our day|"
        + "Page 3 lawn.scb|Photo 2: lawn|The new lawn|Left out: photo 1 (blurry)"
  })
}

test "answers and questions use the same numbers with --skip-hidden" with scenarios {
  with_pages(() => {
    write_file(
      "answers.txt",
      """
        page "pier.scb"
        photo 1 "old pier"
        text 1 "Whitby" = title
        text 2 "August" = 2 3
        text 4 "Low tide" = 2
        """,
    )
    run = run_command("pier.scb --skip-hidden --answers answers.txt")
    expect run.stderr.ends_with(" The album has 1 question. It leaves out 2 hidden photos.\n")
    expect words_of(run.stdout)
      == "Page 1 has 1 question for you.|Page 1 pier.scb|Whitby|Photo 2: pier|Low tide|Photo 3: beach|"
        + "About photo 2 and photo 3:|August|Question 1. Does this describe photo 2 or photo 3?|Windy|"
        + "Left out: photo 1 (old pier), photo 4 (thumb)"
  })
}

test "a hidden photo that an answer names stays, and isn't counted" with scenarios {
  answer = each("1", "1 2")
  with_pages(() => {
    write_file("answers.txt", "page \"lawn.scb\"\ntext 1 \"The new lawn\" = {answer}\n")
    run = run_command("lawn.scb --answers answers.txt --skip-hidden")
    expect run.stdout == run_command("lawn.scb --answers answers.txt").stdout
    expect run.stderr.ends_with(" It leaves out 0 hidden photos.\n")
  })
}

test "a group, a question and an answer each keep a hidden photo" with scenarios {
  covered = OldProgram.save(page_of([
    group(2),
    photo("grouped", at(10, 10, 20, 20), picture: "GIF89a"),
    text("Ours", at(10, 112, 20, 8)),
    group(3),
    photo("first", at(40, 10, 20, 20), picture: "GIF89a"),
    photo("second", at(70, 10, 20, 20), picture: "GIF89a"),
    text("Which?", at(40, 112, 20, 8)),
    photo("answered", at(10, 40, 20, 20), picture: "GIF89a"),
    photo("spare", at(40, 40, 20, 20), picture: "GIF89a"),
    photo("cover", at(0, 0, 110, 110), layer: 1, picture: "GIF89a"),
    text("Mine", at(70, 112, 20, 8)),
  ]))
  with_pages(() => {
    write_file("p1.scb", covered)
    write_file("answers.txt", "page \"p1.scb\"\ntext 3 \"Mine\" = 5\n")
    hidden = "which was completely hidden on the page"
    expect words_of(run_command("p1.scb --skip-hidden --answers answers.txt").stdout)
      == "Page 1 has 1 question for you.|Page 1 p1.scb|Photo 1: cover|"
        + "Photo 2: grouped, {hidden}|Ours|Photo 3: first, {hidden}|Photo 4: second, {hidden}|"
        + "Photo 5: answered, {hidden}|Mine|"
        + "Question 1. Does this describe photo 3 or photo 4?|Which?|Left out: photo 6 (spare)"
  })
}

test "--skip-hidden changes nothing with --form" with scenarios {
  with_pages(() => {
    run = run_command("lawn.scb --skip-hidden --form")
    expect run == run_command("lawn.scb --form")
    expect run.stdout == """
      # After each = put photo numbers, title or none, or leave it empty.

      page "lawn.scb"
      photo 1 "blurry"
      photo 2 "lawn"
      # With photo 2
      text 1 "The new lawn" =

      """
  })
}
