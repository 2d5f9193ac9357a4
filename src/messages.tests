import server/scenarios { CommandResult, run_command, write_file }
import ./main { with_pages }
import ./old_program { OldProgram }
import ./test_pages { Sketch, at, page_of, photo, sketched_page, text }

test "the summary counts the photos that were left out of all the pages" with scenarios {
  (pages, loaded, count) = each(
    ("mat.scb", "3 objects on 1 page", "0 hidden photos"),
    ("lawn.scb", "3 objects on 1 page", "1 hidden photo"),
    ("spares.scb mat.scb lawn.scb", "8 objects on 3 pages", "3 hidden photos"),
  )
  with_pages(() => {
    usual = "The old loader agrees about {loaded}. The album has 0 questions."
    expect run_command(pages).stderr == "{usual}\n"
    expect run_command("{pages} --skip-hidden").stderr == "{usual} It leaves out {count}.\n"
  })
}

fn page_with_scan(name: Str) -> List<u8> {
  OldProgram.save(page_of([
    photo(name, at(10, 10, 60, 40), picture: "II*\u{0}"),
    text("Mother, 1951", at(10, 52, 60, 10)),
  ]))
}

test "a picture that can't be shown is named before the summary" with scenarios {
  scan = page_with_scan("scan.tif")
  with_pages(() => {
    write_file("p1.scb", scan)
    expect run_command("summer.scb p1.scb -o album.html") == CommandResult {
      stderr: """
        caption-rescue: p1.scb: photo 1 (scan.tif) can't be shown
        The old loader agrees about 8 objects on 2 pages. The album has 0 questions.

        """,
    }
  })
}

test "its line is one line, whatever the names hold" with scenarios {
  long = "x".repeat(3000)
  scan = page_with_scan("Zoë's\r\n\"scan\"\u{2028}{long}")
  with_pages(() => {
    write_file("p\n1.scb", scan)
    expect run_command("'p\n1.scb'").stderr.lines()[0]
      == `caption-rescue: p\x0a1.scb: photo 1 (Zoë's\x0d\x0a"scan"\xe2\x80\xa8`
        + "{long}) can't be shown"
  })
}

test "no picture is named unless an album was written" with scenarios {
  (options, exit_code) = each(("--form", 0), ("gone.scb", 1), ("-o nowhere/album.html", 3))
  scan = page_with_scan("scan.tif")
  with_pages(() => {
    write_file("p1.scb", scan)
    run = run_command("p1.scb {options}")
    expect run.exit_code == exit_code and not run.stderr.contains("can't be shown")
  })
}

table Picture | bytes: Str {
  gif         | "GIF89a"
  bmp         | "BM"
  tiff        | "II*"
  webp        | "RIFF....WEBP"
  empty       | ""
}

fn page_with_pictures(parts: [(Sketch, Picture)]) -> List<u8> {
  var page = sketched_page(parts.map(part => part.0))
  for index, part in parts {
    if edit page.objects[index].content is :photo(saved) { saved.picture = copy part.1.bytes.bytes }
  }

  OldProgram.save(page)
}

// Works out what standard error should say from the album alone, by its figures that have no image.
fn missing_pictures(source: Str) -> List<Text> {
  var lines = List<Text>(), file_name = ""
  for piece in source.split_text("</figure>") {
    for start in piece.split_text("<small>").list()[1..] { file_name = start.cut('<').0 }
    if piece.cut_text(">Photo ").1 is some(label) and not piece.contains("<img ") {
      words = label.split_in(ascii_set(":, <")).list()
      lines.push("caption-rescue: {file_name}: photo {words[0]} ({words[2]}) can't be shown")
    }
  }

  lines
}

test "standard error names just the album's figures that have no picture, in order" (
  first: List<(Sketch, Picture)>,
  second: List<(Sketch, Picture)>,
  skips_hidden: Bool,
) with scenarios {
  files = [("b.scb", page_with_pictures(first)), ("a.scb", page_with_pictures(second))]
  with_pages(() => {
    for (name, contents) in files { write_file(name, contents) }
    run = run_command(if skips_hidden { "b.scb a.scb --skip-hidden" } else { "b.scb a.scb" })
    lines = run.stderr.lines().map(line => copy line)
    expect run.exit_code == 0 and lines[lines.size - 1].starts_with("The old loader agrees")
    expect lines[..lines.size - 1] == missing_pictures(run.stdout)
  })
}
