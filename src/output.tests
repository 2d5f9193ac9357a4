// What --out may replace, and what happens if saving fails. with_pages is in main.tests.
import server/scenarios {
  CommandResult, check_all_or_nothing, check_concurrent, main_host, read_file, read_file_bytes,
  run_command, write_file,
}

test "the answers are never overwritten, even if they're bad" with scenarios {
  written = each("page \"p0.scb\"\ntext 2 \"August\" = 1\n", "nonsense")
  options = each("--out ./answers.txt", "--form --out answers.txt")
  with_pages(() => {
    write_file("answers.txt", written)
    expect run_command("p0.scb {options} --answers answers.txt") == CommandResult {
      exit_code: 2,
      stderr: "caption-rescue: --out names the answers that are being read\n",
    }

    expect read_file("answers.txt") == written
  })
}

test "a form replaces no file, even an empty one" with scenarios {
  out = each("list.txt", "empty.txt", "winter.scb")
  with_pages(() => {
    write_file("empty.txt", "")
    before = read_file_bytes(out)
    expect run_command("p0.scb --form --out {out}") == CommandResult {
      exit_code: 2,
      stderr: "caption-rescue: --out names an existing file, which a form never replaces\n",
    }

    expect read_file_bytes(out) == before
  })
}

test "a page is never overwritten, whether or not it's an input" with scenarios {
  out = each("summer.scb", "winter.scb", "torn.scb")
  input = each("summer.scb", "gone.scb")
  with_pages(() => {
    before = read_file_bytes(out)
    expect run_command("{input} --out {out}")
      == CommandResult { exit_code: 2, stderr: "caption-rescue: --out names a scrapbook page\n" }
    expect read_file_bytes(out) == before
  })
}

test "a page at --out that can't be read is left alone" with scenarios {
  with_pages(() => {
    before = read_file_bytes("winter.scb")
    main_host().edit_disk(disk => disk.denied = ["winter.scb"])
    expect run_command("summer.scb --out winter.scb").exit_code == 3
    main_host().edit_disk(disk => disk.denied = [])
    expect read_file_bytes("winter.scb") == before
  })
}

const not_an_album =
  "caption-rescue: --out names a file that isn't an album, which an album never replaces\n"

test "an album doesn't replace a filled-in form when --form is forgotten" with scenarios {
  with_pages(() => {
    filled = run_command("p0.scb --form").stdout.replace(`"August" =`, `"August" = 2`)
    write_file("answers.txt", filled)
    expect run_command("p0.scb --out answers.txt")
      == CommandResult { exit_code: 2, stderr: not_an_album }
    expect read_file("answers.txt") == filled
  })
}

test "any other file is refused before a page is read, and left alone" with scenarios {
  contents = each(
    "\n",
    "page \"p0.scb\"\ntext 2 \"August\" = 1\n",
    "<!doctype html",
    "<!doctype html5>",
    "<!DOCTYPE html>",
    " <!doctype html>",
    "\u{feff}<!doctype html>",
  )
  with_pages(() => {
    write_file("album.html", contents)
    expect run_command("gone.scb --out album.html")
      == CommandResult { exit_code: 2, stderr: not_an_album }
    expect read_file("album.html") == contents
  })
}

test "an album replaces an empty file, or an earlier album" with scenarios {
  with_pages(() => {
    earlier = each("", "<!doctype html>", run_command("winter.scb").stdout[..])
    write_file("album.html", earlier)
    expect run_command("p0.scb --out album.html").exit_code == 0
    expect read_file("album.html") == run_command("p0.scb").stdout
  })
}

test "an album that can't be saved is reported" with scenarios {
  with_pages(() => {
    expect run_command("summer.scb -o nowhere/album.html").exit_code == 3
  })
}

test "whatever fails, the album is the old one or the new one" with scenarios {
  with_pages(() => check_all_or_nothing("summer.scb -o album.html"))
}

test "whatever fails, the album is the old one or the answered one" with scenarios {
  with_pages(() => {
    write_file("answers.txt", "page \"p0.scb\"\ntext 2 \"August\" = 1\n")
    check_all_or_nothing("p0.scb --answers answers.txt -o album.html")
  })
}

test "whatever fails, a form is whole or missing" with scenarios {
  with_pages(() => check_all_or_nothing("p0.scb --form -o form.txt"))
}

test "two runs at once leave one whole album" with scenarios {
  with_pages(() => check_concurrent("summer.scb -o album.html", "winter.scb -o album.html"))
}
