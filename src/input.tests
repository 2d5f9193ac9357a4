// Pages and answers that are repeated or can't be used. with_pages is in main.tests.
import server/scenarios {
  CommandResult, main_host, read_file, read_file_bytes, run_command, write_file,
}
import ./test_pages { RefusesAll, at, page_of, text, varied_page, wedding_page }

test "a page that's named twice appears once" with scenarios {
  with_pages(() => {
    expect run_command("winter.scb ./winter.scb") == run_command("winter.scb")
  })
}

test "a page that's named again later keeps its first place, and a copy is another page"
    with scenarios {
  with_pages(() => {
    write_file("copy.scb", read_file_bytes("winter.scb") else panic("it was just written"))
    once_each = run_command("winter.scb summer.scb copy.scb")
    expect once_each.stdout.count(">Snow<") == 2
    expect run_command("winter.scb summer.scb winter.scb copy.scb") == once_each
  })
}

test "every page that can't be used is named, and no album is written" with scenarios {
  with_pages(() => {
    expect run_command("torn.scb summer.scb gone.scb list.txt -o album.html") == CommandResult {
      exit_code: 1,
      stderr: """
        caption-rescue: torn.scb: the file ends too soon
        caption-rescue: gone.scb: no such file or folder
        caption-rescue: list.txt: it isn't a scrapbook page
        caption-rescue: no album was written, since it would be missing text

        """,
    }

    expect read_file("album.html") == old_album
  })
}

test "a page that the old loader reads differently stops the album" with scenarios {
  out = each("", "-o album.html")
  with_pages(() => {
    OldProgram.load.answer_next(page_of([text("Snow", at(1, 0, 50, 10))]))
    expect run_command("winter.scb summer.scb {out}") == CommandResult {
      exit_code: 1,
      stderr: """
        caption-rescue: winter.scb: the loaders disagree about where object 1 is: new 50x10 at (0, 0) in layer 0, old 50x10 at (1, 0) in layer 0
        caption-rescue: no album was written, since it would be missing text

        """,
    }

    expect read_file("album.html") == old_album
  })
}

test "a page that only the old loader refuses stops the album" with scenarios {
  summer = OldProgram.save(varied_page())
  with OldProgram = RefusesAll {} {
    scenarios.run(main, autostart: false, files: [("summer.scb", summer)], () => {
      expect run_command("summer.scb") == CommandResult {
        exit_code: 1,
        stderr: """
          caption-rescue: summer.scb: only the old loader refuses it: no
          caption-rescue: no album was written, since it would be missing text

          """,
      }
    })
  }
}

test "every bad line is named, and nothing is written" with scenarios {
  (options, output) = each(("", "album"), ("-o album.html", "album"), ("--form -o new.txt", "form"))
  wedding = OldProgram.save(wedding_page())
  with_pages(() => {
    write_file("p1.scb", wedding)
    write_file(
      "answers.txt",
      """
        page "p1.scb"
        text 3 "The cake" = 5

        text 1 "Three tiers" = 2 3
        page "p0.scb"
        text 2 "August" = 1
        text 4 "High tide" =
        """,
    )
    expect run_command("p0.scb p1.scb --answers answers.txt {options}") == CommandResult {
      exit_code: 1,
      stderr: """
        caption-rescue: answers.txt: line 2: the page has no photo 5
        caption-rescue: answers.txt: line 4: the text is grouped with photo 2, so it has to stay there
        caption-rescue: answers.txt: line 7: on the page, text 4 is "Low tide"
        caption-rescue: no {output} was written, since the answers can't be followed

        """,
    }

    expect read_file("album.html") == old_album and read_file("new.txt") is none
  })
}

test "answers that can't be read stop the album" with scenarios {
  (file, reason) = each(("gone.txt", "no such file or folder"), ("list.txt", "access is denied"))
  with_pages(() => {
    main_host().edit_disk(disk => disk.denied = ["list.txt"])
    expect run_command("p0.scb --answers {file} -o album.html") == CommandResult {
      exit_code: 1,
      stderr: """
        caption-rescue: {file}: {reason}
        caption-rescue: no album was written, since the answers can't be followed

        """,
    }

    expect read_file("album.html") == old_album
  })
}
