// These tests run the real main on a simulated machine, with the real C code.
import server/scenarios { CommandResult, run_command, write_file }
import ./old_program { OldProgram }
import ./test_pages { varied_page }

fn with_pages(scene: fn()) {
  file = OldProgram.save(varied_page())
  scenarios.run(main, autostart: false, files: [("list.txt", "eggs")], () => {
    write_file("summer.scb", file)
    write_file("torn.scb", file[..40])
    scene()
  })
}

test "a sound page passes" with scenarios {
  with_pages(() => { expect run_command("summer.scb") == CommandResult {} })
}

test "every page that can't be used is named" with scenarios {
  with_pages(() => {
    expect run_command("torn.scb summer.scb gone.scb list.txt") == CommandResult {
      exit_code: 1,
      stderr: """
        caption-rescue: torn.scb: the file ends too soon
        caption-rescue: gone.scb: no such file or folder
        caption-rescue: list.txt: it isn't a scrapbook page

        """,
    }
  })
}

test "at least one page has to be named" with scenarios {
  with_pages(() => { expect run_command("").exit_code == 2 })
}
