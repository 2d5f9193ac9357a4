// Reads the pages and the answers that the command line names.
part of main

spec fn loaders_agree(file: cli.File, page: Page) -> Bool {
  any read_page_file(asked) returned contents {
    identical(asked, file)
      and (any loader.load(given) returned new_page { given == contents and new_page == page })
      and any OldProgram.load(given) returned old_page { given == contents and old_page == page }
  }
}

spec fn has_file_at(files: [cli.File], device: Int, inode: Int) -> Bool {
  any io.stat(asked) returned found {
    found is some(stat)
      and stat.device == device
      and stat.inode == inode
      and any file in files { asked == file.path() }
  }
}

// Whether it's one of these files, by its name or by what the system said of it.
spec fn is_among(files: [cli.File], file: cli.File) -> Bool {
  (any other in files { identical(other, file) }) or any io.stat(asked) returned found {
    asked == file.path() and found is some(stat) and has_file_at(files, stat.device, stat.inode)
  }
}

// Leaves out a file that was already named, as by two wildcards, so that its text isn't repeated.
fn distinct_files(files: [cli.File]) -> List<cli.File> {
  // No page is lost: a name is only dropped if the system says that it's the same file as one
  // that's kept.
  claim every file in files { is_among(result, file) }

  var seen = Set<(Int, Int)>(), kept = List<cli.File>()
  for file in files {
    invariant every device: Int, inode: Int {
      if seen.has((device, inode)) { has_file_at(kept, device, inode) }
    }

    // A file that can't be looked at is kept, and reading it then reports why.
    found = io.stat(file.path()) catch _ { none }
    if found is some(stat) {
      if seen.has((stat.device, stat.inode)) { continue }
      seen.add((stat.device, stat.inode))
    }

    kept.push(file)
  }

  kept
}

fn read_page_file(file: cli.File) -> List<u8> {
  claim if succeeds {
    any io.read(from, _) returned contents { from == file.path() and contents == result }
  }

  io.read(file.path())
}

// If the page can't be used, this says why and returns none, so that one run names every such page.
fn read_page(file: cli.File) -> NamedPage? {
  claim if result is some(named) { loaders_agree(file, named.page) }

  page = cross_check.load(read_page_file(file)) catch e {
    complain(match e {
      io.Error(error) => error.unquoted()
      Damage(damage) => "{file}: {damage.message}"
      Disagreement(disagreement) => "{file}: {disagreement.message}"
    })

    return none
  }

  NamedPage("{file}", page)
}

// Leaves out the pages that can't be used.
fn read_pages(files: [cli.File]) -> List<NamedPage> {
  claim result.size <= files.size
  claim if result.size == files.size {
    every at, file in files { loaders_agree(file, result[at].page) }
  }

  var pages = List<NamedPage>()
  for at, file in files {
    invariant if pages.size == at {
      every done in 0..at { loaders_agree(files[done], pages[done].page) }
    }

    if read_page(file) is some(named) { pages.push(named) }
  }

  pages
}

// If the answers can't be used, this says why and returns none.
fn read_answers(file: cli.File?, pages: [NamedPage]) -> List<Answers>? {
  claim if result is some(found) { are_answers_for(pages, found) }
  claim if result is some(found) and file is some(named) {
    any io.read(from, _) returned contents {
      from == named.path() and any answers_file.parse(given, _) returned parsed {
        given == contents and identical(parsed, found)
      }
    }
  }

  claim if file is none {
    result is some(found) and found.all(given => given.is_empty())
  }

  named = file else return List.filled(pages.size, Answers())
  answers_file.parse(io.read(named.path()), pages) catch e {
    match e {
      io.Error(error) => complain(error.unquoted())
      BadAnswers(bad) => for line in bad.lines {
        complain("{named}: line {line.number}: {line.reason}")
      }
    }

    return none
  }
}
