// Saves or prints the album or the form, and decides what it may replace at --out.
part of main

fn deliver(options: Options, fill: fn(fn([u8]) fails io.Error) fails io.Error) {
  target = options.out?.path()
  if target is some(path) { check_out_path(path, options) }
  io.save_or_print(target, fill)
}

// The reasons why nothing may be saved at --out.
table Clash     | message: Str {
  answers       | "--out names the answers that are being read"
  existing_file | "--out names an existing file, which a form never replaces"
  page          | "--out names a scrapbook page"
  not_an_album  | "--out names a file that isn't an album, which an album never replaces"
}

// Fails if saving here would lose anything but an earlier album. A file can clash in several ways
// and only the first is reported, so the order of the checks picks the message.
fn check_out_path(path: Path, options: Options) {
  // Nothing is saved over the answers that are being read.
  claim if succeeds and options.answers is some(being_read) {
    last io.is_same_file(first, second) returned false
      and first == path
      and second == being_read.path()
  }

  // A form replaces no regular file.
  claim if succeeds and options.form { found_no_file(path) }

  // Nothing is saved over a page.
  claim if succeeds { found_no_file(path) or found_no_page(path) }

  // A regular file is only replaced if it's empty or begins as an album does.
  claim if succeeds { is_standard_stream(path) or found_nothing_to_lose(path) }

  if options.answers is some(named) and io.is_same_file(path, named.path()) { fail Clash.answers }

  stat = io.stat(path) else return
  if stat.kind is not :file { return }
  if options.form { fail Clash.existing_file }

  // This goes by the contents, since `--out *.scb` names a page that isn't one of the inputs.
  file = io.open(path)
  if begins_with(file, loader.magic) { fail Clash.page }

  loses_nothing =
    is_standard_stream(path) or stat.size == 0 or begins_with(file, render.album_start.text())
  if not loses_nothing { fail Clash.not_an_album }
}

fn begins_with(file: io.File, start: [u8]) -> Bool { file.read_exact(0, start.size) == start }

// These are written to and never replaced, even if the shell has sent them to a regular file.
fn is_standard_stream(path: Path) -> Bool {
  path.display() is "/dev/stdout" | "/dev/fd/1" | "/proc/self/fd/1" | "/dev/stderr" | "/dev/fd/2"
    | "/proc/self/fd/2"
}

spec fn found_no_file(path: Path) -> Bool {
  any io.stat(asked) returned found {
    asked == path and not (found is some(entry) and entry.kind is :file)
  }
}

// This and the next spell out a file's first bytes, to catch a slip in the code's constants.
spec fn found_no_page(path: Path) -> Bool {
  any io.File.read_exact(file, at, size) returned start {
    file.name == path.display() and at == 0 and size == 4 and start != some("SCRP".bytes)
  }
}

spec fn found_nothing_to_lose(path: Path) -> Bool {
  found_no_file(path)
    or (any io.stat(asked) returned found {
      asked == path and found is some(stat) and stat.size == 0
    })
    or any io.File.read_exact(file, at, _) returned start {
      file.name == path.display() and at == 0 and start == some("<!doctype html>".bytes)
    }
}
