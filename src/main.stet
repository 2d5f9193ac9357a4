// caption-rescue PAGE...
//
// Loads scrapbook pages, and checks each against the old loader.
import cli
import io
import system
import ./cross_check { Disagreement }
import ./loader { Damage }
import ./page { Page }

type PageFiles = List<cli.File> where it.size > 0

// Checks scrapbook pages against the old loader.
data Options { pages: PageFiles }

Options is cli.Cli { pages as "PAGE" }

fn complain(message: Str) { Log.line("caption-rescue: {system.unquoted_line(message)}") }

// If the page can't be used, this says why and returns none, so that one run names every such page.
fn read_page(file: cli.File) -> Page? {
  cross_check.load(io.read(file.path())) catch e {
    complain(match e {
      io.Error(error) => error.unquoted()
      Damage(damage) => "{file}: {damage.message}"
      Disagreement(disagreement) => "{file}: {disagreement.message}"
    })

    return none
  }
}

fn main() -> u8 {
  options = cli.read<Options>("caption-rescue") catch e { return cli.report(e) }
  pages = options.pages.filter_map(file => read_page(file))
  if pages.size < options.pages.size { 1 } else { 0 }
}
