// The command: reads the options, makes a puzzle or a party pack, and saves its pages.
import cli
import io
import system
import ./drawing { Paper }
import ./heading
import ./key_page
import ./pack_files
import ./packet { Grid }
import ./party { Guests, Pack }
import ./puzzle { Grade, Puzzle }
import ./sheet_page

// Makes a sheet of numbered squares to fold into order, and saves it and its key in FOLDER as SVG.
data Options {
  folder: cli.File,
  grade: Grade = :medium,  // an accordion fold solves only the easy sheets
  size: Grid?,  // columns and rows, each from 2 to 5 (default: 3x3, 3x4 or 4x4, by grade)
  seed: Int?,  // the same seed makes the same puzzle (default: a random one)
  paper: Paper = :a4,  // the paper that you'll print on
  guests: Guests?,  // make a party pack for 1 to 100 guests instead, as two HTML files
  title: cli.AnyText?,  // head the pages with this, in 1 to 60 characters
}

Options is cli.Cli {
  folder as "FOLDER",
  grade as "--grade",
  size as "--size CxR",
  paper as "--paper",
  guests as "--guests N",
  title as "--title TEXT"
}

// A seed that we choose is short, so that it's easy to copy from the page.
const chosen_seeds = 1_000_000

fn name_stem(made: Puzzle, paper: Paper) -> Text {
  "{made.grade.name}-{made.sheet.grid}-{made.seed}-{paper.name}"
}

// Returns the files' names. They say which puzzle a page is from, so a run that's cut short can't
// leave one puzzle's front beside another's back.
fn save_pages(made: Puzzle, paper: Paper, title: Str, folder: Path) -> List<Text> {
  // Nothing is removed or renamed, and success means that all three pages were saved.
  claim never uses files except [io.make_folders, io.save]
  claim io.save.calls.size <= 3
  claim if succeeds { io.save.calls.size == 3 and io.save never failed }

  pages = [
    ("front", sheet_page.draw(made, :front, paper, title: title)),
    ("back", sheet_page.draw(made, :back, paper)),
    ("key", key_page.draw(made, paper, title: title)),
  ]

  io.make_folders(folder)
  var names = List<Text>()
  for (page, svg) in pages {
    name = "{name_stem(made, paper)}-{page}.svg"
    io.save("{folder}/{name}", svg)
    names.push(name)
  }

  names
}

// Returns the files' names, with the guests' first. They have all that decides the pack, so a run
// that's cut short can't leave one pack's sheets beside another's keys.
fn save_pack(pack: Pack, paper: Paper, title: Str, folder: Path) -> List<Text> {
  // Nothing is removed or renamed, and success means that both files were saved.
  claim never uses files except [io.make_folders, io.save]
  claim io.save.calls.size <= 2
  claim if succeeds { io.save.calls.size == 2 and io.save never failed }

  files = [
    ("guests", pack_files.for_guests(pack, paper, title)),
    ("host", pack_files.for_host(pack, paper, title)),
  ]

  io.make_folders(folder)
  var names = List<Text>()
  for (reader, html) in files {
    name = "{name_stem(pack.entries[0].puzzle, paper)}-for-{pack.guests}-{reader}.html"
    io.save("{folder}/{name}", html)
    names.push(name)
  }

  names
}

fn refuse_size(grade: Grade, grid: Grid) -> u8 {
  io.report(2, "fold-pages: no {grid} sheet is {grade.name}; try 3x3 or larger")
}

fn refuse_title() -> u8 {
  io.report(
    2,
    "fold-pages: --title must be 1 to 60 characters of UTF-8, not all spaces or invisible, and without control characters such as tabs, line breaks or direction overrides (U+202A to U+202E, U+2066 to U+2069)",
  )
}

fn main() -> u8 {
  // A run that's refused writes nothing.
  claim if result == 2 { save_pages never called and save_pack never called }
  claim never uses files except [save_pages, save_pack]

  // A print ends the program if its reader has gone, so none may come before a page is saved.
  claim before io.save(_, _) { Console.print never called }
  claim never uses Stdout except [Console.print, cli.read, cli.report]

  options = cli.read<Options>("fold-pages") catch e { return cli.report(e) }
  typed = options.title?.text() else heading.usual_title
  title = heading.read_title(system.raw_name_bytes(typed)) else return refuse_title()
  grid = options.size else options.grade.usual_grid
  seed = options.seed else Random.below(chosen_seeds)
  folder = options.folder.path()
  lines = {
    if options.guests is some(guests) {
      pack =
        party.make(options.grade, grid, seed, guests) else return refuse_size(options.grade, grid)
      save_pack(pack, options.paper, title, folder) + pack.summary()
    } else {
      made = puzzle.make(options.grade, grid, seed) else return refuse_size(options.grade, grid)
      save_pages(made, options.paper, title, folder)
    }
  } catch e {
    return io.report(1, "fold-pages: {e}")
  }

  for line in lines { Console.print(line) }
  0
}
