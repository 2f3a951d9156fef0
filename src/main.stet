// The command: reads the options, makes a puzzle or a party pack, and saves its pages.
import cli
import io
import system
import ./drawing { Paper }
import ./heading
import ./key_page
import ./pack_files
import ./packet { Grid }
import ./party { Guests, Pack }
import ./puzzle { Grade, Puzzle }
import ./sheet_page

// Makes a sheet of numbered squares to fold into order, and saves it and its key in FOLDER as SVG.
data Options {
  folder: cli.File,
  grade: Grade = :medium,  // an accordion fold solves only the easy sheets
  size: Grid?,  // columns and rows, each from 2 to 5 (default: 3x3, 3x4 or 4x4, by grade)
  seed: Int?,  // the same seed makes the same puzzle (default: a random one)
  paper: Paper = :a4,  // the paper that you'll print on
  guests: Guests?,  // make a party pack for 1 to 100 guests instead, as two HTML files
  title: cli.AnyText?,  // head the pages with this, in 1 to 60 characters
}

Options is cli.Cli {
  folder as "FOLDER",
  grade as "--grade",
  size as "--size CxR",
  paper as "--paper",
  guests as "--guests N",
  title as "--title TEXT"
}

const command_name: Literal = "fold-pages"

// A seed that we choose is short, so that it's easy to copy from the page.
const chosen_seeds = 1_000_000

fn name_stem(made: Puzzle, paper: Paper) -> Text {
  "{made.grade.name}-{made.sheet.grid}-{made.seed}-{paper.name}"
}

data File { name: Text, contents: Text }

// The names say which puzzle a page is from, so a run that's cut short can't leave one puzzle's
// front beside another's back.
fn files_of_puzzle(made: Puzzle, paper: Paper, title: Str) -> List<File> {
  claim result.size == 3

  stem = name_stem(made, paper)
  [
    File { name: "{stem}-front.svg", contents: sheet_page.draw(made, :front, paper, title: title) },
    File { name: "{stem}-back.svg", contents: sheet_page.draw(made, :back, paper) },
    File { name: "{stem}-key.svg", contents: key_page.draw(made, paper, title: title) },
  ]
}

// The names have all that decides the pack, so a run that's cut short can't leave one pack's sheets
// beside another's keys.
fn files_of_pack(pack: Pack, paper: Paper, title: Str) -> List<File> {
  claim result.size == 2

  stem = "{name_stem(pack.entries[0].puzzle, paper)}-for-{pack.guests}"
  [
    File { name: "{stem}-guests.html", contents: pack_files.for_guests(pack, paper, title) },
    File { name: "{stem}-host.html", contents: pack_files.for_host(pack, paper, title) },
  ]
}

fn save(files: [File], folder: Path) {
  // Nothing is removed or renamed, and success means that every file was saved.
  claim never uses files except [io.make_folders, io.save]
  claim io.save.calls.size <= files.size
  claim if succeeds { io.save.calls.size == files.size and io.save never failed }

  io.make_folders(folder)
  for file in files { io.save("{folder}/{file.name}", file.contents) }
}

fn refuse_size(grade: Grade, grid: Grid) -> u8 {
  io.report(2, "{command_name}: no {grid} sheet is {grade.name}; try 3x3 or larger")
}

fn refuse_title() -> u8 {
  io.report(
    2,
    "{command_name}: --title must be 1 to 60 characters of UTF-8, not all spaces or invisible, and without control characters such as tabs, line breaks or direction overrides (U+202A to U+202E, U+2066 to U+2069)",
  )
}

// A lone puzzle has three pages, and a pack has two files.
spec fn files_due(options: Options) -> Int {
  if options.guests is none { 3 } else { 2 }
}

// Returns the exit code.
fn run(options: Options) -> u8 {
  // No more files are saved than are due, and success means that they all were.
  claim io.save.calls.size <= files_due(options)
  claim if result == 0 {
    io.save.calls.size == files_due(options) and io.save never failed
  }

  typed = options.title?.text() else heading.usual_title
  title = heading.read_title(system.raw_name_bytes(typed)) else return refuse_title()
  grade = options.grade
  grid = options.size else grade.usual_grid
  seed = options.seed else Random.below(chosen_seeds)
  (files, summary) = if options.guests is some(guests) {
    pack = party.make(grade, grid, seed, guests) else return refuse_size(grade, grid)
    (files_of_pack(pack, options.paper, title), pack.summary())
  } else {
    made = puzzle.make(grade, grid, seed) else return refuse_size(grade, grid)
    (files_of_puzzle(made, options.paper, title), List<Text>())
  }

  save(files, options.folder.path()) catch e { return io.report(1, "{command_name}: {e}") }
  for file in files { Console.print(file.name) }
  for line in summary { Console.print(line) }
  0
}

fn main() -> u8 {
  // A run that's refused writes nothing.
  claim if result == 2 { save never called }
  claim never uses files except [save]

  // A print ends the program if its reader has gone, so none may come before a page is saved.
  claim before io.save(_, _) { Console.print never called }
  claim never uses Stdout except [Console.print, cli.read, cli.report]

  options = cli.read<Options>(command_name) catch e { return cli.report(e) }
  run(options)
}
