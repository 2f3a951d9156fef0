// The command: reads the options, makes a puzzle and saves its pages.
import cli
import io
import ./drawing { Paper }
import ./key_page
import ./packet { Grid }
import ./puzzle { Grade, Puzzle }
import ./sheet_page

// Makes a sheet of numbered squares to fold into order, and saves it and its key in FOLDER as SVG.
data Options {
  folder: cli.File,
  grade: Grade = :medium,  // an accordion fold solves only the easy sheets
  size: Grid?,  // columns and rows, each from 2 to 5 (default: 3x3, 3x4 or 4x4, by grade)
  seed: Int?,  // the same seed makes the same puzzle (default: a random one)
  paper: Paper = :a4,  // the paper that you'll print on
}

Options is cli.Cli {
  folder as "FOLDER", grade as "--grade", size as "--size CxR", paper as "--paper"
}

// A seed that we choose is short, so that it's easy to copy from the page.
const chosen_seeds = 1_000_000

// Returns the files' names. They say which puzzle a page is from, so a run that's cut short can't
// leave one puzzle's front beside another's back.
fn save_pages(made: Puzzle, paper: Paper, folder: Path) -> List<Text> {
  // Nothing is removed or renamed, and success means that all three pages were saved.
  claim never uses files except [io.make_folders, io.save]
  claim io.save.calls.size <= 3
  claim if succeeds { io.save.calls.size == 3 and io.save never failed }

  pages = [
    ("front", sheet_page.draw(made, :front, paper)),
    ("back", sheet_page.draw(made, :back, paper)),
    ("key", key_page.draw(made, paper)),
  ]

  io.make_folders(folder)
  var names = List<Text>()
  for (page, svg) in pages {
    name = "{made.grade.name}-{made.sheet.grid}-{made.seed}-{paper.name}-{page}.svg"
    io.save("{folder}/{name}", svg)
    names.push(name)
  }

  names
}

fn main() -> u8 {
  // A run that's refused writes nothing.
  claim if result == 2 { save_pages never called }
  claim never uses files except [save_pages]

  // A print ends the program if its reader has gone, so none may come before a page is saved.
  claim before io.save(_, _) { Console.print never called }
  claim never uses Stdout except [Console.print, cli.read, cli.report]

  options = cli.read<Options>("fold-pages") catch e { return cli.report(e) }
  grid = options.size else options.grade.usual_grid
  seed = options.seed else Random.below(chosen_seeds)
  made = puzzle.make(options.grade, grid, seed) else return io.report(
    2,
    "fold-pages: no {grid} sheet is {options.grade.name}; try 3x3 or larger",
  )

  names = save_pages(made, options.paper, options.folder.path()) catch e {
    return io.report(1, "fold-pages: {e}")
  }

  for name in names { Console.print(name) }
  0
}
