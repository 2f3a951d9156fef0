// Grades sheets, and picks one that's surprising for its grade.
import random
import ./explore
import ./packet { Fold, Grid }
import ./sheet { Sheet }
import ./solver

pub table Grade | usual_grid: Grid {
  easy          | Grid { columns: 3, rows: 3 }
  medium        | Grid { columns: 3, rows: 4 }
  hard          | Grid { columns: 4, rows: 4 }
}

// A sheet is hard if even its plainest solution has this many switches.
const hard_switches = 3

// Taking the best of a few keeps the puzzles surprising, while different seeds still differ.
const shortlist_size = 8

pub type Puzzle {
  pub readonly grade: Grade,
  pub readonly seed: Int,
  pub readonly sheet: Sheet,
  pub readonly key: List<Fold>,
}
  claim @sheet.is_solved_by(@key)
  claim solver.is_plainest(@sheet, @key)
  claim @sheet.is_accordion() == (@grade == :easy)

  // These spell out the numbers that README.md gives, to catch a change to `hard_switches`.
  claim if @grade == :medium { 1 <= solver.switches(@key) <= 2 }
  claim if @grade == :hard {
    every folds: List<Fold> {
      if @sheet.is_solved_by(folds) { solver.switches(folds) >= 3 }
    }
  }

// All that's needed to make the puzzle again, and to match a sheet with its key.
pub fn Puzzle.label(self) -> Text { "{@grade.name} · {@sheet.grid} · seed {@seed}" }

// Makes a puzzle of the sheet, if it's of this grade.
pub fn puzzle_from(sheet: Sheet, grade: Grade, seed: Int) -> Puzzle? {
  claim if result is some(made) {
    made.sheet == sheet and made.grade == grade and made.seed == seed
  }

  if sheet.is_accordion() != (grade == :easy) { return none }

  key = solver.plainest_solution(sheet)
    else panic("a sheet that was made by folding has a solution")
  if not sheet.is_solved_by(key) { panic("the solver's folds put the sheet in order") }
  if (solver.count_switches(key) >= hard_switches) != (grade == :hard) { return none }

  proof solver.every_solution_switches(sheet, key)
  Puzzle { grade, seed, sheet, key }
}

// Switches make the folds unexpected, and scattered numbers hide them.
fn Puzzle.surprise(self) -> Int { solver.count_switches(@key) + @sheet.jumps() }

// Makes the puzzles of one grade and size. What it learns for one seed saves work for the next.
pub type Maker {
  pub readonly grade: Grade,
  pub readonly grid: Grid,
  sheets: List<Sheet>,
  is_other_grade: List<Bool>,  // for each sheet, as far as is known
  solved: Map<Int, Puzzle>,    // the puzzles that have been made, by their positions in `sheets`
}
  claim every sheet in @sheets { sheet.grid == @grid }
  claim every _, puzzle in @solved { puzzle.grade == @grade and puzzle.sheet.grid == @grid }

pub fn Maker.new(grade: Grade, grid: Grid) -> Maker {
  claim result.grade == grade and result.grid == grid

  sheets = explore.solvable_sheets(grid)
  Maker { grade, grid, is_other_grade: List.filled(sheets.size, false), sheets, solved: Map() }
}

// Makes a puzzle of one of the sheets, if it's of this grade. No sheet is solved twice.
fn Maker.puzzle_at(edit self, at: Int, seed: Int) -> Puzzle? {
  claim @grade == old @grade and @grid == old @grid
  claim if result is some(made) {
    made.grade == @grade and made.sheet.grid == @grid and made.seed == seed
  }

  if @is_other_grade[at] { return none }
  if @solved.get(at) is some(known) { return Puzzle { ..known, seed } }

  made = puzzle_from(@sheets[at], @grade, seed)
  if made is some(puzzle) { @solved[at] = puzzle } else { @is_other_grade[at] = true }
  made
}

// Returns none if the grid is too small to have a sheet of this grade.
pub fn Maker.make(edit self, seed: Int) -> Puzzle? {
  claim @grade == old @grade and @grid == old @grid
  claim if result is some(made) {
    made.grade == @grade and made.sheet.grid == @grid and made.seed == seed
  }

  var order = List.filled_by(@sheets.size, at => at), rng = random.new(seed)
  rng.shuffle(edit order)

  var shortlist = List<Puzzle>()
  for at in order {
    if @puzzle_at(at, seed) is some(puzzle) { shortlist.push(puzzle) }
    if shortlist.size == shortlist_size { break }
  }

  shortlist.max_by(puzzle => puzzle.surprise())
}

// The puzzle that a seed makes alone, or none if the grid has no sheet of this grade.
pub fn make(grade: Grade, grid: Grid, seed: Int) -> Puzzle? {
  claim if result is some(made) {
    made.grade == grade and made.sheet.grid == grid and made.seed == seed
  }

  var maker = Maker(grade, grid)
  maker.make(seed)
}
