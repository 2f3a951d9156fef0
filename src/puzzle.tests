import random
import ./packet { Side }
import ./paper_model
import ./samples { puzzle_of }

test "following the key with the plain model stacks the squares in order" {
  grade = each(Grade.all)
  (columns, rows) = each((3, 3), (4, 3), (3, 4), (4, 4))
  grid = Grid { columns, rows }
  puzzle = puzzle_of(grade, columns, rows, each(1..=2))
  expect puzzle.grade == grade and puzzle.sheet.grid == grid

  var paper = paper_model.flat(grid)
  for fold in puzzle.key { paper = paper.folded(fold) }
  expect paper.numbering() == puzzle.sheet.numbers
  expect paper_model.accordion_numberings(grid).has(puzzle.sheet.numbers) == (grade == :easy)
}

// The key's switches, its folds and its folds behind.
fn key_counts(grade: Grade, columns: Side, rows: Side, seed: Int) -> (Int, Int, Int) {
  key = puzzle_of(grade, columns, rows, seed).key
  (solver.count_switches(key), key.size, key.count(fold => fold.way == :behind))
}

test key_counts {
  :hard, 4, 4, 1   => (3, 6, 1)
  :medium, 3, 4, 1 => (2, 5, 1)
  :easy, 2, 2, 4   => (1, 2, 0)
  :hard, 4, 5, 1   => (5, 7, 1)
  :easy, 3, 3, 1   => (1, 4, 2)
}

fn grades_of(sheet: Sheet) -> List<Grade> {
  Grade.all.filter(grade => puzzle_from(sheet, grade, 0) is not none)
}

test "each sheet has the grade that it earns, however a guest folds it" {
  (columns, rows) =
    each((2, 2), (2, 3), (3, 2), (2, 4), (4, 2), (2, 5), (5, 2), (3, 3), (3, 4), (4, 3))
  grid = Grid { columns, rows }
  fewest = paper_model.fewest_switches(grid)
  accordions = paper_model.accordion_numberings(grid)
  sheets = explore.solvable_sheets(grid)
  expect sheets.size == fewest.size
  for sheet in sheets {
    switches = fewest.get(sheet.numbers) else panic("not in the model")
    earned: Grade = if accordions.has(sheet.numbers) {
      :easy
    } else if switches <= 2 {
      :medium
    } else {
      :hard
    }

    expect grades_of(sheet) == [earned]
  }
}

// How many sheets have just one grade, for easy, medium and hard, and how many there are in all.
fn grade_counts(columns: Side, rows: Side) -> (Int, Int, Int, Int) {
  grades = explore.solvable_sheets(Grid { columns, rows }).map(sheet => grades_of(sheet))
  (
    grades.count(found => found == [Grade.easy]),
    grades.count(found => found == [Grade.medium]),
    grades.count(found => found == [Grade.hard]),
    grades.size,
  )
}

// The counts were worked out by a separate program. slow/grades.stet has the three largest grids.
test grade_counts {
  3, 3 => (8, 160, 128, 296)
  3, 5 => (8, 2528, 6784, 9320)
  5, 3 => (8, 2528, 6784, 9320)
  4, 4 => (8, 2168, 10784, 12960)
}

test "a grid can be too small for a grade" {
  expect make(:easy, Grid { columns: 2, rows: 2 }, 1) is not none
  expect make(:medium, Grid { columns: 2, rows: 2 }, 1) is none
  expect make(:medium, Grid { columns: 2, rows: 3 }, 1) is not none
  expect make(:hard, Grid { columns: 2, rows: 5 }, 1) is none
}

test "any seed gives the same puzzle each time" (seed: Int) {
  expect puzzle_of(:medium, 2, 3, seed) == puzzle_of(:medium, 2, 3, seed)
}

test "seeds give varied puzzles that are more surprising than most" {
  grid = Grid { columns: 3, rows: 4 }
  all = explore.solvable_sheets(grid).filter_map(sheet => puzzle_from(sheet, :hard, 0))
  median = all.map(puzzle => puzzle.surprise()).sorted()[all.size / 2]
  picked = List.filled_by(20, seed => puzzle_of(:hard, grid.columns, grid.rows, seed))
  expect picked.all(puzzle => puzzle.surprise() >= median)
  expect Set.of(picked.map(puzzle => puzzle.sheet)).size >= 15
}

// Shuffles the sheets themselves, and remembers nothing.
fn made_plainly(grade: Grade, grid: Grid, seed: Int) -> Puzzle? {
  var sheets = explore.solvable_sheets(grid), rng = random.new(seed)
  rng.shuffle(edit sheets)
  of_grade = sheets.filter_map(sheet => puzzle_from(sheet, grade, seed))
  of_grade.first_items(8).max_by(puzzle => puzzle.surprise())
}

test "a seed's puzzle doesn't depend on the seeds that came before it" {
  grade = each(Grade.all)
  (columns, rows) = each((2, 2), (2, 5), (3, 3), (4, 3))
  grid = Grid { columns, rows }
  var maker = Maker(grade, grid)
  for seed in [3, 4, 5, -1, 0, Int.max_value(), Int.min_value(), 3] {
    expect maker.make(seed) == made_plainly(grade, grid, seed)
  }
}
