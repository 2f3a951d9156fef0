import ./packet { Side }
import ./paper_model

fn made(grade: Grade, grid: Grid, seed: Int) -> Puzzle {
  make(grade, grid, seed) else panic("no puzzle")
}

test "following the key with the plain model stacks the squares in order" {
  grade = each(Grade.all)
  (columns, rows) = each((3, 3), (4, 3), (3, 4), (4, 4))
  grid = Grid { columns, rows }
  puzzle = made(grade, grid, each(1..=2))
  expect puzzle.grade == grade and puzzle.sheet.grid == grid

  var paper = paper_model.flat(grid)
  for fold in puzzle.key { paper = paper.folded(fold) }
  expect paper.numbering() == puzzle.sheet.numbers
  expect paper_model.accordion_numberings(grid).has(puzzle.sheet.numbers) == (grade == :easy)
}

// The key's switches, its folds and its folds behind.
fn key_counts(grade: Grade, columns: Side, rows: Side, seed: Int) -> (Int, Int, Int) {
  key = made(grade, Grid { columns, rows }, seed).key
  (solver.turns(key), key.size, key.count(fold => fold.way == :behind))
}

test key_counts {
  :hard, 4, 4, 1   => (3, 6, 1)
  :medium, 3, 4, 1 => (2, 5, 1)
  :easy, 2, 2, 4   => (1, 2, 0)
  :hard, 4, 5, 1   => (5, 7, 1)
  :easy, 3, 3, 1   => (1, 4, 2)
}

// The counts were worked out by a separate program.
test "every sheet has just one grade" {
  sheets = explore.solvable_sheets(Grid { columns: 3, rows: 3 })
  grades = sheets.map(sheet => Grade.all.filter(grade => puzzle_from(sheet, grade, 0) is not none))
  expect sheets.size == 296
  expect grades.count(found => found == [Grade.easy]) == 8
  expect grades.count(found => found == [Grade.medium]) == 160
  expect grades.count(found => found == [Grade.hard]) == 128
}

test "a grid can be too small for a grade" {
  expect make(:easy, Grid { columns: 2, rows: 2 }, 1) is not none
  expect make(:medium, Grid { columns: 2, rows: 2 }, 1) is none
  expect make(:medium, Grid { columns: 2, rows: 3 }, 1) is not none
  expect make(:hard, Grid { columns: 2, rows: 5 }, 1) is none
}

test "any seed gives the same puzzle each time" (seed: Int) {
  grid = Grid { columns: 2, rows: 3 }
  expect made(:medium, grid, seed) == made(:medium, grid, seed)
}

test "seeds give varied puzzles that are more surprising than most" {
  grid = Grid { columns: 3, rows: 4 }
  all = explore.solvable_sheets(grid).filter_map(sheet => puzzle_from(sheet, :hard, 0))
  median = all.map(puzzle => puzzle.surprise()).sorted()[all.size / 2]
  picked = List.filled_by(20, seed => made(:hard, grid, seed))
  expect picked.all(puzzle => puzzle.surprise() >= median)
  expect Set.of(picked.map(puzzle => puzzle.sheet)).size >= 15
}
