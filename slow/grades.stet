// Grades every sheet of the three largest grids. That takes minutes, so the gate doesn't run it:
//     stet build slow/grades.stet -o tmp/grades && tmp/grades
import parallel
import /src/explore
import /src/packet { Grid }
import /src/puzzle { Grade }

// The counts are for easy, medium and hard. They were worked out by a separate program, which folds
// at any crease and allows 1 at either end of the pile.
fn has_counts(grid: Grid, expected: [Int]) -> Bool {
  grades = parallel.map(explore.solvable_sheets(grid), sheet => {
    Grade.all.filter(grade => puzzle.puzzle_from(sheet, grade, 0) is not none)
  })

  counts = Grade.all.map(grade => grades.count(found => found == [grade]))
  Console.print("{grid}: {counts} of {grades.size} sheets, and expected {expected}")
  counts == expected and grades.size == expected.sum()
}

fn main() -> u8 {
  are_right = has_counts(Grid { columns: 4, rows: 5 }, [8, 8288, 77_888])
    and has_counts(Grid { columns: 5, rows: 4 }, [8, 8288, 77_888])
    and has_counts(Grid { columns: 5, rows: 5 }, [8, 30_592, 647_680])
  if are_right { 0 } else { 1 }
}
