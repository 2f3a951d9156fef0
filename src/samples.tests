// Puzzles of any size for the tests, without the search for every sheet, which is slow on 5x5.
import random
import ./packet { Grid, Packet }
import ./puzzle { Grade, Puzzle }
import ./sheet

// The puzzle whose sheet some random folds solve, whatever its grade.
pub fn folded_at_random(grid: Grid, seed: Int) -> Puzzle {
  var packet = Packet.flat(grid), rng = random.new(seed)
  while rng.choice(packet.possible_folds()) is some(fold) { packet = packet.folded(fold) }

  numbered = sheet.numbered_by(packet)
  [made] = Grade.all.filter_map(grade => puzzle.puzzle_from(numbered, grade, seed))
    else panic("a sheet has one grade")
  made
}
