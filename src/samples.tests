// Puzzles of any size for the tests, without the search for every sheet, which is slow on 5x5.
import random
import ./packet { Grid, Packet }
import ./puzzle { Grade, Puzzle }
import ./sheet

// The puzzle whose sheet some random folds solve, whatever its grade.
pub fn folded_at_random(grid: Grid, seed: Int) -> Puzzle {
  var packet = Packet.flat(grid), rng = random.new(seed)
  while rng.choice(packet.possible_folds()) is some(fold) { packet = packet.folded(fold) }

  numbered = sheet.numbered_by(packet)
  [made] = Grade.all.filter_map(grade => puzzle.puzzle_from(numbered, grade, seed))
    else panic("a sheet has one grade")
  made
}

// Some puzzles whose keys have this many folds.
pub fn with_key_of(length: Int, grid: Grid, count: Int) -> List<Puzzle> {
  var found = List<Puzzle>()
  for seed in 0..1000 {
    made = folded_at_random(grid, seed)
    if made.key.size == length { found.push(made) }
    if found.size == count { return found }
  }

  panic("too few {grid} keys have {length} folds")
}
