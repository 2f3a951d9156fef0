// Puzzles and packs for the tests.
import random
import ./packet { Grid, Packet, Side }
import ./party { Guests, Pack }
import ./puzzle { Grade, Puzzle }
import ./sheet

pub fn puzzle_of(grade: Grade, columns: Side, rows: Side, seed: Int) -> Puzzle {
  puzzle.make(grade, Grid { columns, rows }, seed) else panic("no puzzle")
}

pub fn pack_of(grade: Grade, columns: Side, rows: Side, seed: Int, guests: Guests) -> Pack {
  party.make(grade, Grid { columns, rows }, seed, guests) else panic("no pack")
}

// The puzzle whose sheet some random folds solve, whatever its grade. This skips the search for
// every sheet, which is slow on 5x5.
pub fn folded_at_random(grid: Grid, seed: Int) -> Puzzle {
  var packet = Packet.flat(grid), rng = random.new(seed)
  while rng.choice(packet.possible_folds()) is some(fold) { packet = packet.folded(fold) }

  numbered = sheet.numbered_by(packet)
  [made] = Grade.all.filter_map(grade => puzzle.puzzle_from(numbered, grade, seed))
    else panic("a sheet has one grade")
  made
}

// Some puzzles whose keys have this many folds.
pub fn with_key_of(length: Int, grid: Grid, count: Int) -> List<Puzzle> {
  var found = List<Puzzle>()
  for seed in 0..1000 {
    made = folded_at_random(grid, seed)
    if made.key.size == length { found.push(made) }
    if found.size == count { return found }
  }

  panic("too few {grid} keys have {length} folds")
}
