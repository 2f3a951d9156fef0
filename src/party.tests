import ./samples { pack_of }

test letter {
  0  => "A"
  25 => "Z"
  26 => "AA"
  27 => "AB"
  51 => "AZ"
  52 => "BA"
  99 => "CV"
}

// Tries the seeds in turn, making each one's puzzle alone, and keeps those whose fronts are new. It
// stops at one for each guest, after 300 seeds, or after the largest seed.
fn kept_plainly(grade: Grade, grid: Grid, first_seed: Int, guests: Int) -> List<Puzzle> {
  var kept = List<Puzzle>(), fronts = Set<List<Int>>(), seed = first_seed, tried = 0
  loop {
    alone = puzzle.make(grade, grid, seed) else return []
    tried += 1
    if fronts.add(alone.sheet.numbers) { kept.push(alone) }
    if kept.size == guests or tried == 300 or seed == Int.max_value() { return kept }
    seed += 1
  }
}

fn expect_keeps_plainly(grade: Grade, grid: Grid, seed: Int, guests: Guests) {
  kept = make(grade, grid, seed, guests).map(pack => pack.entries.map(entry => entry.puzzle))
  expect (kept else []) == kept_plainly(grade, grid, seed, guests)
}

test "keeps each new puzzle just as its seed makes it alone" {
  (columns, rows) = each((2, 2), (2, 4), (3, 3))
  seed = each(-2, Int.min_value(), Int.max_value() - 4, Int.max_value())
  expect_keeps_plainly(each(Grade.all), Grid { columns, rows }, seed, each(1, 7, 100))
}

test "any seed and any number of guests keep the right puzzles" (seed: Int, guests: Guests) {
  expect_keeps_plainly(:medium, Grid { columns: 2, rows: 3 }, seed, guests)
}

test "the 300th seed is tried, and the 301st isn't" {
  // No hard 3x3 seed from 12 to 311 makes the sheet of seed 312.
  expect pack_of(:hard, 3, 3, 13, 100).entries.last()?.puzzle.seed == 312
  expect pack_of(:hard, 3, 3, 12, 100).entries.last()?.puzzle.seed == 275
}

test "puzzles are dealt in order, starting again when they run out" {
  expect pack_of(:easy, 3, 3, 1, 3).deal() == [0, 1, 2]
  expect pack_of(:easy, 3, 3, 1, 11).deal() == [0, 1, 2, 3, 4, 5, 6, 7, 0, 1, 2]
  expect pack_of(:easy, 3, 3, Int.max_value(), 3).deal() == [0, 0, 0]
}

test "the summary says how many guests get each puzzle" {
  expect pack_of(:easy, 3, 3, Int.max_value() - 1, 3).summary()
    == ["A: seed 9223372036854775806, 2 sheets", "B: seed 9223372036854775807, 1 sheet"]
}
