// Chooses the puzzles for a whole party, letters them, and deals them to the guests.
import ./packet { Grid }
import ./puzzle { Grade, Maker, Puzzle }

pub type Guests = Int where 1 <= it <= 100, "must be from 1 to 100"

const seeds_to_try = 300

// A letter goes everywhere with its puzzle, so that no page can pair it with another.
pub type Entry { pub readonly letter: Text, pub readonly puzzle: Puzzle }

pub type Pack { pub readonly guests: Guests, pub readonly entries: List<Entry> }
  claim 1 <= @entries.size <= @guests

  // No two entries have the same sheet, or the same letter.
  claim every i, a in @entries, j, b in @entries {
    if i != j {
      a.puzzle.sheet.numbers != b.puzzle.sheet.numbers and a.letter != b.letter
    }
  }

// Whether the letters stand for this position, as a spreadsheet's do for a column.
spec fn is_letter_of(letters: [u8], position: Int) -> Bool {
  match letters {
    [only] => position == Int(only) - 'A'
    [first, second] => position == (Int(first) - 'A' + 1) * 26 + Int(second) - 'A'
    else => false
  }
}

// A to Z, and then AA, AB and so on.
fn letter(position: Int) -> Text {
  require 0 <= position < 100
  claim is_letter_of(result, position)

  var letters = ""
  if position >= 26 { letters.push('A' + u8(position / 26 - 1)) }
  letters.push('A' + u8(position % 26))
  letters
}

// Returns none if the grid is too small to have a sheet of this grade.
pub fn make(grade: Grade, grid: Grid, first_seed: Int, guests: Guests) -> Pack? {
  claim if result is some(pack) {
    pack.guests == guests
      and pack.entries[0].puzzle.seed == first_seed
      and every entry in pack.entries {
        entry.puzzle.grade == grade and entry.puzzle.sheet.grid == grid
      }
  }

  var maker = Maker(grade, grid), entries = List<Entry>()
  for tried in 0..seeds_to_try {
    invariant entries.size < guests
    invariant every at, entry in entries { is_letter_of(entry.letter, at) }

    seed = first_seed.checked_add(tried) else break
    puzzle = try maker.make(seed)
    if entries.any(kept => kept.puzzle.sheet.numbers == puzzle.sheet.numbers) { continue }

    entries.push(Entry { letter: letter(entries.size), puzzle })
    if entries.size == guests { break }
  }

  Pack { guests, entries }
}

// The position in `entries` of each guest's puzzle.
pub fn Pack.deal(self) -> List<Int> {
  claim result.size == @guests
  claim every guest, at in result { at == guest % @entries.size }

  // Nobody gets an earlier guest's puzzle until every one has been dealt.
  claim every guest in 0..@guests, earlier in 0..guest, at in 0..@entries.size {
    if result[earlier] == result[guest] { at < guest and result[at] == at }
  }

  List.filled_by(@guests, guest => guest % @entries.size)
}

// A line for each puzzle, which says how many guests get it.
pub fn Pack.summary(self) -> List<Text> {
  deal = @deal()
  var lines = List<Text>()
  for at, entry in @entries {
    sheets = deal.count(dealt => dealt == at).with_noun("sheet", "sheets")
    lines.push("{entry.letter}: seed {entry.puzzle.seed}, {sheets}")
  }

  lines
}
