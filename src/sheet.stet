// The numbers that are printed on a sheet.
import ./packet { Fold, Grid, Packet, pile_counts_from_top, touching_are_neighbors }

pub type Sheet {
  pub readonly grid: Grid,
  pub readonly numbers: List<Int>,  // in the front's reading order, like a packet's layers
}
  claim @numbers.size == @grid.columns * @grid.rows

// Numbers the squares so that a finished packet reads 1, 2, 3 and so on from the top.
pub fn numbered_by(packet: Packet) -> Sheet {
  require packet.is_one_pile()
  claim result.grid == packet.grid and result.reads_from_top(packet)

  Sheet {
    grid: packet.grid,
    numbers: packet.layers.map(
      layer => 1 + packet.layers.count(other => other.level > layer.level)
    ),
  }
}

pub type Face = front | back

// The number that's seen at a column and a row of one face. The back is seen by turning the sheet
// over from left to right.
pub fn Sheet.number_at(self, face: Face, column: Int, row: Int) -> Int {
  require 0 <= column < @grid.columns and 0 <= row < @grid.rows

  front_column = match face {
    :front => column
    :back => @grid.columns - 1 - column
  }

  @numbers[row * @grid.columns + front_column]
}

// A square that's n columns from the left on the front is n from the right on the back.
pub proof fn both_faces_agree(sheet: Sheet, from_left: Size, from_right: Size, row: Size) {
  require from_left + 1 + from_right == sheet.grid.columns and row < sheet.grid.rows
  claim sheet.number_at(:front, from_left, row) == sheet.number_at(:back, from_right, row)
}

// Whether every two squares that touch have numbers that are one apart.
pub spec fn Sheet.touches_in_sequence(self, packet: Packet) -> Bool {
  every upper, a in @numbers, lower, b in @numbers {
    if packet.lies_on(upper, lower) { a == b + 1 or b == a + 1 }
  }
}

// What a guest is asked for: one pile, in which the square numbered n has n - 1 squares above it.
pub spec fn Sheet.reads_from_top(self, packet: Packet) -> Bool {
  packet.is_one_pile()
    and packet.layers.size == @numbers.size
    and every square, layer in packet.layers { @numbers[square] == 1 + packet.squares_above(layer) }
}

// Whether `packet` is a single pile that reads 1, 2, 3 and so on from the top, to the last square.
pub fn Sheet.is_in_order(self, packet: Packet) -> Bool {
  claim result == @reads_from_top(packet)
  claim if result { packet.is_one_pile() and @touches_in_sequence(packet) }

  if not packet.is_one_pile() { return false }
  pile = packet.pile(packet.columns.start, packet.rows.start)
  proof touching_are_neighbors(packet, pile)
  proof pile_counts_from_top(packet, pile)
  pile.map(square => @numbers[square]) == List.filled_by(@grid.squares(), above => above + 1)
}

// Whether these folds take `packet` the rest of the way. A recursive spec has to say that the code
// that it calls returns.
pub spec fn Sheet.is_finished_by(self, packet: Packet, folds: [Fold]) -> Bool {
  decreases folds.size

  fold = folds.first() else return @is_in_order(packet) returns _ and @is_in_order(packet)
  packet.can_fold(fold) returns _
    and packet.can_fold(fold)
    and packet.folded(fold) returns _
    and @is_finished_by(packet.folded(fold), folds[1..])
}

// Whether making these folds on the flat sheet stacks every square in order.
pub fn Sheet.is_solved_by(self, folds: [Fold]) -> Bool {
  claim result == @is_finished_by(Packet.flat(@grid), folds)

  var packet = Packet.flat(@grid)
  for at, fold in folds {
    invariant @is_finished_by(packet, folds[at..]) == @is_finished_by(Packet.flat(@grid), folds)

    if not packet.can_fold(fold) { return false }
    packet = packet.folded(fold)
  }

  @is_in_order(packet)
}

// Whether pleating the sheet one way and then the other solves it. That stacks the squares in the
// order of a snake that starts in a corner, so the first row or column is done before the second.
pub fn Sheet.is_accordion(self) -> Bool {
  rows = @numbers.chunks(@grid.columns).map(row => copy row)
  columns = List.filled_by(@grid.columns, column => rows.map(row => row[column]))
  [rows, rows.reversed(), columns, columns.reversed()].any(lines => is_snake(lines))
}

// Whether the numbers count up along the first line, back along the second, and so on.
fn is_snake(lines: [List<Int>]) -> Bool {
  var path = List<Int>(), runs_backward = lines[0][0] != 1
  for line in lines {
    path.extend(if runs_backward { line.reversed() } else { line })
    runs_backward = not runs_backward
  }

  path.is_sorted()
}

// How many numbers aren't beside the next one on the flat sheet. An accordion has none.
pub fn Sheet.jumps(self) -> Int {
  var count = 0
  for square, number in @numbers {
    next = @numbers.find(number + 1) else continue
    columns_apart = (square % @grid.columns - next % @grid.columns).abs()
    rows_apart = (square / @grid.columns - next / @grid.columns).abs()
    if columns_apart + rows_apart > 1 { count += 1 }
  }

  count
}
