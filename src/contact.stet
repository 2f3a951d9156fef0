// Which squares of a packet touch, and why they go on touching. The solver's proof rests on this.
part of packet

spec fn is_at(layer: Layer, column: Int, row: Int) -> Bool {
  layer.column.at == column and layer.row.at == row
}

spec fn is_above(a: Layer, b: Layer) -> Bool {
  is_at(a, b.column.at, b.row.at) and a.level > b.level
}

// Whether one square lies right on top of another, with no paper between them.
pub spec fn Packet.lies_on(self, upper: Int, lower: Int) -> Bool {
  a = @layers.get(upper) else return false
  b = @layers.get(lower) else return false
  is_above(a, b) and not any between in @layers { is_above(a, between) and is_above(between, b) }
}

// Whether `squares` are all those in one cell, from the top down.
pub spec fn Packet.is_pile(self, squares: [Int], column: Int, row: Int) -> Bool {
  are_in_cell = every square in squares {
    0 <= square < @layers.size and is_at(@layers[square], column, row)
  }

  has_all = every square, layer in @layers {
    if is_at(layer, column, row) { squares.has(square) }
  }

  are_in_cell and has_all and every lower in 0..squares.size, upper in 0..lower {
    @layers[squares[upper]].level > @layers[squares[lower]].level
  }
}

// Whether each of these squares lies right on the next.
pub spec fn Packet.is_stacked(self, squares: [Int]) -> Bool {
  every i in 1..squares.size { @lies_on(squares[i - 1], squares[i]) }
}

// The squares that touch in a finished packet are the neighbors in its pile.
pub proof fn touching_are_neighbors(packet: Packet, pile: [Int]) {
  require packet.is_one_pile(), packet.is_pile(pile, packet.columns.start, packet.rows.start)
  claim every upper in 0..packet.layers.size, lower in 0..packet.layers.size {
    if packet.lies_on(upper, lower) {
      any i in 1..pile.size { pile[i - 1] == upper and pile[i] == lower }
    }
  }
}

// A fold may turn over two squares that touch, but it never parts them.
pub proof fn fold_keeps_contacts(packet: Packet, fold: Fold) {
  require packet.can_fold(fold), packet.folded(fold) returns _
  claim every a in 0..packet.layers.size, b in 0..packet.layers.size {
    if packet.lies_on(a, b) {
      packet.folded(fold).lies_on(a, b) or packet.folded(fold).lies_on(b, a)
    }
  }
}

// How many squares are higher in the packet than this one.
pub spec fn Packet.squares_above(self, layer: Layer) -> Int {
  @layers.count(other => other.level > layer.level)
}

// A finished packet's pile lists every square just once, after all of those that are above it.
pub proof fn pile_counts_from_top(packet: Packet, pile: [Int]) {
  require packet.is_one_pile(), packet.is_pile(pile, packet.columns.start, packet.rows.start)
  claim pile.size == packet.layers.size
  claim every above, square in pile { packet.squares_above(packet.layers[square]) == above }

  prove every above, square in pile { packet.squares_above(packet.layers[square]) == above } by {
    position_counts_above(packet, pile, above)
  }

  spec bottom = pile[pile.size - 1]
  count_differs_at(
    packet.layers,
    bottom,
    _ => true,
    other => other.level > packet.layers[bottom].level,
  )
}

proof fn position_counts_above(packet: Packet, pile: [Int], above: Int) {
  require packet.is_one_pile(), packet.is_pile(pile, packet.columns.start, packet.rows.start)
  require 0 <= above < pile.size
  claim packet.squares_above(packet.layers[pile[above]]) == above
  decreases above

  spec level = packet.layers[pile[above]].level
  if above > 0 {
    position_counts_above(packet, pile, above - 1)
    spec upper = packet.layers[pile[above - 1]].level
    count_differs_at(
      packet.layers,
      pile[above - 1],
      other => other.level > level,
      other => other.level > upper,
    )
  }
}
