// A sheet of paper as it's folded: where each square lies, how high, and which way it faces.
//
// The packet sits in a lattice of columns, rows and levels. A fold is a half turn of the flap about
// a hinge that runs just above or just below all of the paper, so it mirrors the flap in two of the
// three directions. Folding spreads the levels out, and only their order within a pile matters.
part physics, contact

pub type Side = Int where 2 <= it <= 5
pub data Grid { columns: Side, rows: Side }

pub fn Grid.squares(self) -> Size { @columns * @rows }

pub Grid is Shown {
  fn text(self) -> Text { "{@columns}x{@rows}" }
}

pub Grid is FromText {
  misfit = "must be COLUMNSxROWS, such as 3x4, with each from 2 to 5"

  fn read(text: Str) -> Grid? {
    (columns, some(rows)) = text.cut('x') else return none
    Grid { columns: try Side.of(try columns.to_int()), rows: try Side.of(try rows.to_int()) }
  }
}

pub type Axis = across | down

pub table Edge | axis: Axis | is_start: Bool {
  left         | :across    | true
  right        | :across    | false
  top          | :down      | true
  bottom       | :down      | false
}

// A flap that's folded forward lands on top of the packet.
pub type Way = forward | behind

pub type Depth = Int where 1 <= it <= 2

// Turns the `depth` columns or rows that are nearest to `edge`, with all of their layers.
pub data Fold { edge: Edge, depth: Depth, way: Way }

// This order decides which sheet a seed gives, so it mustn't change.
const all_folds: List<Fold> = Edge.all.flat_map(edge => {
  [1, 2].flat_map(depth => Way.all.map(way => Fold { edge, depth, way }))
})

// The cells from `start` up to, but not including, `end`. Line n runs just before cell n.
pub data Span { start: Int, end: Int }

pub fn Span.size(self) -> Int { @end - @start }
pub fn Span.has(self, cell: Int) -> Bool { @start <= cell < @end }

// A square's position along one axis. `home` is where it was on the flat sheet.
pub data Place { home: Int, at: Int, is_reversed: Bool }

// One square of the sheet. Higher levels are nearer to the person who is folding.
pub data Layer { column: Place, row: Place, level: Int }

pub fn Layer.along(self, axis: Axis) -> Place {
  match axis {
    :across => @column
    :down => @row
  }
}

pub fn Layer.shows_back(self) -> Bool { @column.is_reversed != @row.is_reversed }

// The back is printed to read upright when the sheet is turned over from left to right.
pub fn Layer.is_upside_down(self) -> Bool { @row.is_reversed }

// What a fold turns about: a line of the lattice along `edge`, at a height between two levels.
data Hinge { edge: Edge, line: Int, height: Int }

fn mirror(cell: Int, line: Int) -> Int { 2 * line - 1 - cell }

fn Place.mirrored(self, line: Int) -> Place {
  Place { home: @home, at: mirror(@at, line), is_reversed: not @is_reversed }
}

fn Layer.after(self, hinge: Hinge) -> Layer {
  is_in_flap = (@along(hinge.edge.axis).at < hinge.line) == hinge.edge.is_start
  if not is_in_flap { return self }

  level = mirror(@level, hinge.height)
  match hinge.edge.axis {
    :across => Layer { column: @column.mirrored(hinge.line), row: @row, level }
    :down => Layer { column: @column, row: @row.mirrored(hinge.line), level }
  }
}

pub type Packet {
  pub readonly grid: Grid,
  pub readonly columns: Span,
  pub readonly rows: Span,
  levels: Span,
  pub readonly layers: List<Layer>,  // one for each square, in the flat sheet's reading order
}
  // No square is lost, repeated or left outside the packet.
  claim @layers.size == @grid.columns * @grid.rows
  claim every square, layer in @layers {
    layer.column.home == square % @grid.columns and layer.row.home == square / @grid.columns
  }
  claim every layer in @layers { is_within(layer, @columns, @rows, @levels) }

  // The paper isn't torn, and never meets or passes through itself.
  claim every a in @layers, b in @layers { are_apart(a, b) }
  claim every a in @layers, b in @layers { is_untorn(:across, a, b) and is_untorn(:down, a, b) }
  claim every a in @layers, b in @layers, c in @layers, d in @layers {
    not joints_cross(:across, a, b, c, d) and not joints_cross(:down, a, b, c, d)
  }

pub fn Packet.flat(grid: Grid) -> Packet {
  Packet {
    grid,
    columns: Span { start: 0, end: grid.columns },
    rows: Span { start: 0, end: grid.rows },
    levels: Span { start: 0, end: 1 },
    layers: List.filled_by(grid.squares(), square => {
      Layer {
        column: unmoved(square % grid.columns),
        row: unmoved(square / grid.columns),
        level: 0,
      }
    }),
  }
}

fn unmoved(home: Int) -> Place { Place { home, at: home, is_reversed: false } }

pub fn Packet.span(self, axis: Axis) -> Span {
  match axis {
    :across => @columns
    :down => @rows
  }
}

pub fn Packet.is_one_pile(self) -> Bool { @columns.size() == 1 and @rows.size() == 1 }

// The flap is never the larger part. Folding that would give the same packet, turned over.
pub fn Packet.can_fold(self, fold: Fold) -> Bool { 2 * fold.depth <= @span(fold.edge.axis).size() }

// A fold in half is listed from both edges, since they leave the packet different ways up.
pub fn Packet.possible_folds(self) -> List<Fold> {
  claim every fold: Fold { result.has(fold) == @can_fold(fold) }

  all_folds.filter(fold => @can_fold(fold))
}

// The line of the lattice that `fold` creases.
pub fn Packet.crease(self, fold: Fold) -> Int {
  span = @span(fold.edge.axis)
  if fold.edge.is_start { span.start + fold.depth } else { span.end - fold.depth }
}

pub fn Packet.folded(self, fold: Fold) -> Packet {
  require @can_fold(fold)

  line = @crease(fold)
  span = @span(fold.edge.axis)
  kept = if fold.edge.is_start { Span { ..span, start: line } } else { Span { ..span, end: line } }
  (height, levels) = match fold.way {
    :forward => (@levels.end, Span { ..@levels, end: @levels.end + @levels.size() })
    :behind => (@levels.start, Span { ..@levels, start: @levels.start - @levels.size() })
  }

  hinge = Hinge { edge: fold.edge, line, height }
  Packet {
    grid: @grid,
    columns: if fold.edge.axis == :across { kept } else { @columns },
    rows: if fold.edge.axis == :down { kept } else { @rows },
    levels,
    layers: @layers.map(layer => layer.after(hinge)),
  }
}

// The squares that lie in one cell, from the top down, as positions in `layers`.
pub fn Packet.pile(self, column: Int, row: Int) -> List<Int> {
  claim @is_pile(result, column, row)

  var squares = List<Int>()
  for square, layer in @layers {
    invariant every other in squares { 0 <= other < square and is_at(@layers[other], column, row) }
    invariant every other in 0..square {
      if is_at(@layers[other], column, row) { squares.has(other) }
    }

    invariant every i in 0..squares.size, j in 0..squares.size {
      if i != j { @layers[squares[i]].level != @layers[squares[j]].level }
    }

    if layer.column.at == column and layer.row.at == row { squares.push(square) }
  }

  squares.sort_by(square => -@layers[square].level)
  squares
}

// Every pile, in reading order.
pub fn Packet.piles(self) -> List<List<Int>> {
  claim every pile in result { @is_stacked(pile) }

  var piles = List<List<Int>>()
  for row in @rows.start..@rows.end {
    for column in @columns.start..@columns.end { piles.push(@pile(column, row)) }
  }

  piles
}
