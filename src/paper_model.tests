// A slow, plain model of paper for the tests. It keeps rows of piles and moves whole piles about,
// as hands would, and shares none of the packet's arithmetic.
import ./packet { Edge, Fold, Grid, Way }

// `turn` is how far the print on the upper face is rotated, in degrees.
pub data Leaf { square: Int, shows_back: Bool = false, turn: Int = 0 }

pub data Paper { rows: List<List<List<Leaf>>> }  // Each pile is listed from the top down.

pub fn flat(grid: Grid) -> Paper {
  Paper {
    rows: List.filled_by(grid.rows, row => {
      List.filled_by(grid.columns, column => List.filled(1, Leaf {
        square: row * grid.columns + column,
      }))
    }),
  }
}

// Turns a pile over. Turning it like a calendar's page also leaves its print upside down.
fn turned_over(pile: [Leaf], turn: Int) -> List<Leaf> {
  pile.reversed().map(leaf => {
    Leaf { square: leaf.square, shows_back: not leaf.shows_back, turn: (leaf.turn + turn) % 360 }
  })
}

// Folds the first `depth` piles of a strip onto the rest.
fn fold_start(strip: [List<Leaf>], fold: Fold, turn: Int) -> List<List<Leaf>> {
  var rest = copy strip[fold.depth..]
  for i, pile in strip[..fold.depth].reversed() {
    flap = turned_over(pile, turn)
    rest[i] = if fold.way == :forward { flap + rest[i] } else { rest[i] + flap }
  }

  rest
}

fn transposed(rows: [List<List<Leaf>>]) -> List<List<List<Leaf>>> {
  List.filled_by(rows[0].size, column => rows.map(row => row[column]))
}

pub fn Paper.folded(self, fold: Fold) -> Paper {
  rows = match fold.edge {
    :left => @rows.map(row => fold_start(row, fold, 0))
    :right => @rows.map(row => fold_start(row.reversed(), fold, 0).reversed())
    :top => transposed(transposed(@rows).map(column => fold_start(column, fold, 180)))
    :bottom => transposed(transposed(@rows)
      .map(column => { fold_start(column.reversed(), fold, 180).reversed() }))
  }

  Paper { rows }
}

pub fn Paper.piles(self) -> List<List<Leaf>> { @rows.flat_map(row => row) }

// The number that each square needs for a finished packet to read in order.
pub fn Paper.numbering(self) -> List<Int> {
  [pile] = @piles() else panic("the packet isn't finished")
  var numbers = List.filled(pile.size, 0)
  for above, leaf in pile { numbers[leaf.square] = above + 1 }
  numbers
}

// Every fold that the paper allows, including a fold in half from either edge.
pub fn Paper.every_fold(self) -> List<Fold> {
  var folds = List<Fold>()
  for edge in Edge.all {
    size = if edge is :left | :right { @rows[0].size } else { @rows.size }
    for depth in 1..=size / 2 {
      for way in Way.all { folds.push(Fold { edge, depth, way }) }
    }
  }

  folds
}

// Every series of folds that finishes the packet, with the numbering that it solves.
pub fn Paper.every_ending(self) -> List<(List<Fold>, List<Int>)> {
  if @piles().size == 1 { return [([], @numbering())] }
  @every_fold().flat_map(fold => {
    @folded(fold).every_ending().map(((rest, numbers)) => ([fold] + rest, numbers))
  })
}

// Folds one column or row at a time from `edge`, forward and behind by turns.
fn Paper.pleated(self, edge: Edge, first_way: Way) -> Paper {
  fold = Fold { edge, depth: 1, way: first_way }
  if not @every_fold().has(fold) { return self }
  @folded(fold).pleated(edge, if first_way == :forward { :behind } else { :forward })
}

// The numberings that are solved by pleating the sheet one way and then the other.
pub fn accordion_numberings(grid: Grid) -> Set<List<Int>> {
  var found = Set<List<Int>>()
  for first in Edge.all {
    for second in Edge.all.filter(edge => edge.axis != first.axis) {
      for first_way in Way.all {
        for second_way in Way.all {
          _ = found.add(
            flat(grid).pleated(first, first_way).pleated(second, second_way).numbering()
          )
        }
      }
    }
  }

  found
}
