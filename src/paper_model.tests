// A slow, plain model of paper for the tests. It keeps rows of piles and moves whole piles about,
// as hands would, and shares none of the packet's arithmetic.
import ./packet { Fold, Grid }

// `turn` is how far the print on the upper face is rotated, in degrees.
pub data Leaf { square: Int, shows_back: Bool = false, turn: Int = 0 }

pub data Paper { rows: List<List<List<Leaf>>> }  // Each pile is listed from the top down.

pub fn flat(grid: Grid) -> Paper {
  Paper {
    rows: List.filled_by(grid.rows, row => {
      List.filled_by(grid.columns, column => List.filled(1, Leaf {
        square: row * grid.columns + column,
      }))
    }),
  }
}

// Turns a pile over. Turning it like a calendar's page also leaves its print upside down.
fn turned_over(pile: [Leaf], turn: Int) -> List<Leaf> {
  pile.reversed().map(leaf => {
    Leaf { square: leaf.square, shows_back: not leaf.shows_back, turn: (leaf.turn + turn) % 360 }
  })
}

// Folds the first `depth` piles of a strip onto the rest.
fn fold_start(strip: [List<Leaf>], fold: Fold, turn: Int) -> List<List<Leaf>> {
  var rest = copy strip[fold.depth..]
  for i, pile in strip[..fold.depth].reversed() {
    flap = turned_over(pile, turn)
    rest[i] = if fold.way == :forward { flap + rest[i] } else { rest[i] + flap }
  }

  rest
}

fn transposed(rows: [List<List<Leaf>>]) -> List<List<List<Leaf>>> {
  List.filled_by(rows[0].size, column => rows.map(row => row[column]))
}

pub fn Paper.folded(self, fold: Fold) -> Paper {
  rows = match fold.edge {
    :left => @rows.map(row => fold_start(row, fold, 0))
    :right => @rows.map(row => fold_start(row.reversed(), fold, 0).reversed())
    :top => transposed(transposed(@rows).map(column => fold_start(column, fold, 180)))
    :bottom => transposed(transposed(@rows)
      .map(column => { fold_start(column.reversed(), fold, 180).reversed() }))
  }

  Paper { rows }
}

pub fn Paper.piles(self) -> List<List<Leaf>> { @rows.flat_map(row => row) }
