// A slow, plain model of paper for the tests. It keeps rows of piles and moves whole piles about,
// as hands would, and shares none of the packet's arithmetic.
import ./packet { Edge, Fold, Grid, Way }

// `rotation` is how far the print on the upper face is rotated, in degrees.
pub data Leaf { square: Int, shows_back: Bool = false, rotation: Int = 0 }

pub data Paper { rows: List<List<List<Leaf>>> }  // Each pile is listed from the top down.

pub fn flat(grid: Grid) -> Paper {
  Paper {
    rows: List.filled_by(grid.rows, row => {
      List.filled_by(grid.columns, column => List.filled(1, Leaf {
        square: row * grid.columns + column,
      }))
    }),
  }
}

// Turns a pile over. Turning it like a calendar's page also leaves its print upside down.
fn turned_over(pile: [Leaf], rotation: Int) -> List<Leaf> {
  pile.reversed().map(leaf => {
    Leaf {
      square: leaf.square,
      shows_back: not leaf.shows_back,
      rotation: (leaf.rotation + rotation) % 360,
    }
  })
}

// Folds the first `depth` piles of a strip onto the rest.
fn fold_start(strip: [List<Leaf>], fold: Fold, rotation: Int) -> List<List<Leaf>> {
  var rest = copy strip[fold.depth..]
  for i, pile in strip[..fold.depth].reversed() {
    flap = turned_over(pile, rotation)
    rest[i] = if fold.way == :forward { flap + rest[i] } else { rest[i] + flap }
  }

  rest
}

fn transposed(rows: [List<List<Leaf>>]) -> List<List<List<Leaf>>> {
  List.filled_by(rows[0].size, column => rows.map(row => row[column]))
}

pub fn Paper.folded(self, fold: Fold) -> Paper {
  rows = match fold.edge {
    :left => @rows.map(row => fold_start(row, fold, 0))
    :right => @rows.map(row => fold_start(row.reversed(), fold, 0).reversed())
    :top => transposed(transposed(@rows).map(column => fold_start(column, fold, 180)))
    :bottom => transposed(transposed(@rows)
      .map(column => { fold_start(column.reversed(), fold, 180).reversed() }))
  }

  Paper { rows }
}

pub fn Paper.piles(self) -> List<List<Leaf>> { @rows.flat_map(row => row) }

// The number that each square needs for a finished packet to read in order.
pub fn Paper.numbering(self) -> List<Int> {
  [pile] = @piles() else panic("the packet isn't finished")
  var numbers = List.filled(pile.size, 0)
  for above, leaf in pile { numbers[leaf.square] = above + 1 }
  numbers
}

// Every fold that the paper allows, including a fold in half from either edge.
pub fn Paper.every_fold(self) -> List<Fold> {
  var folds = List<Fold>()
  for edge in Edge.all {
    size = if edge is :left | :right { @rows[0].size } else { @rows.size }
    for depth in 1..=size / 2 {
      for way in Way.all { folds.push(Fold { edge, depth, way }) }
    }
  }

  folds
}

// Every series of folds that finishes the packet, with the numbering that it solves.
pub fn Paper.every_ending(self) -> List<(List<Fold>, List<Int>)> {
  if @piles().size == 1 { return [([], @numbering())] }
  @every_fold().flat_map(fold => {
    @folded(fold).every_ending().map(((rest, numbers)) => ([fold] + rest, numbers))
  })
}

// Folds one column or row at a time from `edge`, forward and behind by turns.
fn Paper.pleated(self, edge: Edge, first_way: Way) -> Paper {
  fold = Fold { edge, depth: 1, way: first_way }
  if not @every_fold().has(fold) { return self }
  @folded(fold).pleated(edge, if first_way == :forward { :behind } else { :forward })
}

// The numberings that are solved by pleating the sheet one way and then the other.
pub fn accordion_numberings(grid: Grid) -> Set<List<Int>> {
  var found = Set<List<Int>>()
  for first in Edge.all {
    for second in Edge.all.filter(edge => edge.axis != first.axis) {
      for first_way in Way.all {
        for second_way in Way.all {
          _ = found.add(
            flat(grid).pleated(first, first_way).pleated(second, second_way).numbering()
          )
        }
      }
    }
  }

  found
}

// Folds the piles before `crease` over the rest, even if they're the larger part.
fn fold_anywhere(strip: [List<Leaf>], crease: Int, way: Way) -> List<List<Leaf>> {
  var padded = copy strip
  padded.grow_to(2 * crease, [])
  rest = padded.split_off(crease)
  List.filled_by(rest.size, i => {
    flap = if i < crease { turned_over(padded[crease - 1 - i], 0) } else { [] }
    if way == :forward { flap + rest[i] } else { rest[i] + flap }
  })
}

// The fewest switches that solve each numbering, for a guest who has none of the key's manners:
// they fold at any crease, and finish with 1 at either end. Turning the packet over, or moving the
// other side of a crease, only gives one of these packets the other way up.
pub fn fewest_switches(grid: Grid) -> Map<List<Int>, Int> {
  var fewest = Map<List<Int>, Int>()
  flat(grid).fold_freely(0, edit fewest)
  Paper { rows: transposed(flat(grid).rows) }.fold_freely(0, edit fewest)
  fewest
}

// Folds the columns next. To switch, it swaps the columns with the rows.
fn Paper.fold_freely(self, switches: Int, edit fewest: Map<List<Int>, Int>) {
  for crease in 1..@rows[0].size {
    for way in Way.all {
      next = Paper { rows: @rows.map(row => fold_anywhere(row, crease, way)) }
      next.fold_freely(switches, edit fewest)
      Paper { rows: transposed(next.rows) }.fold_freely(switches + 1, edit fewest)

      [pile] = next.piles() else continue
      for ending in [next, Paper { rows: [[pile.reversed()]] }] {
        edit best = fewest.get_or_insert(ending.numbering(), switches)
        best = min(best, switches)
      }
    }
  }
}
