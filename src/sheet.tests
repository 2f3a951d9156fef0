import ./paper_model

const folds: List<Fold> = [
  Fold { edge: :left, depth: 1, way: :forward },
  Fold { edge: :bottom, depth: 1, way: :behind },
  Fold { edge: :right, depth: 1, way: :forward },
]

fn example() -> Sheet {
  var packet = Packet.flat(Grid { columns: 3, rows: 2 })
  for fold in folds { packet = packet.folded(fold) }
  numbered_by(packet)
}

test "squares are numbered from the top of the packet, and the back mirrors the front" {
  expect example().numbers == [3, 4, 2, 6, 5, 1]
  expect List.filled_by(3, column => example().number_at(:front, column, 1)) == [6, 5, 1]
  expect List.filled_by(3, column => example().number_at(:back, column, 1)) == [1, 5, 6]
}

test "only the right folds, and all of them, solve a sheet" {
  expect example().is_solved_by(folds)
  expect not example().is_solved_by([])
  expect not example().is_solved_by(folds[..2])
  expect not example().is_solved_by(folds + [folds[0]])
  expect not example().is_solved_by(folds[..2] + [Fold { edge: :right, depth: 1, way: :behind }])
}

test "there are eight accordion sheets of each size, and each is recognized" {
  grid = Grid { columns: each(2..=5), rows: each(2..=5) }
  accordions = paper_model.accordion_numberings(grid)
  expect accordions.size == 8
  for numbers in accordions { expect Sheet { grid, numbers }.is_accordion() }
}

test "a jump is a number that isn't beside the next, and a row's end isn't beside the next row" {
  grid = Grid { columns: 3, rows: 2 }
  expect Sheet { grid, numbers: [1, 2, 3, 6, 5, 4] }.jumps() == 0
  expect Sheet { grid, numbers: [1, 2, 3, 4, 5, 6] }.jumps() == 1
  expect example().jumps() == 1
}
