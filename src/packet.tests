import ./paper_model { Leaf }

fn Packet.leaves(self) -> List<List<Leaf>> {
  @piles().map(pile => pile.map(square => {
    layer = @layers[square]
    Leaf {
      square,
      shows_back: layer.shows_back(),
      rotation: if layer.is_upside_down() { 180 } else { 0 },
    }
  }))
}

test "a fold forward lands on top, and a fold behind lands underneath" {
  // 0 1 2
  // 3 4 5
  flat = Packet.flat(Grid { columns: 3, rows: 2 })
  once = flat.folded(Fold { edge: :left, depth: 1, way: :forward })
  expect once.piles() == [[0, 1], [2], [3, 4], [5]]

  twice = once.folded(Fold { edge: :bottom, depth: 1, way: :behind })
  expect twice.piles() == [[0, 1, 4, 3], [2, 5]]

  done = twice.folded(Fold { edge: :right, depth: 1, way: :forward })
  expect done.is_one_pile() and done.piles() == [[5, 2, 0, 1, 4, 3]]
  expect done.layers.map(layer => layer.shows_back()) == [true, false, true, false, true, false]
  expect done.layers.map(layer => layer.is_upside_down()) == [false, false, false, true, true, true]
  expect done.possible_folds().is_empty()
}

test "every crease is offered each way, and a fold in half from both edges" (grid: Grid) {
  flat = Packet.flat(grid)
  creases = flat.possible_folds().map(fold => (fold.edge.axis, flat.crease(fold), fold.way))
  expect Set.of(creases).size == 2 * (grid.columns - 1 + grid.rows - 1)
  expect flat.possible_folds() == paper_model.flat(grid).every_fold()
}

test "each layer and each fold on offer match the plain model" (grid: Grid, folds: List<Fold>) {
  var packet = Packet.flat(grid), paper = paper_model.flat(grid)
  for fold in folds {
    if not packet.can_fold(fold) { continue }
    packet = packet.folded(fold)
    paper = paper.folded(fold)
    expect packet.leaves() == paper.piles()
    expect packet.possible_folds() == paper.every_fold()
  }
}
