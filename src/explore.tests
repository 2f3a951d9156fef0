import ./paper_model

test "finds the same sheets as the plain model, and takes no others for accordions" {
  (columns, rows) = each((2, 2), (3, 2), (2, 4), (5, 2), (3, 3), (3, 4))
  grid = Grid { columns, rows }
  sheets = solvable_sheets(grid)
  expected = Set.of(paper_model.flat(grid).every_ending().map(((_, numbers)) => numbers))
  expect Set.of(sheets.map(found => found.numbers)) == expected
  expect sheets.size == expected.size

  accordions = sheets.filter(found => found.is_accordion()).map(found => found.numbers)
  expect Set.of(accordions) == paper_model.accordion_numberings(grid)
}

test "a two by two sheet folds in the eight ways that a map does" {
  expect solvable_sheets(Grid { columns: 2, rows: 2 }).size == 8
}
