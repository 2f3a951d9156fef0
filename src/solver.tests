import ./explore
import ./packet { Grid }
import ./paper_model

fn switches_plainly(folds: [Fold]) -> Int {
  var count = 0
  for i in 1..folds.size {
    if (folds[i].edge is :left | :right) != (folds[i - 1].edge is :left | :right) { count += 1 }
  }

  count
}

fn effort(folds: [Fold]) -> (Int, Int, Int) {
  (switches_plainly(folds), folds.size, folds.count(fold => fold.way != :forward))
}

test "solves every sheet, and the plain model finds no plainer way" {
  (columns, rows) = each((2, 2), (4, 2), (2, 4), (2, 5), (3, 3), (4, 3))
  grid = Grid { columns, rows }
  endings = paper_model.flat(grid).every_ending().group_by(((_, numbers)) => numbers)
  for sheet in explore.solvable_sheets(grid) {
    solution = plainest_solution(sheet) else panic("no solution")
    routes = (endings.get(sheet.numbers) else panic("not in the model")).map(((folds, _)) => folds)
    expect routes.has(solution)
    expect routes.map(route => effort(route)).min() == effort(solution)
  }
}
