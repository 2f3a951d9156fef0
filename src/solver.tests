import ./explore
import ./packet { Grid }
import ./paper_model

fn count_turns(folds: [Fold]) -> Int {
  var count = 0
  for i in 1..folds.size {
    if (folds[i].edge is :left | :right) != (folds[i - 1].edge is :left | :right) { count += 1 }
  }

  count
}

test "solves every sheet, with no more turns or folds than the plain model needs" {
  (columns, rows) = each((2, 2), (4, 2), (2, 5), (3, 3))
  grid = Grid { columns, rows }
  endings = paper_model.flat(grid).every_ending().group_by(((_, numbers)) => numbers)
  for sheet in explore.solvable_sheets(grid) {
    solution = plainest_solution(sheet) else panic("no solution")
    routes = (endings.get(sheet.numbers) else panic("not in the model")).map(((folds, _)) => folds)
    expect routes.has(solution)
    expect routes.all(route => {
      (count_turns(solution), solution.size) <= (count_turns(route), route.size)
    })
  }
}
