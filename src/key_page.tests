// These tests use the key as a host would: they read its words, fold the plain model of paper, and
// compare that with its pictures.
import ./packet { Depth, Edge, Grid, Way }
import ./paper_model { Leaf }
import ./picture { between }
import ./puzzle { Grade }
import ./sheet_page

fn read_instruction(step: Str) -> Fold {
  words = between(step, ">Fold the ", ".<").words().list()
  edge = Edge.from_name(words[0]) else panic("no edge")
  expect words[words.size - 2].starts_with(if edge is :left | :right { "column" } else { "row" })
  Fold {
    edge,
    depth: if words.size == 3 { 1 } else { picture.whole(words[1]) },
    way: Way.from_name(words[words.size - 1]) else panic("no way"),
  }
}

fn expect_shows(svg: Str, leaves: [Leaf], numbers: [Int]) {
  drawn = picture.numerals(svg).map(numeral => {
    (numeral.number, numeral.turn, picture.fill_at(svg, numeral.x, numeral.y) != "#ffffff")
  })

  expect drawn == leaves.map(leaf => (numbers[leaf.square], leaf.turn, leaf.shows_back))
}

// The red outline holds just the squares that move, and the arrow leads from them to the rest.
fn expect_marks(step: Str, fold: Fold, columns: Int, rows: Int) {
  outline = picture.path_points(step, "flap").sorted()
  ((left, top), (right, bottom)) = (outline[0], outline[3])
  for cell, numeral in picture.numerals(step) {
    from_edge = match fold.edge {
      :left => cell % columns
      :right => columns - 1 - cell % columns
      :top => cell / columns
      :bottom => rows - 1 - cell / columns
    }

    expect (left < numeral.x < right and top < numeral.y < bottom) == (from_edge < fold.depth)
  }

  arrow = picture.path_points(step, "arrow")
  ((tail_x, tail_y), (tip_x, tip_y)) = (arrow[0], arrow[3])
  expect match fold.edge {
    :left => left < tail_x < right < tip_x
    :right => tip_x < left < tail_x < right
    :top => top < tail_y < bottom < tip_y
    :bottom => tip_y < top < tail_y < bottom
  }

  is_solid = between(step, `<g class="arrow">`, "/>").contains(`dasharray="none"`)
  expect is_solid == (fold.way == :forward)
}

fn share_a_pile(paper: paper_model.Paper, numbers: [Int], a: Int, b: Int) -> Bool {
  paper.piles().any(pile => [a, b].all(number => pile.any(leaf => numbers[leaf.square] == number)))
}

fn expect_key_works(made: Puzzle) {
  numbers = picture.numerals(sheet_page.draw(made, :front, :a4)).map(numeral => numeral.number)
  (steps, some(pile)) = draw(made, :letter).cut_text(`<g class="pile">`) else panic("no pile")

  var paper = paper_model.flat(made.sheet.grid)
  for step in steps.split_text(`<g class="step">`).list()[1..] {
    fold = read_instruction(step)
    expect_shows(step, paper.piles().map(leaves => leaves[0]), numbers)
    expect_marks(step, fold, paper.rows[0].size, paper.rows.size)

    next = paper.folded(fold)
    caption = step.split('>').first_where(text => text.contains(" meets ")) else panic("no caption")
    for pair in caption.cut('<').0.trim_suffix(" …").split_text(", ") {
      [a, b] = pair.split_text(" meets ").map(word => picture.whole(word)) else panic("no pair")
      expect share_a_pile(next, numbers, a, b) and not share_a_pile(paper, numbers, a, b)
    }

    paper = next
  }

  expect paper.numbering() == numbers
  expect_shows(pile, paper.piles()[0], numbers)
}

test "the printed key solves the printed sheet, and each picture shows the paper at that step" {
  (columns, rows) = each((3, 3), (4, 3), (3, 5), (4, 4))
  made = puzzle.make(each(Grade.all), Grid { columns, rows }, each(1..=3)) else panic("no puzzle")
  expect_key_works(made)
}

test "the key works for the smallest and narrowest sheets" {
  (grade, columns, rows) = each((Grade.easy, 2, 2), (Grade.medium, 5, 2), (Grade.medium, 2, 5))
  expect_key_works(puzzle.make(grade, Grid { columns, rows }, each(1..=8)) else panic("no puzzle"))
}

test "a deep fold is named by its size" {
  expect instruction(Fold { edge: :right, depth: 2, way: :behind })
    == "Fold the right 2 columns behind."
}
