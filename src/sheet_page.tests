import ./picture { Box, Numeral, attribute, box, elements }
import ./samples { puzzle_of }

// Where things are drawn depends only on the size and the paper, so these tests try them all.
fn each_size() -> puzzle.Puzzle {
  samples.folded_at_random(Grid { columns: each(2..=5), rows: each(2..=5) }, 7)
}

test "each number on the back is printed right behind the same number on the front" {
  made = each_size()
  paper = each(Paper.all)
  front = picture.numerals(draw(made, :front, paper))
  back = picture.numerals(draw(made, :back, paper))

  expect front.map(numeral => numeral.number) == made.sheet.numbers
  expect front.all(numeral => numeral.rotation == 0)
  expect back.size == front.size
  for numeral in front { expect back.has(Numeral { ..numeral, x: -numeral.x }) }

  // The cells are square.
  expect front[1].x - front[0].x == front[made.sheet.grid.columns].y - front[0].y
}

// What's behind a part of the page once it's turned over on its long edge.
fn behind(area: Box) -> Box { Box { ..area, left: -area.right, right: -area.left } }

fn creases(svg: Str) -> List<Box> {
  elements(svg, "path")
    .filter(path => attribute(path, "stroke-dasharray") != "none")
    .map(path => box(path))
}

fn only_rectangle(svg: Str) -> Str {
  [rectangle] = elements(svg, "rect") else panic("not just one rectangle")
  rectangle
}

test "the creases cut the border into equal squares, each with a number at its center" {
  made = each_size()
  grid = made.sheet.grid
  front = draw(made, :front, each(Paper.all))
  expect attribute(only_rectangle(front), "stroke") == ink

  border = box(only_rectangle(front))
  side = (border.right - border.left) / grid.columns
  expect (border.right - border.left, border.bottom - border.top)
    == (grid.columns * side, grid.rows * side)

  var expected = List<Box>()
  for x in border.left + side..border.right by side {
    expected.push(Box { ..border, left: x, right: x })
  }

  for y in border.top + side..border.bottom by side {
    expected.push(Box { ..border, top: y, bottom: y })
  }

  expect creases(front) == expected

  for square, numeral in picture.numerals(front) {
    expect 2 * (numeral.x - border.left) == (2 * (square % grid.columns) + 1) * side
    expect 2 * (numeral.y - border.top) == (2 * (square / grid.columns) + 1) * side
  }
}

test "the back's creases lie behind the front's, and its tint covers the border evenly" {
  made = each_size()
  paper = each(Paper.all)
  (front, back) = (draw(made, :front, paper), draw(made, :back, paper))
  expect Set.of(creases(back)) == Set.of(creases(front).map(line => behind(line)))
  expect box(only_rectangle(back)) == behind(box(only_rectangle(front))).grown(30)

  // The key calls the front white and the back yellow.
  expect attribute(only_rectangle(front), "fill") == "#ffffff"
  expect attribute(only_rectangle(back), "fill") == "#ffe9b3"
}

test "all of a sheet can be printed, and its words keep off its grid" {
  made = each_size()
  face = each(Face.all)
  svg = draw(made, face, each(Paper.all))
  for area in picture.boxes(svg) { expect picture.printable(svg).holds(area) }

  grid = box(only_rectangle(svg))
  for area in picture.boxes(svg) { expect grid.holds(area) or not grid.overlaps(area) }
  expect svg.contains(">{made.label()} · {face.name}<")
  expect svg.contains("reads 1 to {made.sheet.numbers.size},") == (face == :front)
}

test "a page is the paper's real size, with x = 0 down its middle" {
  made = puzzle_of(:easy, 2, 2, 1)
  face = each(Face.all)
  expect draw(made, face, :a4).contains(`width="210mm" height="297mm" viewBox="-1050 0 2100 2970"`)
  expect draw(made, face, :letter)
    .contains(`width="215.9mm" height="279.4mm" viewBox="-1079.5 0 2159 2794"`)
}

test "a letter is all that's added, in a corner of one square and right behind that on the back" {
  made = each_size()
  paper = each(Paper.all)
  letter = each("A", "BW")
  [front, back] = Face.all.map(face => {
    (text, plain) = picture.split_letter(draw(made, face, paper, letter))
    expect picture.words_of(text) == letter and plain == draw(made, face, paper)

    // It's clear of the creases and the numbers. The one thing that's under it is the paper.
    around = box(text).grown(15)
    expect picture.boxes(plain).filter(area => area.overlaps(around))
      == [box(only_rectangle(plain))]
    box(text)
  }) else panic("not two faces")

  expect back == behind(front)

  // It stays in a quarter of the first square, even if the printer is 3 mm out.
  border = box(only_rectangle(draw(made, :front, paper)))
  first = picture.numerals(draw(made, :front, paper))[0]
  expect Box { ..border, right: first.x, bottom: first.y }.holds(front.grown(30))
}
