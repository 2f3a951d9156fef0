import ./packet { Grid }
import ./picture { Numeral }

test "each number on the back is printed right behind the same number on the front" {
  (columns, rows) = each((2, 2), (3, 4), (5, 2), (2, 5))
  grade: puzzle.Grade = if columns * rows == 4 { :easy } else { :medium }
  made = puzzle.make(grade, Grid { columns, rows }, 7) else panic("no puzzle")
  paper = each(Paper.all)
  front = picture.numerals(draw(made, :front, paper))
  back = picture.numerals(draw(made, :back, paper))

  expect front.map(numeral => numeral.number) == made.sheet.numbers
  expect front.all(numeral => numeral.turn == 0)
  expect back.size == front.size
  for numeral in front { expect back.has(Numeral { ..numeral, x: -numeral.x }) }

  // The cells are square.
  expect front[1].x - front[0].x == front[columns].y - front[0].y
}

test "a page is the paper's real size, with x = 0 down its middle" {
  made = puzzle.make(:easy, Grid { columns: 2, rows: 2 }, 1) else panic("no puzzle")
  face = each(Face.all)
  expect draw(made, face, :a4).contains(`width="210mm" height="297mm" viewBox="-1050 0 2100 2970"`)
  expect draw(made, face, :letter)
    .contains(`width="215.9mm" height="279.4mm" viewBox="-1079.5 0 2159 2794"`)
}
