// Draws one face of the sheet that a guest is given.
import markup
import ./drawing { Paper, Point, bold_label, faint_ink, group, ink, label, rectangle, stroke }
import ./heading { usual_title }
import ./puzzle { Puzzle }
import ./sheet { Face }

// The room for words, above the grid and below it.
const margin = 420

// The back's tint runs this far past the cut, since a printer never lines two sides up exactly.
const bleed = 30

// How far in from the cut a letter stands. That's well over `bleed`, so the back's isn't cut off.
const letter_inset = 84

pub fn draw(
  puzzle: Puzzle,
  face: Face,
  paper: Paper,
  letter: Str? = none,
  title: Str = usual_title,
) -> Text {
  grid = puzzle.sheet.grid
  side =
    min(drawing.content_width / grid.columns, (paper.height - 2 * margin) / grid.rows) / 10 * 10
  width = side * grid.columns
  height = side * grid.rows
  corner = Point { x: -width / 2, y: (paper.height - height) / 2 }

  var parts = List<Html>()
  tint = drawing.tint(face)
  match face {
    :front => {
      parts.append(instructions(title, grid.squares(), corner.y, corner.y + height))
      parts.push(rectangle(corner, width, height, tint, outline: ink))
    }
    :back => {
      parts.push(
        rectangle(corner.moved(-bleed, -bleed), width + 2 * bleed, height + 2 * bleed, tint)
      )
    }
  }

  for column in 1..grid.columns {
    parts.push(crease("M{corner.x + column * side} {corner.y}v{height}"))
  }

  for row in 1..grid.rows {
    parts.push(crease("M{corner.x} {corner.y + row * side}h{width}"))
  }

  for row in 0..grid.rows {
    for column in 0..grid.columns {
      center = corner.moved(column * side + side / 2, row * side + side / 2)
      parts.push(drawing.numeral(center, side, puzzle.sheet.number_at(face, column, row)))
    }
  }

  // Every puzzle has its letter on the same square, so that its place gives nothing away.
  if letter is some(text) {
    on_front = corner.moved(letter_inset, letter_inset)
    at = match face {
      :front => on_front
      :back => Point { ..on_front, x: -on_front.x }
    }

    parts.push(group("letter", [bold_label(at, 40, text)]))
  }

  footer = Point { x: 0, y: corner.y + height + 260 }
  parts.push(label(footer, 30, "{puzzle.label()} · {face.name}", faint_ink))
  drawing.page(paper, "{face.name}", parts)
}

fn crease(path: Str) -> Html { stroke(path, faint_ink, 4, :dotted) }

fn instructions(title: Str, squares: Int, grid_top: Int, grid_bottom: Int) -> List<Html> {
  above = Point { x: 0, y: grid_top }
  below = Point { x: 0, y: grid_bottom }
  [
    heading.draw(grid_top - 170, 104, title),
    label(
      above.moved(0, -76),
      46,
      "Fold this sheet into one pile that reads 1 to {squares}, from top to bottom.",
    ),
    label(
      below.moved(0, 100),
      38,
      "Cut along the solid border, and crease each dotted line both ways.",
    ),
    label(
      below.moved(0, 160),
      38,
      "Each fold runs right across, through every layer. No tucking and no tearing!",
    ),
  ]
}
