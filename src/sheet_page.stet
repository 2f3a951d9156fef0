// Draws one face of the sheet that a guest is given.
import markup
import ./drawing { Paper, Point, bold_label, faint_ink, group, ink, label, rectangle, stroke }
import ./heading { usual_title }
import ./packet { Grid }
import ./puzzle { Puzzle }
import ./sheet { Face, Sheet }

// The room for words, above the grid and below it.
const margin = 420

// The back's tint runs this far past the cut, since a printer never lines two sides up exactly.
const bleed = 30

// How far in from the cut a letter stands. That's well over `bleed`, so the back's isn't cut off.
const letter_inset = 84

const millimeter = 10

// Where the grid lies on the page, which is the same on both faces.
data Layout { grid: Grid, corner: Point, side: Int }

// The largest grid that fits, in the middle of the page. A square's side is a whole number of
// millimeters, so it halves exactly, and the back's grid lies right behind the front's.
fn Layout.new(grid: Grid, paper: Paper) -> Layout {
  room = min(drawing.content_width / grid.columns, (paper.height - 2 * margin) / grid.rows)
  side = room.round_down(millimeter)
  corner = Point { x: -side * grid.columns / 2, y: (paper.height - side * grid.rows) / 2 }
  Layout { grid, corner, side }
}

fn Layout.width(self) -> Int { @side * @grid.columns }
fn Layout.height(self) -> Int { @side * @grid.rows }

// Points on the page's middle line, this far outside the grid.
fn Layout.above(self, distance: Int) -> Point { Point { x: 0, y: @corner.y - distance } }

fn Layout.below(self, distance: Int) -> Point {
  Point { x: 0, y: @corner.y + @height() + distance }
}

pub fn draw(
  puzzle: Puzzle,
  face: Face,
  paper: Paper,
  letter: Str? = none,
  title: Str = usual_title,
) -> Text {
  layout = Layout(puzzle.sheet.grid, paper)

  // Every puzzle has its letter on the same square, so that its place gives nothing away.
  on_front = layout.corner.moved(letter_inset, letter_inset)
  (background, letter_at): (List<Html>, Point) = match face {
    :front => (layout.heading_and_rules(title) + [layout.border()], on_front)
    :back => ([layout.back_tint()], Point { ..on_front, x: -on_front.x })
  }

  var parts = background + layout.creases() + layout.numbers(puzzle.sheet, face)
  if letter is some(text) {
    parts.push(group("letter", [bold_label(letter_at, 40, text)]))
  }

  parts.push(label(layout.below(260), 30, "{puzzle.label()} · {face.name}", faint_ink))
  drawing.page(paper, face.name, parts)
}

fn Layout.heading_and_rules(self, title: Str) -> List<Html> {
  goal = "Fold this sheet into one pile that reads 1 to {@grid.squares()}, from top to bottom."
  [
    heading.draw(@above(170).y, 104, title),
    label(@above(76), 46, goal),
    label(@below(100), 38, "Cut along the solid border, and crease each dotted line both ways."),
    label(
      @below(160),
      38,
      "Each fold runs right across, through every layer. No tucking and no tearing!",
    ),
  ]
}

fn Layout.border(self) -> Html {
  rectangle(@corner, @width(), @height(), drawing.tint(:front), outline: ink)
}

fn Layout.back_tint(self) -> Html {
  corner = @corner.moved(-bleed, -bleed)
  rectangle(corner, @width() + 2 * bleed, @height() + 2 * bleed, drawing.tint(:back))
}

fn Layout.creases(self) -> List<Html> {
  var lines = List<Html>()
  for column in 1..@grid.columns {
    lines.push(crease("M{@corner.x + column * @side} {@corner.y}v{@height()}"))
  }

  for row in 1..@grid.rows {
    lines.push(crease("M{@corner.x} {@corner.y + row * @side}h{@width()}"))
  }

  lines
}

fn crease(path: Str) -> Html { stroke(path, faint_ink, 4, :dotted) }

fn Layout.numbers(self, sheet: Sheet, face: Face) -> List<Html> {
  var numerals = List<Html>()
  for row in 0..@grid.rows {
    for column in 0..@grid.columns {
      center = @corner.moved(column * @side + @side / 2, row * @side + @side / 2)
      numerals.push(drawing.numeral(center, @side, sheet.number_at(face, column, row)))
    }
  }

  numerals
}
