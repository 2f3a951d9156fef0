// Draws the host's key: a panel for each fold, and then the finished pile.
import markup
import ./drawing { Paper, Point, bold_label, content_width, faint_ink, group, label, rectangle }
import ./fold_picture
import ./fold_words
import ./heading { usual_title }
import ./lettering
import ./packet { Fold, Packet }
import ./puzzle { Puzzle }
import ./sheet { Sheet }

const panels_top = 400
const pile_room = 370  // below the panels
const panel_rows = 3
const gap = 24
const side_view_room = 140  // down a panel's right side

// A pack's letter stands to the left of the heading, and this far from it at least.
const letter_x = -825
const letter_size = 130
const letter_gap = 20

// A caption has room for this many pairs of numbers.
const pairs_shown = 3

data Panel { corner: Point, width: Int, height: Int }

pub fn draw(puzzle: Puzzle, paper: Paper, letter: Str? = none, title: Str = usual_title) -> Text {
  columns = max(puzzle.key.size.ceil_div(panel_rows), 2)
  width = content_width / columns
  height = (paper.height - panels_top - pile_room) / panel_rows

  var parts = introduction(puzzle, title, heading_room(letter))
  var packet = Packet.flat(puzzle.sheet.grid)
  if letter is some(text) {
    parts.push(group("letter", [bold_label(Point { x: letter_x, y: 220 }, letter_size, text)]))
  }

  for index, fold in puzzle.key {
    corner = Point {
      x: (gap - content_width) / 2 + index % columns * width,
      y: panels_top + index / columns * height,
    }

    panel = Panel { corner, width: width - gap, height: height - gap }
    parts.push(group("step", panel.draw(index + 1, puzzle.sheet, packet, fold)))
    packet = packet.folded(fold)
  }

  pile_top = panels_top + puzzle.key.size.ceil_div(columns) * height
  parts.push(group("pile", finished_pile(puzzle.sheet, packet, pile_top)))
  drawing.page(paper, "key", parts)
}

fn heading_room(letter: Str?) -> Int {
  text = letter else return heading.full_room
  letter_right = letter_x + (lettering.width(text) * letter_size).ceil_div(200)
  2 * (-letter_right - letter_gap)
}

fn introduction(puzzle: Puzzle, title: Str, room: Int) -> List<Html> {
  [
    heading.draw(180, 72, title, ": the key", room),
    label(Point { x: 0, y: 240 }, 34, puzzle.label(), faint_ink),
    label(
      Point { x: 0, y: 310 },
      34,
      "Start with the white front facing you, and never turn the packet over. The back is yellow.",
    ),
    label(
      Point { x: 0, y: 358 },
      34,
      "The red flap moves, with all of its layers: forward on top of the rest, or behind it.",
    ),
  ]
}

fn Panel.draw(self, step: Int, sheet: Sheet, packet: Packet, fold: Fold) -> List<Html> {
  bottom = @corner.moved(@width / 2, @height)
  frame: List<Html> = [
    rectangle(@corner, @width, @height, "none", outline: "#c9cedb"),
    bold_label(@corner.moved(46, 70), 56, "{step}"),
    label(bottom.moved(0, -74), 33, fold_words.instruction(fold)),
    label(bottom.moved(0, -28), 27, contacts(sheet, packet, fold), faint_ink),
  ]

  // The arrow runs above the packet or to its left, so it stays out of the side view's strip.
  caption_room = 150
  margin = fold_picture.arrow_room + 24
  width = @width - margin - side_view_room
  height = @height - margin - caption_room
  center = @corner.moved(margin + width / 2, margin + height / 2)
  frame
    + [group("side-view", fold_picture.side_view(@corner.moved(@width - 76, 40), fold.way))]
    + fold_picture.draw(sheet, packet, fold, center, width, height)
}

// Names numbers that the fold presses together, so that a slip is noticed at once.
fn contacts(sheet: Sheet, before: Packet, fold: Fold) -> Text {
  cells = before.layers.map(layer => (layer.column.at, layer.row.at))
  var lower_numbers = List<Int>()
  for pile in before.folded(fold).piles() {
    for i in 1..pile.size {
      if cells[pile[i - 1]] == cells[pile[i]] { continue }
      lower_numbers.push(min(sheet.numbers[pile[i - 1]], sheet.numbers[pile[i]]))
    }
  }

  lower_numbers.sort()
  pairs = lower_numbers.first_items(pairs_shown).map(number => "{number} meets {number + 1}")
  pairs.join(", ") + if lower_numbers.size > pairs_shown { " …" } else { "" }
}

fn finished_pile(sheet: Sheet, packet: Packet, top: Int) -> List<Html> {
  pile = packet.pile(packet.columns.start, packet.rows.start)
  pitch = min((content_width - gap) / pile.size, 140)
  space = 8
  var parts: List<Html> = [
    label(Point { x: 0, y: top + 56 }, 36, "Done! From the top down, this is how each page lies."),
  ]

  for above, square in pile {
    corner = Point { x: (space - pitch * pile.size) / 2 + above * pitch, y: top + 90 }
    parts.append(
      fold_picture.square(corner, pitch - space, packet.layers[square], sheet.numbers[square])
    )
  }

  parts
}
