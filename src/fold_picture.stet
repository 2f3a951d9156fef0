// Draws a packet from above, marked with the fold that comes next.
import markup
import ./drawing { Line, Point, faint_ink, group, ink, label, rectangle, red_ink, stroke }
import ./packet { Fold, Layer, Packet, Way }
import ./sheet { Sheet }

const largest_side = 150

// The room that an arrow takes, outside the packet.
pub const arrow_room = 80

table line_style(way: Way) -> Line {
  :forward => :solid
  :behind  => :dashed
}

// One square as it's seen from above, in its face's tint and turned as the folds have left it.
pub fn square(corner: Point, side: Int, layer: Layer, number: Int) -> List<Html> {
  tint = drawing.tint(if layer.shows_back() { :back } else { :front })
  [
    rectangle(corner, side, side, tint, outline: faint_ink),
    drawing.numeral(corner.moved(side / 2, side / 2), side, number, layer.is_upside_down()),
  ]
}

// The packet fits in `width` by `height` around `center`, and its arrow goes outside that.
pub fn draw(
  sheet: Sheet,
  packet: Packet,
  fold: Fold,
  center: Point,
  width: Int,
  height: Int,
) -> List<Html> {
  columns = packet.columns.size()
  rows = packet.rows.size()
  side = min(min(width / columns, height / rows), largest_side)
  corner = center.moved(-columns * side / 2, -rows * side / 2)

  var parts = List<Html>()
  for cell, pile in packet.piles() {
    at = corner.moved(cell % columns * side, cell / columns * side)
    parts.append(square(at, side, packet.layers[pile[0]], sheet.numbers[pile[0]]))
  }

  parts.push(rectangle(corner, columns * side, rows * side, "none", outline: ink))

  // The marks are laid out from the end of the crease that's at the top or on the left.
  offset = (packet.crease(fold) - packet.span(fold.edge.axis).start) * side
  marks = match fold.edge.axis {
    :across => Marks { origin: corner.moved(offset, 0), fold, crease_length: rows * side }
    :down => Marks { origin: corner.moved(0, offset), fold, crease_length: columns * side }
  }

  parts.push(group("flap", marks.flap(fold.depth * side)))
  parts.push(group("arrow", marks.arrow(fold.depth * side)))
  parts
}

data Marks { origin: Point, fold: Fold, crease_length: Int }

// A point for a path. `onward` is the way that the flap travels, and `along` follows the crease.
fn Marks.point(self, onward: Int, along: Int) -> Text {
  at = match @fold.edge {
    :left => @origin.moved(onward, along)
    :right => @origin.moved(-onward, along)
    :top => @origin.moved(along, onward)
    :bottom => @origin.moved(along, -onward)
  }

  "{at.x} {at.y}"
}

// Outlines the part that moves, and dashes the crease.
fn Marks.flap(self, width: Int) -> List<Html> {
  end = @crease_length
  outline = "M{@point(0, 0)}L{@point(-width, 0)}L{@point(-width, end)}L{@point(0, end)}"
  [
    stroke(outline, red_ink, 7),
    stroke("M{@point(0, -20)}L{@point(0, end + 20)}", red_ink, 7, :dashed),
  ]
}

// Arches from the flap to where it lands. It stays off the paper so that it hides no number.
fn Marks.arrow(self, flap_width: Int) -> List<Html> {
  reach = flap_width * 2 / 3
  tip = @point(reach, -14)
  arch = "M{@point(-reach, -14)}C{@point(-reach, -90)} {@point(reach, -100)} {tip}"
  head = "M{@point(reach - 20, -34)}L{tip}L{@point(reach + 13, -39)}"
  [stroke(arch, red_ink, 6, line_style(@fold.way)), stroke(head, red_ink, 6)]
}

// The finished fold seen edge on, with the flap above the rest or below it.
pub fn side_view(center: Point, way: Way) -> List<Html> {
  (rise, sweep) = match way {
    :forward => (-26, 1)
    :behind => (26, 0)
  }

  hinge = center.moved(-36, -rise / 2)
  [
    stroke("M{hinge.x} {hinge.y}h84", ink, 6),
    stroke("M{hinge.x} {hinge.y}a13 13 0 0 {sweep} 0 {rise}h50", red_ink, 6),
    label(center.moved(0, 46), 22, "side view", faint_ink),
  ]
}
