// Reads a drawn page back, for the tests.
import ./drawing { Point }

// A square's number as it's drawn: where its center is, and how far it's rotated.
pub data Numeral { x: Int, y: Int, turn: Int, number: Int }

// The text between the first `start` and the next `end`.
pub fn between(text: Str, start: Str, end: Str) -> Str {
  (_, some(rest)) = text.cut_text(start) else panic("no {start} in the picture")
  rest.cut_text(end).0
}

pub fn whole(text: Str) -> Int { text.to_int() else panic("{text} isn't a whole number") }

// The numbers on the squares, in reading order by where they're drawn.
pub fn numerals(svg: Str) -> List<Numeral> {
  groups = svg.split_text("<g transform=").list()
  found = groups[1..].map(group => {
    [x, y] = between(group, "translate(", ")").words().list() else panic("not a point")
    number = whole(between(between(group, "<text", "/text>"), ">", "<"))
    Numeral { x: whole(x), y: whole(y), turn: whole(between(group, "rotate(", ")")), number }
  })

  found.sorted_by(numeral => (numeral.y, numeral.x))
}

// The paths in the group with this name.
pub fn paths_in(svg: Str, name: Str) -> List<Text> {
  elements(between(svg, "<g class=\"{name}\">", "</g>"), "path").map(path => copy path)
}

// The fill of the rectangle that's drawn last at a point.
pub fn fill_at(svg: Str, x: Int, y: Int) -> Text {
  var fill = "none"
  for rectangle in elements(svg, "rect") {
    area = box(rectangle)
    color = attribute(rectangle, "fill")
    if area.left < x < area.right and area.top < y < area.bottom and color != "none" {
      fill = color
    }
  }

  fill
}

pub fn attribute(element: Str, name: Str) -> Text { between(element, " {name}=\"", "\"") }

fn measure(element: Str, name: Str) -> Int { whole(attribute(element, name)) }

// Each element with this tag, up to the next `<`, in the order that they're drawn.
pub fn elements(svg: Str, tag: Str) -> List<Str> {
  svg.split('<').filter(element => element.cut(' ').0 == tag)
}

pub data Box { left: Int, top: Int, right: Int, bottom: Int }

fn around(points: [Point]) -> Box {
  xs = points.map(point => point.x).sorted()
  ys = points.map(point => point.y).sorted()
  Box { left: xs[0], top: ys[0], right: xs[xs.size - 1], bottom: ys[ys.size - 1] }
}

pub fn Box.grown(self, by: Int) -> Box {
  Box { left: @left - by, top: @top - by, right: @right + by, bottom: @bottom + by }
}

// The points that a path goes through, with a curve's control points, which enclose it.
pub fn trace_path(element: Str) -> List<Point> {
  var spaced = attribute(element, "d")
  for command in ["M", "L", "C", "H", "h", "v", "a"] {
    spaced = spaced.replace(command, ";{command} ")
  }

  var points = List<Point>()
  for step in spaced.split(';').list()[1..] {
    values = step[1..].words().map(word => whole(word))
    pen = points.last() else Point { x: 0, y: 0 }
    match (step[0], values[..]) {
      ('M' | 'L' | 'C', _) =>
        points.append(values.chunks(2).map(xy => Point { x: xy[0], y: xy[1] }))
      ('H', [x]) => points.push(Point { x, y: pen.y })
      ('h', [right]) => points.push(Point { x: pen.x + right, y: pen.y })
      ('v', [down]) => points.push(Point { x: pen.x, y: pen.y + down })
      ('a', [radius, radius_y, 0, _, clockwise, 0, down])
          if radius == radius_y and down.abs() == 2 * radius => {
        // An upright half circle, by its farthest point. Going down clockwise bulges to the right.
        bulge = if (down > 0) == (clockwise == 1) { radius } else { -radius }
        points.push(Point { x: pen.x + bulge, y: pen.y + down / 2 })
        points.push(Point { x: pen.x, y: pen.y + down })
      }
      else => panic("can't read {step}")
    }
  }

  points
}

// Where a rectangle or a path is drawn.
pub fn box(element: Str) -> Box {
  match element.cut(' ').0 {
    "rect" => {
      (left, top) = (measure(element, "x"), measure(element, "y"))
      Box {
        left,
        top,
        right: left + measure(element, "width"),
        bottom: top + measure(element, "height"),
      }
    }
    "path" => around(trace_path(element))
    else => panic("can't measure {element}")
  }
}
