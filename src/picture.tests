// Reads a drawn page back, for the tests.
import ./drawing { Point }
import ./packet { Edge, Fold, Way }

// A square's number as it's drawn: where its center is, and how far it's rotated.
pub data Numeral { x: Int, y: Int, rotation: Int, number: Int }

// The text between the first `start` and the next `end`.
pub fn between(text: Str, start: Str, end: Str) -> Str {
  (_, some(rest)) = text.cut_text(start) else panic("no {start} in the picture")
  rest.cut_text(end).0
}

pub fn whole(text: Str) -> Int { text.to_int() else panic("{text} isn't a whole number") }

// The fold that a step of a key asks for.
pub fn read_instruction(step: Str) -> Fold {
  words = between(step, ">Fold the ", ".<").words().list()
  edge = Edge.from_name(words[0]) else panic("no edge")
  expect words[words.size - 2].starts_with(if edge is :left | :right { "column" } else { "row" })
  Fold {
    edge,
    depth: if words.size == 3 { 1 } else { whole(words[1]) },
    way: Way.from_name(words[words.size - 1]) else panic("no way"),
  }
}

// Where a group's transform puts it, and how far it's rotated.
fn placement(group: Str) -> (Point, Int) {
  [x, y] = between(group, "translate(", ")").words().list() else panic("not a point")
  (Point { x: whole(x), y: whole(y) }, whole(between(group, "rotate(", ")")))
}

// The numbers on the squares, in reading order by where they're drawn.
pub fn numerals(svg: Str) -> List<Numeral> {
  groups = svg.split_text("<g transform=").list()
  found = groups[1..].map(group => {
    (center, rotation) = placement(group)
    number = whole(between(between(group, "<text", "/text>"), ">", "<"))
    Numeral { x: center.x, y: center.y, rotation, number }
  })

  found.sorted_by(numeral => (numeral.y, numeral.x))
}

// The paths in the group with this name.
pub fn paths_in(svg: Str, name: Str) -> List<Text> {
  elements(between(svg, "<g class=\"{name}\">", "</g>"), "path").map(path => copy path)
}

// The text element of a page's one letter, and the page without it.
pub fn split_letter(svg: Str) -> (Text, Text) {
  [before, rest] = svg.split_text("<g class=\"letter\">\n").list() else panic("not just one letter")
  (inside, some(after)) = rest.cut_text("</g>\n") else panic("the letter's group has no end")
  [letter] = elements(inside, "text") else panic("not just one line")
  expect boxes(inside).size == 1
  (letter, "{before}{after}")
}

// The text element that heads a page, and the page without it.
pub fn split_heading(svg: Str) -> (Text, Text) {
  (before, some(rest)) = svg.cut_text("<text ") else panic("there's no text")
  (inside, some(after)) = rest.cut_text("</text>\n") else panic("the text has no end")
  expect inside.contains("Georgia") and not inside.contains("<")
  ("text {inside}", "{before}{after}")
}

// The fill of the rectangle that's drawn last at a point.
pub fn fill_at(svg: Str, x: Int, y: Int) -> Text {
  var fill = "none"
  for rectangle in elements(svg, "rect") {
    area = box(rectangle)
    color = attribute(rectangle, "fill")
    if area.left < x < area.right and area.top < y < area.bottom and color != "none" {
      fill = color
    }
  }

  fill
}

pub fn attribute(element: Str, name: Str) -> Text { between(element, " {name}=\"", "\"") }

fn measure(element: Str, name: Str) -> Int { whole(attribute(element, name)) }

// Each element with this tag, up to the next `<`, in the order that they're drawn.
pub fn elements(svg: Str, tag: Str) -> List<Str> {
  svg.split('<').filter(element => element.cut(' ').0 == tag)
}

pub data Box { left: Int, top: Int, right: Int, bottom: Int }

fn around(points: [Point]) -> Box {
  xs = points.map(point => point.x).sorted()
  ys = points.map(point => point.y).sorted()
  Box { left: xs[0], top: ys[0], right: xs[xs.size - 1], bottom: ys[ys.size - 1] }
}

pub fn Box.grown(self, by: Int) -> Box {
  Box { left: @left - by, top: @top - by, right: @right + by, bottom: @bottom + by }
}

pub fn Box.holds(self, other: Box) -> Bool {
  @left <= other.left and other.right <= @right and @top <= other.top and other.bottom <= @bottom
}

pub fn Box.overlaps(self, other: Box) -> Bool {
  @left < other.right and other.left < @right and @top < other.bottom and other.top < @bottom
}

const curve_steps = 20

// One coordinate of a cubic Bézier curve, some steps along it.
fn on_curve(controls: [Int], along: Int) -> Int {
  left = curve_steps - along
  (
    controls[0] * left.pow(3) + 3 * controls[1] * left * left * along
      + 3 * controls[2] * left * along * along + controls[3] * along.pow(3)
  ) / curve_steps.pow(3)
}

// Points that a path goes through, in order: its corners, and some along each curve.
pub fn trace_path(element: Str) -> List<Point> {
  var spaced = attribute(element, "d")
  for command in ["M", "L", "C", "H", "h", "v", "a"] {
    spaced = spaced.replace(command, ";{command} ")
  }

  var points = List<Point>()
  for step in spaced.split(';').list()[1..] {
    values = step[1..].words().map(word => whole(word))
    pen = points.last() else Point { x: 0, y: 0 }
    match (step[0], values[..]) {
      ('M' | 'L', _) => points.append(values.chunks(2).map(xy => Point { x: xy[0], y: xy[1] }))
      ('C', [x1, y1, x2, y2, x, y]) => for along in 1..=curve_steps {
        points.push(Point {
          x: on_curve([pen.x, x1, x2, x], along),
          y: on_curve([pen.y, y1, y2, y], along),
        })
      }
      ('H', [x]) => points.push(Point { x, y: pen.y })
      ('h', [right]) => points.push(Point { x: pen.x + right, y: pen.y })
      ('v', [down]) => points.push(Point { x: pen.x, y: pen.y + down })
      ('a', [radius, radius_y, 0, _, clockwise, 0, down])
          if radius == radius_y and down.abs() == 2 * radius => {
        // An upright half circle, by its farthest point. Going down clockwise bulges to the right.
        bulge = if (down > 0) == (clockwise == 1) { radius } else { -radius }
        points.push(Point { x: pen.x + bulge, y: pen.y + down / 2 })
        points.push(Point { x: pen.x, y: pen.y + down })
      }
      else => panic("can't read {step}")
    }
  }

  points
}

// A character's width in Helvetica, rounded up, in hundredths of the font's size.
table character_width(character: Char) -> Int {
  ' ' or ',' or '.' or 'f' or 'i' or 'l' or 't' => 28
  'r'                     => 34
  'm' or 'w' or 'A'..='Z' => 84
  '…'                     => 100
  else                    => 56
}

pub fn words_of(text: Str) -> Str { text.cut('>').1 else panic("{text} isn't an element") }

// The lines of each entry on a page of hints.
pub fn hint_entries(svg: Str) -> List<List<Text>> {
  svg.split_text(`<g class="entry">`)
    .list()[1..]
    .map(entry => elements(entry, "text").map(text => copy words_of(text)))
}

// Where a rectangle, a path or a line of text is drawn.
pub fn box(element: Str) -> Box {
  match element.cut(' ').0 {
    "rect" => {
      (left, top) = (measure(element, "x"), measure(element, "y"))
      Box {
        left,
        top,
        right: left + measure(element, "width"),
        bottom: top + measure(element, "height"),
      }
    }
    "path" => around(trace_path(element))
    "text" => {
      x = if element.contains(" x=") { measure(element, "x") } else { 0 }
      (y, size) = (measure(element, "y"), measure(element, "font-size"))
      width =
        words_of(element).char_list().sum(character => character_width(character)) * size / 100
      reach = if element.contains(`"bold"`) { width * 6 / 10 } else { width / 2 }  // Bold is wider.
      Box { left: x - reach, top: y - size * 3 / 4, right: x + reach, bottom: y + size / 4 }
    }
    else => panic("can't measure {element}")
  }
}

// Where everything is drawn. It panics at an element that it doesn't know, so none is passed over.
pub fn boxes(svg: Str) -> List<Box> {
  var found = List<Box>(), origin = Point { x: 0, y: 0 }, sign = 1
  for element in svg.split('<').list()[1..] {
    if element.starts_with("g transform=") {
      (center, rotation) = placement(element)
      origin = center
      sign = if rotation == 180 { -1 } else { 1 }
    } else if element.starts_with("/g>") {
      origin = Point { x: 0, y: 0 }
      sign = 1
    } else if not ["/", "svg ", "style>", "title>", "g class="].any(
      tag => element.starts_with(tag)
    ) {
      Box { left, top, right, bottom } = box(element)
      found.push(around([
        origin.moved(sign * left, sign * top),
        origin.moved(sign * right, sign * bottom),
      ]))
    }
  }

  found
}

// The smallest box that holds all that's drawn.
pub fn extent(svg: Str) -> Box {
  around(boxes(svg).flat_map(area => {
    [Point { x: area.left, y: area.top }, Point { x: area.right, y: area.bottom }]
  }))
}

// The part of the page that a printer can reach, which is all but a quarter of an inch.
pub fn printable(svg: Str) -> Box {
  [_, "0", width, height] = attribute(svg, "viewBox").words().list() else panic("no view box")
  Box { left: -whole(width) / 2, top: 0, right: whole(width) / 2, bottom: whole(height) }.grown(-64)
}
