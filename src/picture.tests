// Reads a drawn page back, for the tests.

// A square's number as it's drawn: where its center is, and how far it's rotated.
pub data Numeral { x: Int, y: Int, turn: Int, number: Int }

// The text between the first `start` and the next `end`.
pub fn between(text: Str, start: Str, end: Str) -> Str {
  (_, some(rest)) = text.cut_text(start) else panic("no {start} in the picture")
  rest.cut_text(end).0
}

pub fn whole(text: Str) -> Int { text.to_int() else panic("{text} isn't a whole number") }

// The numbers on the squares, in reading order by where they're drawn.
pub fn numerals(svg: Str) -> List<Numeral> {
  groups = svg.split_text("<g transform=").list()
  found = groups[1..].map(group => {
    [x, y] = between(group, "translate(", ")").words().list() else panic("not a point")
    number = whole(between(between(group, "<text", "/text>"), ">", "<"))
    Numeral { x: whole(x), y: whole(y), turn: whole(between(group, "rotate(", ")")), number }
  })

  found.sorted_by(numeral => (numeral.y, numeral.x))
}

// The points of the first path in the group with this name.
pub fn path_points(svg: Str, name: Str) -> List<(Int, Int)> {
  path = between(between(svg, "<g class=\"{name}\">", "</g>"), " d=\"M", "\"")
  numbers = path.replace("L", " ").replace("C", " ").words().map(word => whole(word))
  numbers.chunks(2).map(pair => (pair[0], pair[1]))
}

// The fill of the rectangle that's drawn last at a point.
pub fn fill_at(svg: Str, x: Int, y: Int) -> Text {
  var fill = "none"
  for rectangle in svg.split_text("<rect").list()[1..] {
    [left, top, width, height] = [" x", " y", " width", " height"].map(name => {
      whole(between(rectangle, "{name}=\"", "\""))
    }) else panic("four numbers")

    color = between(rectangle, " fill=\"", "\"")
    if left < x < left + width and top < y < top + height and color != "none" { fill = color }
  }

  fill
}
