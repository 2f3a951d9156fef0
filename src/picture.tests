// Reads a drawn page back, for the tests.

// A square's number as it's drawn: where its center is, and how far it's rotated.
pub data Numeral { x: Int, y: Int, turn: Int, number: Int }

// The text between the first `start` and the next `end`.
pub fn between(text: Str, start: Str, end: Str) -> Str {
  (_, some(rest)) = text.cut_text(start) else panic("no {start} in the picture")
  rest.cut_text(end).0
}

fn whole(text: Str) -> Int { text.to_int() else panic("{text} isn't a whole number") }

// The numbers on the squares, in reading order by where they're drawn.
pub fn numerals(svg: Str) -> List<Numeral> {
  groups = svg.split_text("<g transform=").list()
  found = groups[1..].map(group => {
    [x, y] = between(group, "translate(", ")").words().list() else panic("not a point")
    number = whole(between(between(group, "<text", "/text>"), ">", "<"))
    Numeral { x: whole(x), y: whole(y), turn: whole(between(group, "rotate(", ")")), number }
  })

  found.sorted_by(numeral => (numeral.y, numeral.x))
}
