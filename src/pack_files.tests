// These tests use the two files as a party would, and know of a sheet only what's printed on it.
import ./packet { Side }
import ./paper_model
import ./party { Guests }
import ./picture { Numeral, between, numerals, split_heading, split_letter, words_of }
import ./puzzle { Grade }
import ./samples { pack_of, puzzle_of }

// The pictures of a file, which are all that its body holds.
fn pages_of(file: Str) -> List<Text> {
  sections = between(file, "<body>\n", "</body>").split_text("</section>\n").list()
  expect sections.last() == ""
  sections[..sections.size - 1].map(section => {
    svg = section.strip_prefix("<section>\n") else panic("there's something between the pages")
    expect svg.starts_with("<svg ") and svg.ends_with("</svg>\n") and svg.count("<svg") == 1
    copy svg
  })
}

fn letter_of(svg: Str) -> Text { words_of(split_letter(svg).0) }

fn each_pack() -> Pack {
  choices: List<(Grade, Side, Side, Guests)> = [
    (:easy, 2, 2, 1),
    (:easy, 2, 2, 11),
    (:medium, 2, 5, 20),
    (:medium, 4, 3, 30),
    (:hard, 3, 3, 100),
  ]

  (grade, columns, rows, guests) = each(choices)
  pack_of(grade, columns, rows, 13, guests)
}

test "each piece of paper has a front with its own back, and no puzzle is repeated early" {
  pack = each_pack()
  pages = pages_of(for_guests(pack, each(Paper.all)))
  expect pages.size == 2 * pack.guests

  var letters = Map<List<Int>, Text>()
  for guest, sides in pages.chunks(2) {
    (front, back) = (numerals(sides[0]), numerals(sides[1]))
    expect sides[0].contains(" · front<") and sides[1].contains(" · back<")
    expect Set.of(back) == Set.of(front.map(numeral => Numeral { ..numeral, x: -numeral.x }))
    expect letter_of(sides[1]) == letter_of(sides[0])

    numbers = front.map(numeral => numeral.number)
    expect letters.has(numbers) == (guest >= pack.entries.size)
    expect letters.get_or_insert(numbers, letter_of(sides[0])) == letter_of(sides[0])
  }

  expect letters.values() == pack.entries.map(entry => entry.letter)
}

test "a sheet's letter leads to the one key that solves it, and to hints that begin that key" {
  pack = each_pack()
  paper = each(Paper.all)
  grid = pack.entries[0].puzzle.sheet.grid
  host_pages = pages_of(for_host(pack, paper))
  list = host_pages[..host_pages.size - pack.entries.size]
  keys = host_pages[list.size..]
  hints = list.flat_map(svg => picture.hint_entries(svg))
  expect keys.map(key => letter_of(key)) == hints.map(entry => entry[0])

  for sides in pages_of(for_guests(pack, paper)).chunks(2) {
    letter = letter_of(sides[0])
    [entry] = hints.filter(lines => lines[0] == letter) else panic("not just one entry")
    key = keys.first_where(page => letter_of(page) == letter) else panic("no key")
    steps = key.split_text(`<g class="step">`).list()[1..]

    var model = paper_model.flat(grid)
    for step in steps { model = model.folded(picture.read_instruction(step)) }
    expect model.numbering() == numerals(sides[0]).map(numeral => numeral.number)

    expect sides[0].contains(" · {entry[1]} · ") and entry[2] == "It takes {steps.size} folds."
    expect entry[3..].size == if steps.size == 2 { 1 } else { 2 }
    for index, hint in entry[3..] { expect steps[index].contains(">{hint}<") }
  }
}

test "the guests' pages are those that each seed makes alone, with just a letter added" {
  paper = each(Paper.all)
  pack = pack_of(:easy, 3, 3, 1, 10)
  expect pages_of(for_guests(pack, paper)).map(svg => split_letter(svg).1)
    == [1, 2, 3, 5, 7, 9, 12, 28, 1, 2].flat_map(seed => {
      alone = puzzle_of(:easy, 3, 3, seed)
      [sheet_page.draw(alone, :front, paper), sheet_page.draw(alone, :back, paper)]
    })
}

test "a file is set to print on its paper, a page to a side" {
  (paper, size, height) = each((Paper.a4, "a4", 296), (Paper.letter, "letter", 278))
  pack = pack_of(:easy, 2, 2, 1, 2)
  for file in [for_guests(pack, paper), for_host(pack, paper)] {
    head = between(file, "<head>", "</head>")
    expect head.contains(`<meta charset="utf-8">`) and head.contains("break-before: page")
    expect head.contains("size: {size}; margin: 0") and head.contains("height: {height}mm;")
    for svg in pages_of(file) { expect svg.contains("size: {size};") }
  }
}

// Nothing but the heading's words may differ.
fn expect_headed(titled: Str, plain: Str, words: Str) {
  (line, rest) = split_heading(titled)
  (usual_line, usual_rest) = split_heading(plain)
  expect words_of(line) == words
  expect line.cut('>').0 == usual_line.cut('>').0 and rest == usual_rest
}

test "a title heads every front, key and page of hints, and changes nothing else" {
  pack = each_pack()
  paper = each(Paper.all)
  (title, written) = each(("Sam is 40", "Sam is 40"), ("Tom & Jo <3", "Tom &amp; Jo &lt;3"))

  guests = pages_of(for_guests(pack, paper, title))
  plain_guests = pages_of(for_guests(pack, paper))
  expect guests.size == plain_guests.size
  for front in 0..guests.size by 2 {
    expect_headed(guests[front], plain_guests[front], written)
    expect guests[front + 1] == plain_guests[front + 1]
  }

  host = pages_of(for_host(pack, paper, title))
  plain_host = pages_of(for_host(pack, paper))
  expect host.size == plain_host.size
  for at, page in host {
    kind = if at < host.size - pack.entries.size { "hints" } else { "the key" }
    expect_headed(page, plain_host[at], "{written}: {kind}")
  }
}
