// These tests use the key as a host would: they read its words, fold the plain model of paper, and
// compare that with its pictures.
import ./packet { Depth, Edge, Grid, Way }
import ./paper_model { Leaf }
import ./picture { Box, attribute, between, box, boxes, elements, paths_in, trace_path, words_of }
import ./puzzle { Grade }
import ./samples { puzzle_of }
import ./sheet
import ./sheet_page

fn expect_shows(svg: Str, leaves: [Leaf], numbers: [Int]) {
  drawn = picture.numerals(svg).map(numeral => {
    (numeral.number, numeral.rotation, picture.fill_at(svg, numeral.x, numeral.y) != "#ffffff")
  })

  expect drawn == leaves.map(leaf => (numbers[leaf.square], leaf.rotation, leaf.shows_back))
}

// The red outline holds just the squares that move, and the arrow leads from them to the rest.
fn expect_marks(step: Str, fold: Fold, columns: Int, rows: Int) {
  [outline, crease] = paths_in(step, "flap") else panic("no flap")
  Box { left, top, right, bottom } = box(outline)
  for cell, numeral in picture.numerals(step) {
    from_edge = match fold.edge {
      :left => cell % columns
      :right => columns - 1 - cell % columns
      :top => cell / columns
      :bottom => rows - 1 - cell / columns
    }

    expect (left < numeral.x < right and top < numeral.y < bottom) == (from_edge < fold.depth)
  }

  // The dashed crease is the flap's inner side.
  line = box(crease)
  expect match fold.edge {
    :left => line.left == right and line.right == right
    :right => line.left == left and line.right == left
    :top => line.top == bottom and line.bottom == bottom
    :bottom => line.top == top and line.bottom == top
  }

  [arch, head] = paths_in(step, "arrow") else panic("no arrow")
  [tail, .., tip] = trace_path(arch) else panic("not an arch")
  expect trace_path(head)[1] == tip
  expect match fold.edge {
    :left => left < tail.x < right < tip.x
    :right => tip.x < left < tail.x < right
    :top => top < tail.y < bottom < tip.y
    :bottom => tip.y < top < tail.y < bottom
  }

  expect (attribute(arch, "stroke-dasharray") == "none") == (fold.way == :forward)
}

// Edge on, the red flap leaves one end of the packet, curls around outside it, and lies along it.
fn read_side_view(step: Str) -> Way {
  [rest, flap] = paths_in(step, "side-view") else panic("no side view")
  expect attribute(rest, "stroke") == drawing.ink and attribute(flap, "stroke") == drawing.red_ink

  [hinge, far_end] = trace_path(rest) else panic("the packet isn't a line")
  [start, curl, landing, tip] = trace_path(flap) else panic("the flap isn't a curl and a line")
  expect start == hinge and curl.x < hinge.x < tip.x <= far_end.x
  expect far_end.y == hinge.y and tip.y == landing.y and tip.y != hinge.y

  // A page's y grows downward.
  if tip.y < hinge.y { :forward } else { :behind }
}

fn share_a_pile(paper: paper_model.Paper, numbers: [Int], a: Int, b: Int) -> Bool {
  paper.piles().any(pile => [a, b].all(number => pile.any(leaf => numbers[leaf.square] == number)))
}

// A key's introduction, its steps and its finished pile.
fn sections(key: Str) -> (Str, List<Str>, Str) {
  (above, some(pile)) = key.cut_text(`<g class="pile">`) else panic("no pile")
  parts = above.split_text(`<g class="step">`).list()
  (parts[0], copy parts[1..], pile)
}

fn expect_key_works(made: Puzzle, printed_on: Paper = :letter) {
  numbers = picture.numerals(sheet_page.draw(made, :front, :a4)).map(numeral => numeral.number)
  key = draw(made, printed_on)
  (_, steps, pile) = sections(key)

  var paper = paper_model.flat(made.sheet.grid)
  for step in steps {
    fold = picture.read_instruction(step)
    expect_shows(step, paper.piles().map(leaves => leaves[0]), numbers)
    expect_marks(step, fold, paper.rows[0].size, paper.rows.size)
    expect read_side_view(step) == fold.way

    next = paper.folded(fold)
    caption = step.split('>').first_where(text => text.contains(" meets ")) else panic("no caption")
    for pair in caption.cut('<').0.trim_suffix(" …").split_text(", ") {
      [a, b] = pair.split_text(" meets ").map(word => picture.whole(word)) else panic("no pair")
      expect share_a_pile(next, numbers, a, b) and not share_a_pile(paper, numbers, a, b)
    }

    paper = next
  }

  expect paper.numbering() == numbers
  expect_shows(pile, paper.piles()[0], numbers)
}

test "the printed key solves the printed sheet, and each picture shows the paper at that step" {
  (columns, rows) = each((3, 3), (4, 3), (3, 5), (4, 4))
  made = puzzle_of(each(Grade.all), columns, rows, each(1..=3))
  expect_key_works(made)
}

test "the key works for the smallest and narrowest sheets" {
  (grade, columns, rows) = each((Grade.easy, 2, 2), (Grade.medium, 5, 2), (Grade.medium, 2, 5))
  expect_key_works(puzzle_of(grade, columns, rows, each(1..=8)))
}

fn expect_apart(areas: [Box]) {
  for i, area in areas {
    expect areas[..i].filter(earlier => area.overlaps(earlier)) == []
  }
}

// Two millimeters of white, and half the width of each of the two lines.
const arrow_clearance = 20 + 6

// A step keeps to its frame, and nothing in it hides anything else. Returns the frame.
fn expect_step_fits(step: Str, number: Int) -> Box {
  rectangles = elements(step, "rect").map(rectangle => box(rectangle))
  frame = rectangles[0]
  for area in boxes(step) { expect frame.holds(area) }

  lines = elements(step, "text").filter(text => text.contains(" x="))
  expect words_of(lines[0]) == "{number}"

  squares = rectangles[1..rectangles.size - 1]
  side_view = box(paths_in(step, "side-view")[1])
  parts = squares + lines.map(line => box(line)) + [side_view]
  expect_apart(parts)
  whole_side_view = picture.extent(between(step, `<g class="side-view">`, "</g>"))
  for Point { x, y } in paths_in(step, "arrow").flat_map(path => trace_path(path)) {
    dot = Box { left: x, top: y, right: x, bottom: y }
    expect parts.filter(part => part.overlaps(dot)) == []
    expect not whole_side_view.grown(arrow_clearance).overlaps(dot)
  }

  frame
}

fn expect_key_fits(made: Puzzle, paper: Paper) {
  key = draw(made, paper)
  page = picture.printable(key)
  expect page == picture.printable(sheet_page.draw(made, :front, paper))
  for area in boxes(key) { expect page.holds(area) }

  (opening, steps, pile) = sections(key)
  expect opening.contains(">{made.label()}<")

  // The frames come in reading order, between the introduction and the pile.
  frames = List.filled_by(steps.size, i => expect_step_fits(steps[i], i + 1))
  expect frames.map(frame => (frame.top, frame.left)).is_sorted()
  expect_apart(frames)
  for area in boxes(opening) { expect area.bottom < frames[0].top }
  for area in boxes(pile) { expect area.top > frames[frames.size - 1].bottom }
  expect_apart(elements(pile, "rect").map(square => box(square)))
}

test "keys of every size and length work, and lie on the page on either paper" {
  grid = Grid { columns: each(2..=5), rows: each(2..=5) }

  // The layout depends on the number of folds. A side of 4 or 5 can save one by a deep fold.
  most = grid.columns - 1 + grid.rows - 1
  length = most - each(0..=[grid.columns, grid.rows].count(side => side >= 4))
  paper = each(Paper.all)
  for made in samples.with_key_of(length, grid, 4) {
    expect_key_works(made, paper)
    expect_key_fits(made, paper)
  }
}

test "the arrow keeps clear of the side view in the key where it once ran up against it" {
  // These folds number the sheet of hard 5x5 seed 3, which is slow to make from its seed.
  var packet = Packet.flat(Grid { columns: 5, rows: 5 })
  folds: List<(Edge, Depth, Way)> = [
    (:right, 1, :forward),
    (:right, 1, :forward),
    (:top, 2, :behind),
    (:left, 1, :behind),
    (:bottom, 1, :forward),
    (:right, 1, :behind),
    (:top, 1, :forward),
  ]

  for (edge, depth, way) in folds { packet = packet.folded(Fold { edge, depth, way }) }
  made = puzzle.puzzle_from(sheet.numbered_by(packet), :hard, 3) else panic("it isn't hard")
  expect made.sheet.numbers[..5] == [15, 14, 19, 17, 18]
  expect_key_fits(made, :a4)
}

// The flat sheet, narrowed to this many columns and rows.
fn narrowed(grid: Grid, columns: Int, rows: Int) -> Packet {
  var packet = Packet.flat(grid)
  for _ in columns..grid.columns {
    packet = packet.folded(Fold { edge: :left, depth: 1, way: :forward })
  }

  for _ in rows..grid.rows {
    packet = packet.folded(Fold { edge: :top, depth: 1, way: :forward })
  }

  packet
}

// Where a step's arrow goes depends only on its frame's size, the packet's shape and the fold.
test "every fold of every shape of packet fits in every size of frame" {
  grid = Grid { columns: 5, rows: 5 }
  made = samples.with_key_of(each(6..=8), grid, 1)[0]
  key = draw(made, each(Paper.all))
  Box { left, top, right, bottom } = box(elements(key, "rect")[0])
  panel = Panel { corner: Point { x: left, y: top }, width: right - left, height: bottom - top }

  packet = narrowed(grid, each(1..=5), each(1..=5))
  for fold in packet.possible_folds() {
    _ = expect_step_fits(group("step", panel.draw(8, made.sheet, packet, fold)).xml(), 8)
  }
}

test "a letter is all that's added to a key, large and clear at its top" {
  made = samples.folded_at_random(Grid { columns: 5, rows: 5 }, Int.min_value())
  paper = each(Paper.all)
  letter = each("A", "BW")
  (text, plain) = picture.split_letter(draw(made, paper, letter))
  expect words_of(text) == letter and plain == draw(made, paper)

  area = box(text)
  expect picture.printable(plain).holds(area)
  expect boxes(plain).filter(other => other.overlaps(area.grown(20))) == []
  expect area.bottom < panels_top and area.bottom - area.top >= 120
}

test "the side view puts a flap that's folded forward on top, and one folded behind underneath" {
  way = each(Way.all)
  view = group("side-view", fold_picture.side_view(Point { x: 100, y: 100 }, way))
  expect read_side_view(view.xml()) == way
}
