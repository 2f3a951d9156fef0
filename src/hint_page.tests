import ./picture { box, boxes, elements, words_of }
import ./samples { pack_of }

test "the hints are the number of folds and then the first two, but never the last" {
  key = [
    Fold { edge: :right, depth: 2, way: :behind },
    Fold { edge: :top, depth: 1, way: :forward },
    Fold { edge: :left, depth: 1, way: :forward },
    Fold { edge: :bottom, depth: 1, way: :behind },
  ]

  (first, second) = ("Fold the right 2 columns behind.", "Fold the top row forward.")
  expect hints(key[..2]) == ["It takes 2 folds.", first]
  expect hints(key[..3]) == ["It takes 3 folds.", first, second]
  expect hints(key) == ["It takes 4 folds.", first, second]
}

test "each puzzle has one entry, in order, and no page is empty" {
  pack = pack_of(:medium, 3, 4, 1, each(1, 17, 18, 19, 20, 100))
  pages = draw(pack.entries, each(Paper.all))
  for svg in pages {
    expect not picture.hint_entries(svg).is_empty()
    expect svg.contains("hold it with the white front facing you and its numbers upright")
  }

  expect pages.flat_map(svg => picture.hint_entries(svg)) == pack.entries.map(entry => {
    [entry.letter, "seed {entry.puzzle.seed}"] + hints(entry.puzzle.key)
  })
}

test "a full page of the longest seeds and hints can be printed, and nothing on it overlaps" {
  pack = pack_of(:medium, 4, 3, Int.min_value(), 100)
  pages = draw(pack.entries, each(Paper.all))
  expect pages.any(svg => svg.contains("Fold the right 2 columns forward."))
  for svg in pages {
    areas = boxes(svg)
    for i, area in areas {
      expect picture.printable(svg).holds(area)
      expect areas[..i].filter(earlier => area.overlaps(earlier.grown(5))) == []
    }
  }
}

test "each hint stands under its number" {
  pack = pack_of(:easy, 3, 3, 1, 1)
  lines = elements(draw(pack.entries, :a4)[0], "text")
  for index, hint in hints(pack.entries[0].puzzle.key) {
    [number, line] = lines.filter(text => ["Hint {index + 1}", hint].has(words_of(text)))
      else panic("no hint {index + 1}")
    expect box(number).left + box(number).right == box(line).left + box(line).right
  }
}
