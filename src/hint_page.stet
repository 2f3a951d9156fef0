// Draws the host's list of hints, with an entry for each puzzle of a pack.
import markup
import ./drawing { Paper, Point, bold_label, content_width, faint_ink, group, label, stroke }
import ./fold_words
import ./heading { usual_title }
import ./packet { Fold }
import ./party { Entry }

const list_top = 520
const bottom_margin = 120
const entry_height = 120

// The middle of each column.
const letter_x = -730
const hint_xs = [-380, 60, 640]

// The folds that hints give away.
fn hinted_folds(key: [Fold]) -> [Fold] {
  require not key.is_empty()

  // They're the key's first two, but never its last.
  claim result.size <= 2 and result.size < key.size and result == key[..result.size]
  claim result.size == 2 or result.size == key.size - 1

  key[..key.size - 1].first_items(2)
}

fn hints(key: [Fold]) -> List<Text> {
  count: List<Text> = ["It takes {key.size} folds."]
  count + hinted_folds(key).map(fold => fold_words.instruction(fold))
}

// As many pages as the entries need.
pub fn draw(entries: [Entry], paper: Paper, title: Str = usual_title) -> List<Text> {
  per_page = (paper.height - list_top - bottom_margin) / entry_height
  entries.chunks(per_page).map(listed => page(listed, paper, title))
}

fn page(entries: [Entry], paper: Paper, title: Str) -> Text {
  var parts = introduction(title)
  for index, entry in entries {
    parts.push(group("entry", row(entry, list_top + index * entry_height)))
  }

  drawing.page(paper, "hints", parts)
}

fn introduction(title: Str) -> List<Html> {
  lines = [
    "Find the letter that's in the corner of the guest's sheet, and read out one hint at a time.",
    "Open the sheet flat, and hold it with the white front facing you and its numbers upright.",
    "Never turn the packet over or around. A fold moves all of its layers:",
    "forward goes toward you, on top of the rest, and behind goes underneath.",
  ]

  var parts: List<Html> = [heading.draw(180, 72, title, ": hints")]
  for index, line in lines {
    parts.push(label(Point { x: 0, y: 260 + index * 48 }, 34, line))
  }

  for index, x in hint_xs {
    parts.push(label(Point { x, y: list_top - 20 }, 30, "Hint {index + 1}", faint_ink))
  }

  parts
}

fn row(entry: Entry, top: Int) -> List<Html> {
  var parts: List<Html> = [
    stroke("M{-content_width / 2} {top}h{content_width}", faint_ink, 2),
    bold_label(Point { x: letter_x, y: top + 60 }, 56, entry.letter),
    label(Point { x: letter_x, y: top + 102 }, 27, "seed {entry.puzzle.seed}", faint_ink),
  ]

  for index, hint in hints(entry.puzzle.key) {
    parts.push(label(Point { x: hint_xs[index], y: top + 72 }, 33, hint))
  }

  parts
}
