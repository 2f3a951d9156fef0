// Puts a pack's pages in order, in one file for the guests and one for the host.
import ./drawing { Paper }
import ./heading { usual_title }
import ./hint_page
import ./key_page
import ./party { Pack }
import ./sheet_page

pub fn for_guests(pack: Pack, paper: Paper, title: Str = usual_title) -> Text {
  document(paper, "the guests' sheets", guest_pages(pack, paper, title))
}

pub fn for_host(pack: Pack, paper: Paper, title: Str = usual_title) -> Text {
  pages = hint_page.draw(pack.entries, paper, title) + key_pages(pack, paper, title)
  document(paper, "the host's hints and keys", pages)
}

fn guest_pages(pack: Pack, paper: Paper, title: Str) -> List<Text> {
  // Each piece of paper has its guest's front, and then the same puzzle's back.
  claim result.size == 2 * pack.guests
  claim every guest in 0..pack.guests {
    entry = pack.entries[guest % pack.entries.size]
    result[2 * guest] == sheet_page.draw(entry.puzzle, :front, paper, entry.letter, title)
      and result[2 * guest + 1] == sheet_page.draw(entry.puzzle, :back, paper, entry.letter, title)
  }

  var pages = List<Text>()
  for at in pack.deal() {
    entry = pack.entries[at]
    pages.push(sheet_page.draw(entry.puzzle, :front, paper, entry.letter, title))
    pages.push(sheet_page.draw(entry.puzzle, :back, paper, entry.letter, title))
  }

  pages
}

fn key_pages(pack: Pack, paper: Paper, title: Str) -> List<Text> {
  // Each puzzle has one key, which has the letter that's on its sheets.
  claim result.size == pack.entries.size
  claim every at, entry in pack.entries {
    result[at] == key_page.draw(entry.puzzle, paper, entry.letter, title)
  }

  pack.entries.map(entry => key_page.draw(entry.puzzle, paper, entry.letter, title))
}

// A browser rounds the paper's size. A page that ran over by a hair would be shrunk, or followed by
// a blank one that parts fronts from their backs, so the last blank millimeter of each is cropped.
fn document(paper: Paper, subject: Str, pages: [Text]) -> Text {
  sections = pages.map(svg => "<section>\n{svg}</section>\n").join("")
  """
    <!doctype html>
    <html lang="en">
    <head>
    <meta charset="utf-8">
    {drawing.tab(subject).text()}
    <style>
    @page \{ size: {paper.name}; margin: 0 }
    body \{ margin: 0 }
    svg \{ display: block }
    section + section \{ break-before: page }
    @media print \{ section \{ height: {paper.height / 10 - 1}mm; overflow: hidden } }
    </style>
    </head>
    <body>
    {sections}</body>
    </html>

    """
}
