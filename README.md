# Fold the Pages in Order

`fold-pages` makes a party puzzle that takes one sheet of paper for each guest: a grid of numbered
squares, to be folded along its creases into one pile that reads 1, 2, 3 and so on. It tries every
way to fold the grid, picks a surprising one, and saves the sheet's front and back, and a key that
draws each fold, as three SVG files. Or it makes a pack for a whole party, as two HTML files.

## Running it
    stet build                                   # writes tmp/main
    tmp/main party                               # a new medium puzzle, in the folder party
    tmp/main party --grade hard --size 4x5 --seed 7 --paper letter
    tmp/main party --guests 20                   # a pack for twenty guests
    tmp/main party --title "Sam is 40"           # with your own heading

It prints the names of the files, such as `hard-4x5-7-letter-front.svg`. The name has all that you
need to make that puzzle again. A size is columns by rows, each from 2 to 5, and the paper is `a4`
unless you choose `letter`. The largest size takes about 3 seconds and 400 MB.

| Grade | Usual size | What it takes |
|-|-|-|
| `easy` | 3x3 | A plain accordion: pleat the sheet one way, and then the other |
| `medium` | 3x4 | More than an accordion, switching between columns and rows once or twice. It needs more than 2x2 |
| `hard` | 4x4 | At least three such switches, however it's solved. It needs 3x3 or larger |

Open the files in a browser, and print the front and the back on the two sides of one sheet, at 100%
and turning it over on its long edge. Guests cut out the grid, and the rules are in its margin. Keep
the key to yourself.

## A party pack
`--guests N`, for N from 1 to 100, makes a different puzzle for each guest, from the seed and those
after it, and gives each a letter. If 300 seeds don't make enough, as when there are only the eight
easy sheets, the puzzles are dealt again from A. A mirror image counts as another sheet, so that a
pack you've printed keeps its letters. The largest pack takes about 5 seconds.

    $ tmp/main party --guests 3 --seed 1
    medium-3x4-1-a4-for-3-guests.html
    medium-3x4-1-a4-for-3-host.html
    A: seed 1, 1 sheet
    B: seed 2, 1 sheet
    C: seed 3, 1 sheet

Print the guests' file from a browser as one two-sided job, at 100% and turning on the long edge.
Each sheet has its letter in a corner, inside the cut. The host's file is for you. It lists each
letter's hints, to read out one at a time to a guest who's stuck, and then has each letter's key.

## A title
`--title TEXT` puts your words in place of "Fold the Pages in Order" at the head of every front, key
and page of hints, for a lone puzzle or a pack. It takes 1 to 60 characters in any language, counted
as code points. They can't all be spaces or invisible (Unicode's default-ignorable characters). None
may be a control character, such as a tab or a line break, or one of the direction controls U+202A
to U+202E and U+2066 to U+2069. A heading that might not fit is set smaller, on one line, which on a
front begins at about 30 letters. The files' names stay the same, so a run replaces the same
puzzle's files whatever title they had.

A heading runs from the right if most of the title's words are in a right-to-left script, such as
Hebrew or Arabic, and from the left if most aren't. The title is split at spaces, each word counts
by its first letter, and words with no letter are skipped. On a tie, the title's first letter
decides. You can overrule this by typing U+200E first, for the left, or U+200F, for the right, but
only in a title that has letters of both directions.

The browser picks the font, so a heading's width is estimated. These have known widths:
- Latin, Greek and Cyrillic, with the accents from U+0300 to U+033F, but not polytonic Greek or the
  rarest letters
- Georgian and Armenian
- Hebrew, Arabic and Persian, with their vowel marks
- Devanagari, Bengali, Gurmukhi, Gujarati, Thai and Lao
- Chinese, Japanese and Korean, but not their own punctuation or their rarest characters
- ASCII's and Latin-1's digits and signs, the punctuation from U+2000 to U+2030, and the symbols
  from U+2600 to U+27BF and from U+1F000 to U+1FAFF
- Emoji, apart from ⌨ without U+FE0F. An emoji of several code points, such as a flag or a family,
  takes the room of one emoji
- The invisible joiners and direction marks, U+200C to U+200F, and the variation selectors

Any other character gets a wide sign's room, which is twice the size of the lettering. So does any
other accent, or one that's on a letter of another script, since it may be drawn as a box. A few
signs that are as long as words, such as U+FDFD, get more. A heading with such characters may be
smaller than it need be. One may overflow if the browser lacks a font for a listed script, or draws
a joined emoji in parts.

## How sure it is
Here a *solution* starts from the front, ends with 1 on top, never turns the packet over and never
moves more than half of it. A *switch* is a change from folding columns to folding rows, or back.

The proofs have three gaps in common. They don't say that the program finds a puzzle. They cover the
numbers and folds, but not the words and pictures that show them on a page. And they rely on the
program's own list of the folds that are allowed, which is only tested.

**Proved,** on every grid:
- After any folds, no square is lost, the paper isn't torn, no two squares fill the same space, and
  no joint between squares passes through another.
- A fold moves just the columns or rows that it names. They turn over as one block, and land above
  all the rest if it's forward, or below if it's behind. Their path through the air isn't covered.
- The key's folds end in one pile that reads 1, 2, 3 and so on from the top, with every square in
  it. Each run checks this again.
- No solution is plainer than the key. Plainer means fewer switches, then fewer folds, then fewer
  folds behind.
- Every solution of a hard sheet has at least three switches. A medium sheet's key has one or two.
- A puzzle has the grade, size and seed that it was made for. Reading those from the command line is
  only tested.
- A square has the same number on its front and its back.
- No two of a pack's puzzles have the same letter, or the same numbers in the same places on their
  fronts. One may still be the mirror image of another. No puzzle is dealt twice until all have been
  dealt. Which seeds a pack uses is only tested.
- In a pack, each guest's front is followed by the same puzzle's back, and each puzzle has one key.
  All three are drawn with that puzzle's letter. Joining the pages into files is only tested.
- The folds that hints give away are a key's first two, but never its last. Listing them under the
  right letter is only tested.
- A title is accepted only if it has a character that's neither a space nor default-ignorable, and
  none of the nine direction controls. That good titles are accepted is only tested.
- A run that exits with 2 writes nothing. Which options make it do so is only tested.
- Nothing is printed on standard output until the saving is over, so a closed pipe, as with
  `| head -1`, can't cost you a page.

That a heading fits the page is **not proved**. Its size comes from an estimate of its width, and
only the arithmetic from that estimate to a size is proved. The estimate has the limits that are
given under "A title".

**Checked on every run,** and it's proved that no puzzle skips the check:
- A sheet is graded easy if its numbers snake back and forth as an accordion's do, and never
  otherwise. Recognizing such a snake is only tested.

**Only tested,** mostly against a separate, plain model of paper:
- At each step of random folds, the program allows the same folds as the model, and leaves the
  layers in the same order and facing.
- On every size, the eight sheets that pleating solves are taken for snakes.
- Up to twelve squares, the search finds every sheet that can be solved, and each has the right
  grade even for a guest who folds at any crease and ends with 1 at either end. On larger sizes, the
  sheets of each grade are counted, and compared with a separate program's counts. For 4x5, 5x4 and
  5x5 that's done by slow/grades.stet, which takes minutes and has to be run by hand.
- On every size and both papers, the back's numbers and creases lie right behind the front's, and
  its tint covers the front's border evenly. A printer's own alignment isn't tested.
- The key's printed words solve the printed sheet, and each step shows the right numbers, sides,
  flap, arrow and side view. This is tried on a few keys of every size and length, on both papers.
- For those sheets and keys, everything lies a quarter of an inch inside the page, including the
  finished pile, and each step keeps to its own frame. The widths of words are estimated from
  Helvetica's, so a much wider font could overflow.
- A fold's arrow keeps 2 mm from the side view and its label, for every fold of every shape of
  packet, in every size of frame.
- The same options and seed make the same files. For at least one seed of each grade and size, the
  front's numbers are compared with a record of them, so that new keys go on fitting printed sheets.
  For six puzzles, so are the bytes of the front and the back.
- A pack keeps the puzzles that its seeds make alone, and stops when it should. This is compared
  with a plain version on small grids. The largest pack of each grade takes under 30 seconds.
- In a few packs, each guest's letter is read from the file, and leads to one key whose words solve
  that sheet, and to hints that begin that key. On every size and both papers, the letter is all
  that's added to a sheet, and lies clear of the number, the creases and the cut.
- Printed to PDF by Chromium, a pack has one side for each page, and its backs are centered and at
  true size. That's done by slow/print_packs.py, which has to be run by hand. No other browser has
  been tried, and no real printer.
- A title changes only the headings, and Python's XML and HTML parsers read awkward ones back as
  plain text. Bad titles are refused. Without one, the bytes of two puzzles' and two packs' files
  are compared with a record of them, and so are a puzzle's and a pack's for 157 titles of ASCII.
- A heading runs the way that the rule above says, on every kind of page, for random mixes of
  English, Hebrew, numbers and emoji.
- Each unlisted character up to U+1FFFF gets a wide sign's room, though those that share a block
  with listed ones aren't tried. So does an accent on a letter of another script. Georgian's and
  Armenian's everyday letters get a little more than their measured widths. Random emoji of every
  kind take the room of one.
- Headings of every length stay on the paper and clear of a key's letter. slow/measure_titles.py,
  which takes minutes and has to be run by hand, measures about 31,000 titles in Chromium, in
  Liberation Serif and DejaVu Serif. Georgia, Georgian's modern capitals and the fonts for Asian
  scripts haven't been measured, so their widths are generous guesses.
- A run leaves other puzzles' and packs' files alone, and exits with 1 if it can't save its own.
