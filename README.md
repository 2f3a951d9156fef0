# Fold the Pages in Order

`fold-pages` makes a party puzzle that takes one sheet of paper for each guest. The sheet has a grid
of numbered squares, which the guest folds along its creases into one pile that reads 1, 2, 3 and so
on. The program tries every way to fold the grid, picks a surprising one, and saves the sheet with a
key that draws each fold. It can make one puzzle, or a pack for a whole party.

## Making a puzzle
Build the program once with `stet build`, which writes tmp/main. Then give it a folder to save in.

    $ tmp/main party --seed 1
    medium-3x4-1-a4-front.svg
    medium-3x4-1-a4-back.svg
    medium-3x4-1-a4-key.svg

It has saved those three files in the folder party. Open them in a browser, and print the front and
the back on the two sides of one sheet, at 100% and turning it over on its long edge. Your guest
cuts out the grid, and finds the rules in its margin. Keep the key to yourself.

The seed chooses the puzzle, so leave out `--seed` to get a new one each time. A file's name has all
that you need to make its puzzle again. You can also choose the grade, the size and the paper.

    $ tmp/main party --grade hard --size 4x5 --seed 7 --paper letter
    hard-4x5-7-letter-front.svg
    hard-4x5-7-letter-back.svg
    hard-4x5-7-letter-key.svg

A size is columns by rows, each from 2 to 5, and the paper is `a4` unless you choose `letter`. The
largest size takes about 3 seconds and 400 MB. The grade is `medium` unless you choose another, and
it depends on *switches*, which are changes from folding columns to folding rows, or back.

| Grade | Usual size | What it takes |
|-|-|-|
| `easy` | 3x3 | A plain accordion solves it: pleat the sheet one way, and then the other. Each size has only eight such sheets. |
| `medium` | 3x4 | It takes more than an accordion, with one or two switches. It needs a size larger than 2x2. |
| `hard` | 4x4 | It takes at least three switches, however it's solved. It needs 3x3 or larger. |

## Making a pack for a party
`--guests N` makes a different puzzle for each of 1 to 100 guests, and gives each puzzle a letter.

    $ tmp/main party --guests 3 --seed 1
    medium-3x4-1-a4-for-3-guests.html
    medium-3x4-1-a4-for-3-host.html
    A: seed 1, 1 sheet
    B: seed 2, 1 sheet
    C: seed 3, 1 sheet

Print the guests' file from a browser as one two-sided job, at 100% and turning on the long edge.
Each sheet has its letter in a corner, inside the cut. The host's file is for you. It lists each
letter's hints, to read out one at a time to a guest who's stuck, and then has each letter's key.

The puzzles come from the seed and those after it. If 300 seeds don't make enough, as with the eight
easy sheets, the puzzles are dealt again from A. A mirror image counts as another sheet, so that a
pack you've printed keeps its letters. The largest pack takes about 5 seconds.

## Adding your own title
Add `--title "Sam is 40"` to put your words in place of "Fold the Pages in Order" in the heading of
every front, key and page of hints. A title can have up to 60 characters, in any language. A heading
that might not fit is set smaller, on one line, which on a front begins at about 30 letters. The
files' names stay the same, so a run replaces the same puzzle's files whatever title they had.

## The fine print on titles
**Limits.** A title has 1 to 60 characters, counted as code points. They can't all be spaces or
invisible (Unicode's default-ignorable characters). None may be a control character, such as a tab
or a line break, or one of the direction controls U+202A to U+202E and U+2066 to U+2069.

**Direction.** A heading runs from the right if most of the title's words are in a right-to-left
script, such as Hebrew or Arabic, and from the left if most aren't. The title is split at spaces,
each word counts by its first letter, and words with no letter are skipped. On a tie, the title's
first letter decides. You can overrule this by typing U+200E first, for the left, or U+200F, for the
right, but only in a title that has letters of both directions.

**Widths.** The browser picks the font, so a heading's width is estimated. These have known widths:
- Latin, Greek and Cyrillic, with the accents from U+0300 to U+033F, but not polytonic Greek or the
  rarest letters
- Georgian and Armenian
- Hebrew, Arabic and Persian, with their vowel marks
- Devanagari, Bengali, Gurmukhi, Gujarati, Thai and Lao
- Chinese, Japanese and Korean, but not their own punctuation or their rarest characters
- ASCII's and Latin-1's digits and signs, the punctuation from U+2000 to U+2030, and the symbols
  from U+2600 to U+27BF and from U+1F000 to U+1FAFF
- Emoji, apart from ⌨ without U+FE0F. An emoji of several code points, such as a flag or a family,
  takes the room of one emoji
- The invisible joiners and direction marks, U+200C to U+200F, and the variation selectors

Any other character gets a wide sign's room, which is twice the size of the lettering. So does any
other accent, or one that's on a letter of another script, since it may be drawn as a box. A few
signs that are as long as words, such as U+FDFD, get more. A heading with such characters may be
smaller than it need be. One may overflow if the browser lacks a font for a listed script, or draws
a joined emoji in parts.

## How sure it is
**These are proved,** on every grid. A *solution* starts from the front, ends with 1 on top, never
turns the packet over and never moves more than half of it.
- A fold moves just the columns or rows that it names, and never leaves the paper torn or passing
  through itself. The flap's path through the air isn't covered.
- The key's folds end in one pile that reads in order, which each run checks again. No solution is
  plainer, by fewest switches, then folds, then folds behind.
- Every solution of a hard sheet has at least three switches, and a medium key has one or two.
- A square has the same number on its front and its back.
- A pack's puzzles have different letters and fronts, and none is dealt twice until all have been.
  Each front is followed by its own back, and has one key with its letter. The folds that hints give
  away are a key's first two, but never its last.
- An accepted title isn't all spaces or default-ignorable, and has none of the direction controls
  that are listed above.
- A run that exits with 2 writes nothing, and nothing goes to standard output until saving is over.

The proofs have three gaps in common. They don't say that the program finds a puzzle. They cover the
numbers and folds, but not the words and pictures that show them. And they rely on the program's own
list of the folds that are allowed. That a sheet is easy just when its numbers snake as an
accordion's do is checked on every run, but recognizing a snake isn't proved.

**The rest is only tested.** That includes those gaps, reading the options, which seeds a pack uses,
joining its pages and hints into files, which way a heading runs, and that good titles are accepted.
- Folds, keys and grades are compared with a separate, plain model of paper. Above twelve squares,
  the sheets of each grade are counted instead, and compared with a separate program's counts.
- Pages are read back, to see that the key solves the sheet, the back lies behind the front, and
  everything fits. That relies on estimated widths, so a much wider font could overflow. That a
  heading fits is not proved. Georgia, Georgian's modern capitals and the fonts for Asian scripts
  haven't been measured. Chromium is the only browser that's been tried, and no real printer has.
- Sheets and files are compared with records, so that new keys go on fitting printed sheets.

`stet prove --thorough` runs the proofs, and `stet test --thorough --scripts` runs the tests. The
checks in slow/ take minutes or need Chromium, so run them by hand.

    stet build slow/grades.stet -o tmp/grades && tmp/grades  # grades every 4x5, 5x4 and 5x5 sheet
    stet build && slow/print_packs.py tmp/main               # prints packs to PDF
    stet build && slow/measure_titles.py tmp/main            # measures about 31,000 headings
