# Fold the Pages in Order

`fold-pages` makes a party puzzle that takes one sheet of paper for each guest: a grid of numbered
squares, to be folded along its creases into one pile that reads 1, 2, 3 and so on. It tries every
way to fold the grid, picks a surprising one, and saves the sheet's front and back, and a key that
draws each fold, as three SVG files.

## Running it
    stet build                                   # writes tmp/main
    tmp/main party                               # a new medium puzzle, in the folder party
    tmp/main party --grade hard --size 4x5 --seed 7 --paper letter

It prints the names of the files, such as `hard-4x5-7-letter-front.svg`. The name has all that you
need to make that puzzle again. A size is columns by rows, each from 2 to 5, and the paper is `a4`
unless you choose `letter`. The largest size takes about 3 seconds and 400 MB.

| Grade | Usual size | What it takes |
|-|-|-|
| `easy` | 3x3 | A plain accordion: pleat the sheet one way, and then the other |
| `medium` | 3x4 | More than an accordion, switching between columns and rows once or twice |
| `hard` | 4x4 | At least three such switches, however it's solved. It needs 3x3 or larger |

Open the files in a browser, and print the front and the back on the two sides of one sheet, at 100%
and turning it over on its long edge. Guests cut out the grid, and the rules are in its margin. Keep
the key to yourself.

## How sure it is
**Proved,** for any series of folds on any grid:
- No square is lost, the paper is never torn, no two squares fill the same space, and no joint
  between squares passes through another. This is about the packet after each fold. The swing itself
  is a half turn of the whole flap around the outside, and has no claim of its own.
- The number that's looked up for a square's back is the one on its front. That the two are drawn
  behind each other is only tested.
- No solution is plainer than the key: none has fewer switches between columns and rows, or as many
  and fewer folds, or as many of both and fewer folds behind. That's of all the solutions that start
  from the front, end with 1 on top, never turn the packet over and never move more than half of it.
  The proof shares the program's way of folding and of counting those three, which are only tested.

**Checked on every run,** and it's proved that no puzzle skips these checks:
- The key's folds end in one pile that has every square in numerical order.
- A sheet is graded easy if its numbers snake as an accordion's do, and never otherwise.

**Only tested,** mostly against a separate, plain model of paper:
- Folds put the layers in the same order and facing as the model does.
- The search finds every sheet that can be solved, the snakes are just the sheets that pleating
  solves, and the model finds no plainer solution than the key by its own count. These are tried in
  full on small grids.
- The key's printed words solve the printed sheet, and its pictures show the right numbers, sides
  and flap at each step.
- The same options and seed make the same files. For one seed of each grade and size, the front's
  numbers are compared with a record of them, so that new keys go on fitting printed sheets.
