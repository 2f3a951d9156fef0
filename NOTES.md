# Notes

## Rules that must always hold
1. If I follow the key, I end with one pile that reads 1, 2, 3 and so on from the top, with every
   square in it. It never asks me to pass paper through paper, or to tear it.
2. Each picture in the key shows what I have in my hands at that step.
3. No solution is plainer than my key: by switches between columns and rows, then folds, then folds
   behind. That's of all the solutions that start from the front, end with 1 on top, never turn the
   packet over and never move more than half of it.
4. A sheet that a plain accordion solves is only ever graded easy. A medium one can be solved with
   one or two switches, and a hard one takes me at least three however I solve it.
5. Printed two-sided, every piece of paper has one puzzle's front with its own back right behind it.
   A square has the same number on both, and the back's creases and tint lie behind the front's
   creases and border.
6. The same grade, size and seed give me the same puzzle and key again, even where several solutions
   are equally plain. Its front and back are the same in every version, so a new key fits sheets
   that I've already printed.
7. All of each page fits on the paper that I chose, including every step of the key and its finished
   pile. Within the limits that README.md gives, every heading is whole, on the paper and clear of a
   key's letter.
8. All of a run's files are saved before anything is printed, so I get my key even if nothing reads
   the names.
9. No two letters in a pack have the same sheet, and no puzzle is dealt twice until every kept one
   has been dealt.
10. The letter on a guest's cut-out sheet leads me to the hints and the key that solve that very
    sheet.
11. The guests' file gives away no fold, and no hint gives a key's last fold.
12. Whatever title is accepted, the files open in a browser and show it as plain text. It changes
    only the headings, and not the rest of a page, a browser's tab, the files' names or anything
    that's printed.

## Other rules that a user would notice
### Puzzles and keys
- There are no tucks. A fold takes every layer that lies on one side of a crease, and lays it on the
  outside of the packet. The guest's sheet says so.
- The seed draws eight sheets of the grade, and the most surprising is used. Surprise is the number
  of switches, plus the numbers that aren't beside their successor.
- Half of a packet means half of its columns or rows, however thick they are. A fold in half may
  move either half. The 1 that ends on top may be upside down.
- In a key, a fold's arrow keeps at least 2 mm from the side view and its label.

### Packs
- A pack keeps the very puzzle that each seed makes alone, unless a kept one's front has the same
  numbers in the same places. It tries no more seeds after the largest.
- A pack's letters run from A to Z, then AA to AZ, then BA and on. The guests get them in that
  order.
- The letter is in the top left corner of the front, and right behind that on the back. It's on that
  square whatever the puzzle, so its place tells nothing.
- A puzzle's hints are its number of folds, then its first fold, then its second. A key of two folds
  has no third hint. Each page of hints says how to hold the sheet.
- Any pack takes under 30 seconds.

### Titles
- Whatever follows `--title` is the title, even if it starts with a dash.
- In refusing a title, a space of any width counts as a space, and Unicode's line and paragraph
  separators count as line breaks. Bytes that aren't UTF-8, U+FFFE and U+FFFF are refused too, since
  no page could show them as typed.
- A heading that might not fit is set just small enough for its estimated width, on the same
  baseline. A pile of more than three accents on one letter makes it smaller too.
- A title's direction is its whole heading's, and ": the key" and ": hints" don't count as words.
  Words are split at spaces of any width, including no-break ones. A title with no letter runs from
  the left.

### Files and exit codes
- A run replaces only the files of the same puzzle on the same paper, or a pack's own two, so a
  folder can hold many.
- A bad option, such as a number of guests that isn't from 1 to 100, or a size that has no sheet of
  the grade, exits with 2. A file that can't be saved exits with 1 and prints nothing on standard
  output, though the files saved before it stay.
