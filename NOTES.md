# Notes

## Open questions about the spec
- U+200E or U+200F typed first overrules the direction of a "mixed" title. That's taken to mean one
  with letters of both directions, so a title that's all Hebrew runs from the right even after
  U+200E. Should the mark overrule there too?

## Rules that must always hold
1. If I follow the key, I end with one pile that reads 1, 2, 3 and so on from the top, with every
   square in it.
2. The key never asks me to pass paper through paper, or to tear it.
3. A square has the same number on its front and its back, and the back's creases and tint lie
   behind the front's creases and border.
4. A sheet that a plain accordion solves is only ever graded easy.
5. Each picture in the key shows what I have in my hands at that step.
6. The same grade, size and seed give me the same puzzle again. Its front and back are the same in
   every version, so a new key fits sheets that I've already printed.
7. No solution is plainer than my key: by switches between columns and rows, then folds, then folds
   behind. That's of all the solutions that start from the front, end with 1 on top, never turn the
   packet over and never move more than half of it.
8. A hard sheet takes me at least three switches however I solve it, and a medium one can be solved
   with one or two.
9. All of each page fits on the paper that I chose, including every step of the key and its finished
   pile. Within the limits that README.md gives, every heading is whole, on the paper and clear of a
   key's letter.
10. All of a run's files are saved before anything is printed, so I get my key even if nothing reads
    the names.
11. No two letters in a pack have the same sheet, and no puzzle is dealt twice until every kept one
    has been dealt.
12. The letter on a guest's cut-out sheet leads me to the hints and the key that solve that very
    sheet.
13. Printed two-sided, every piece of paper has one puzzle's front with its own back right behind
    it.
14. The guests' file gives away no fold, and no hint gives a key's last fold.
15. A title changes only the headings. The grid, the numbers, the letters, the hints and the key's
    steps are the same as without it, and so are the files' names and all that's printed.
16. Whatever title is accepted, the files open in a browser and show it as plain text.
17. My files stay byte for byte as they are if I give no title, or a title of only ASCII.

## Other rules that a user would notice
- There are no tucks. A fold takes every layer that lies on one side of a crease, and lays it on the
  outside of the packet. The guest's sheet says so.
- The easy sheets are exactly those that are solved by pleating the whole sheet one way, and then
  pleating the strip that's left. So each size has only eight.
- The seed draws eight sheets of the grade, and the most surprising is used. Surprise is the number
  of switches between columns and rows, plus the numbers that aren't beside their successor.
- Where several solutions are equally plain, the key shows the same one on each run.
- The key never moves more than half of the packet's columns or rows, however thick they are. A fold
  in half may move either half. The key ends with 1 on top, which may be upside down.
- In a key, a fold's arrow keeps at least 2 mm from the side view and its label.
- A pack tries its first seed and then each next one up. It keeps the puzzle that a seed makes
  alone, unless a kept one's front has the same numbers in the same places. It stops at one for each
  guest, after 300 seeds, or after the largest seed.
- A pack's letters run from A to Z, then AA to AZ, then BA and on. The guests get them in that
  order, starting again from A if they run out.
- The letter is in the top left corner of the front, and right behind that on the back. It's on that
  square whatever the puzzle, so its place tells nothing.
- A puzzle's hints are its number of folds, then its first fold, then its second. A key of two folds
  has no third hint. Each page of hints says how to hold the sheet.
- A heading keeps its usual size unless it might run off the page, or into a key's letter. Then it's
  set just small enough, on the same baseline. Its width is estimated for a wide font, so it may
  leave room to spare. A pile of more than three accents on one letter makes it smaller too.
- In refusing a title, a space of any width counts as a space, and Unicode's line and paragraph
  separators count as line breaks. Bytes that aren't UTF-8, U+FFFE and U+FFFF are refused too, since
  no page could show them as typed.
- Whatever follows `--title` is the title, even if it starts with a dash.
- A title's direction is its whole heading's, and ": the key" and ": hints" don't count as words.
  Words are split at spaces of any width, including no-break ones. A title with no letter runs from
  the left.
- A browser's tab still says "Fold the Pages in Order", whatever the title.
- Any pack takes under 30 seconds.
- A run replaces only the files of the same puzzle on the same paper, or a pack's own two, whatever
  title they had, so a folder can hold many.
- A bad option, such as a number of guests that isn't from 1 to 100, or a size that has no sheet of
  the grade, exits with 2 and writes nothing. A file that can't be saved exits with 1 and prints
  nothing on standard output, though the files saved before it stay.
