# Notes

## Open questions about the spec
None.

## Rules that must always hold
1. If I follow the key, I end with one pile that reads 1, 2, 3 and so on from the top, with every
   square in it.
2. The key never asks me to pass paper through paper, or to tear it.
3. A square has the same number on its front and its back, and the back's creases and tint lie
   behind the front's creases and border.
4. A sheet that a plain accordion solves is only ever graded easy.
5. Each picture in the key shows what I have in my hands at that step.
6. The same grade, size and seed give me the same puzzle again. Its front and back are the same in
   every version, so a new key fits sheets that I've already printed.
7. No solution is plainer than my key: by switches between columns and rows, then folds, then folds
   behind. That's of all the solutions that start from the front, end with 1 on top, never turn the
   packet over and never move more than half of it.
8. A hard sheet takes me at least three switches however I solve it, and a medium one can be solved
   with one or two.
9. All of each page fits on the paper that I chose, including every step of the key and its
   finished pile.
10. All three pages are saved before any name is printed, so I get my key even if nothing reads the
    names.

## Other rules that a user would notice
- There are no tucks. A fold takes every layer that lies on one side of a crease, and lays it on the
  outside of the packet. The guest's sheet says so.
- The easy sheets are exactly those that are solved by pleating the whole sheet one way, and then
  pleating the strip that's left. So each size has only eight.
- The seed draws eight sheets of the grade, and the most surprising is used. Surprise is the number
  of switches between columns and rows, plus the numbers that aren't beside their successor.
- Where several solutions are equally plain, the key shows the same one on each run.
- The key never moves more than half of the packet's columns or rows, however thick they are. A fold
  in half may move either half. The key ends with 1 on top, which may be upside down.
- A run replaces only the files of the same puzzle on the same paper, so a folder can hold many.
- A bad option, or a size that has no sheet of the grade, exits with 2 and writes nothing. A file
  that can't be saved exits with 1 and prints no names, though the pages saved before it stay.
