# Reviews

## 2027-01-08, of ac01dba
Two small bugs, both in the size of a title's heading. None in the puzzles, keys, hints or packs.

### What I tried
- I read 1,042 puzzles back from packs of every size and grade, and folded them in a model of my
  own. Backs, letters, hints, each step's picture and caption, and the finished piles were right.
  Every key was the plainest, and just the hard sheets took three switches, even with free folding.
- About 50 awkward titles (markup, option names, invisible characters, bad bytes, 60 and 61
  characters), bad options, and the smallest seed. The largest pack took 6 seconds and 365 MB.
- About 4,900 titles measured in Chromium, mostly of signs and accents that slow/measure_titles.py
  leaves out. The fonts were Liberation, DejaVu and Noto Color Emoji, with no Georgia and none for
  Asian scripts. Lone pages and packs, printed to PDF, took one side for each page.
- Folders reached through links and `..`, a link or a folder in a page's place, a page cut short,
  twelve runs at once, and a closed or full output. No file was lost or damaged.

### Bugs
1. **A title in Georgian is shrunk though it fits, and a long one is too small to read.**
   - Input: `party --seed 1 --title "გილოცავ დაბადების დღეს!"` ("Happy birthday!", 23 characters).
   - Right: the usual lettering, 10.4 mm on a front. At that size it's 138 mm wide, and has 195 mm
     of room. The ticket asks for today's lettering "in any language", and README.md says that
     shrinking begins at about 30 letters. NOTES.md allows room to spare, but this needs no
     shrinking at all.
   - Seen: 4.7 mm, like the instruction under it. Shrinking begins at 10 letters. With `--guests 1`
     and the title `გილოცავთ დაბადების დღეს, ძვირფასო ნინო, ყველა ჩვენგანისგან!`, it's 1.8 mm on the
     front and 1.3 mm (under 4 points) on the key, and fills about a third of the room. An English
     title of that length gets 5.5 mm and 3.7 mm.
   - `Ծնունդդ շնորհավոր, Անի` (7.0 mm) and `𝐇𝐚𝐩𝐩𝐲 𝐁𝐢𝐫𝐭𝐡𝐝𝐚𝐲 𝐒𝐚𝐦` (5.9 mm) would fit at the usual size too.
     Tamil's `பிறந்தநாள் வாழ்த்துக்கள்` gets 5.6 mm, but I had no font to measure it in.
2. **A few accepted titles run off the paper, and into a key's letter.** They're unusual ones.
   - Input: `party --seed 1 --guests 1 --title "㊗㊗㊗㊗㊗㊗㊗㊗ Sam 40 ㊗㊗㊗㊗㊗㊗㊗㊗"`. That's U+3297, the
     "congratulations" emoji, with no U+FE0F after it.
   - Right: the whole heading is on the paper and clear of the letter, as the ticket and NOTES.md's
     rule 9 say.
   - Seen, in Chromium with Noto Color Emoji: the front's heading is cut off at both edges. With 20
     of the sign, the key's heading also runs under its letter. U+3299 is as wide.
   - So does a title with accents that the browser draws as boxes, such as `Happy birthday dear
     Samantha` with U+20E8 after each character. Its front loses letters at both ends.

### For the owner to decide
- **An English title that starts with a Hebrew or Arabic name runs from the right.** With the name
  שרה and then `'s 40th birthday party`, the front begins "s 40th birthday party'" and has the name
  at its right end. On the key, ": the key" comes between those words and the name. NOTES.md gives
  this rule for titles in such a script, but this one is mostly English. Typing U+200E first mends
  it, which a host wouldn't know.
- **Invisible characters can spoil a heading without warning.** A title of only U+200E, U+00AD or
  U+3164 is accepted, though one of only spaces isn't. `Sam` and then U+202E heads the key
  "Samyek eht :", as NOTES.md allows.
- **Two guests can get the same puzzle under different letters.** NOTES.md counts a mirror image as
  another sheet, but a left-right mirror is the same paper turned over. In `--guests 20 --seed 1`,
  E's front has the numbers of I's back. Four of the five packs of 20 that I tried had such a pair.

## 2027-01-08, of b8e9858
One more small bug in the size of a title's heading, and none elsewhere. The code is the same as in
the review above, so its bugs and questions are still open.

### What I tried
- Old versions, for NOTES.md's rule 6. For 160 puzzles of every size and grade, the fronts and backs
  have the same bytes as in builds of c6893fb, ec40ee4 and 5956bcc. So do the keys in 5956bcc, and
  its packs of up to 16 squares.
- Every character that a title allows, 60 at a time. Each came back unchanged from a front and a
  key. I also measured rows of 8,093 characters that this machine's fonts have. Only U+3297 and
  U+3299, from bug 2 above, left the paper.
- The text of all 20,732 pages of 80 packs, measured in Chromium, in Liberation Sans and the wider
  DejaVu Sans. No words overlapped, or left their frame or the margins, and no arrow or fold mark
  crossed a word or a number.
- The first hint of 2,223 puzzles, against my own solver that folds at any crease. It's always the
  fewest folds, though 142 of them can also be solved with more.
- Lone pages printed to PDF, on both papers. The back is at true size, and centered as the front is.
- 300 runs that were sent a signal at a random moment, and a save that failed for a limit on file
  size. Every file was whole, and no stray file was left after the next run.
- Odd spellings and repeats of options, odd folder names, and locales that aren't UTF-8.

I couldn't try Georgia, fonts for Asian scripts, other browsers or a real printer either.

### Bugs
1. **A short English title is shrunk to about half if it has emoji such as Scotland's flag.** This
   is like bug 1 above, but with emoji that are typed as several code points and shown as one sign.
   - Input: `party --seed 1 --title "🏴󠁧󠁢󠁳󠁣󠁴󠁿 Burns Night 🏴󠁧󠁢󠁳󠁣󠁴󠁿"`. Each flag is U+1F3F4, U+E0067,
     U+E0062, U+E0073, U+E0063, U+E0074 and U+E007F, so it's 27 code points that show as 15 signs.
   - Right: the usual lettering, 10.4 mm on the front and 7.2 mm on the key, as the ticket asks. At
     that size the front's heading is 86 mm wide, and has 195 mm of room. `🎉 Burns Night 🎉` is just
     as wide in Chromium, and does get the usual size.
   - Seen: 5.6 mm on the front, where it fills a quarter of the room, and 4.9 mm on the key. With
     `--guests 1` the key's is 3.8 mm, hardly more than the small print under it.
   - Wales's flag does the same. `👨‍👩‍👧‍👦 Smith Reunion 👨‍👩‍👧‍👦`, with seven code points in each family, gets
     6.7 mm, though it would be 98 mm wide at the usual size.

Bug 1 of the review above also reaches Persian. `تولدت مبارک پریسای عزیز` gets 7.7 mm, though it would
be 114 mm wide at the usual size.

### For the owner to decide
Nothing new.
