# Reviews

## 2027-01-09, of 2b8f087

I played the released site in Chromium, by mouse, touch and keys. I found two small bugs. Neither
loses progress or gives a wrong answer to a puzzle.

### What I tried

- All 96 puzzles, from boards with random right and wrong marks, by following 2,649 hints with
  random smudges picked. Each ended at the one answer that my own search found, with the right count.
- Start over with Undo and Redo, notes, trials, a second tab and failed saves.
- Storage that's really full, a save that's cut short or damaged, the largest count of hints, a
  killed browser, Back to a cached page, odd addresses, and a tab of an older release.
- Double presses, a held key, Caps Lock, and Escape or Undo in the middle of a drag.
- A City that's full of notes, in six windows from 320 by 568 to 1280 by 800.

### Bugs

**1. After the browser is killed, the plain address opens the wrong puzzle.**

- Input: choose Town 1, follow two hints, and quit the browser normally. Start it again, choose
  City 1, and follow two hints. A second later, kill all of the browser's processes with SIGKILL.
  Start it with the same profile, and open `/`.
- Right answer: City 1. README.md says that the plain address leads to the puzzle that was last
  played or chosen, and that marks outlast a browser that's killed.
- What it did: it opened Town 1 and set the address to `?puzzle=town-1`, so a reload stayed there.
  That happened three times out of three. In a new profile where only City 1 had been played, it
  opened a blank Hamlet 1, which looks as if everything was lost. City 1's marks were in fact kept,
  and opening `/` a second time led to them.

**2. On a touch screen 320 pixels wide, Go back runs off the screen.**

- Input: open Hamlet 1 at 320 by 568 with a touch screen, and press Try something.
- Right answer: each control is whole and in sight, as it is at 360 pixels.
- What it did: Go back spans 259 to 338 pixels, so it reads "Go bac", and the page can't be scrolled
  sideways. It can still be pressed. The status takes four lines there too, and pushes the Pencil and
  Trial row up over the tiles.

### For the owner to decide

I saw each of these, and README.md allows it. All are in Hamlet 1 unless another puzzle is named.

- **A hint can blame a page that a hint filed.** Follow two hints, which file page 1 in red and
  page 3 in blue. Then file page 2 in red, and pages 4 and 5 in blue. Hint says that page 1 is in the
  wrong book, though the rules say that it can go in either, and the three later pages are the slips.
- **One Undo too many costs the star, and nothing shows it.** Press Hint and Start over, file a page,
  and press Undo twice. The second Undo leaves the board blank as it was, but brings the hint back
  into the count. Solving by hand then "took 1 hint". The count isn't shown until the end.
- **Redo gives free hints without losing any work.** File page 1 in red and start over. File page 1
  in red and page 3 in blue. Press Undo three times, read a hint to its answer, and press Redo three
  times. Both marks are back, the count is 0, and solving earns the star.
- **Going back to an earlier hint counts it again.** File all six pages rightly. Ask for a hint with
  letter 1 of page 2 picked, then letter 1 of page 5, then the first again. That's 3 hints.
- **A hint in another tab discards marks that couldn't be saved.** File page 1 in tab A, and then
  pages 2 and 3 while its saves fail. Press Hint in tab B, whose save works. Pages 2 and 3 are
  unfiled in A, which has only its earlier notice that changes couldn't be saved.
- **A hint can count twice.** Follow one hint in tab A, and start over while its save fails. Take
  page 1 out in tab B, and press Undo in A. Solving by hand then "took 2 hints".
- **A tab of a release from before notes wipes notes and trials.** With one open on Town 1 (51d0211),
  make a note and begin a trial in Hamlet 1, and change a mark. File a page in the old tab. The note
  and the trial go, the trial's mark stays, and only the old tab says anything.
- **Damage can give a star.** Follow two hints, and misspell `"hints"` in the save. The page says
  that some progress couldn't be read, keeps the marks and counts 0 hints, so solving earns the star.
- **The books can end up out of sight.** Solve City 2 by hints at 844 by 390. Once they've slid apart
  they're above the window, which shows only the telephone and the card.

## 2027-01-09, a second look, of 05b3d4e

I played the released site in Chromium, where the review above hadn't looked. I found three more
bugs. None loses saved progress or gives a wrong answer to a puzzle.

### What I tried

- Storage that the browser refuses outright, and where the notices lie in five small windows.
- Tiles of a letter that's listed twice, two fingers dragging at once, a cancelled touch, and double
  taps on the tray, on a notice and on the solved card.
- Forced colors, a 24-pixel default font, windows as small as a high zoom makes them, and turning
  the screen while a hint is showing.
- Keys while a dialog is open, and keys as French, German and Russian keyboards send them.
- A frozen tab whose hint was showing while another started over, and 603 Undos in a row.
- 4,400 random presses, drags and keys in four windows. After each, the board, the used tiles and
  the save agreed, and nothing panicked.

### Bugs

**1. On a phone, a notice lies over all the controls until it's dismissed.**

- Input: at 390 by 700 with a touch screen, and with Chromium set to let no site save data, open
  Hamlet 1 and file page 1. Then tap Hint, Pencil or Try something. Opening `?puzzle=city-99` puts
  its notice in the same place, with storage working.
- Right answer: the notice is clear of the controls, and they work. README.md lets play go on while
  saves fail, and style.css asks for notices above the controls, or at the top during a hint.
- What it did: "Your changes couldn't be saved on this device" covered the middle of all six
  controls, and those three taps did nothing. After OK, the next move brought it back, so a player who
  can't save has to dismiss it before every use of a control. It covered all six at 360 by 640 and
  390 by 844 too, and Hint, Undo, Redo and Start over at 600 by 900 and 844 by 390.

**2. Pressing a tile a second time can rub out a letter on another page.**

- Input: in Hamlet 3, column 3 lists N, R and R. Press letter 3 of page 4, and the upper R. Press
  letter 3 of page 3, and the lower R. Press that lower R again to take it back.
- Right answer: the R that this tile has just written on page 3 is rubbed out, as it would be if the
  letter were listed once. That smudge is still picked.
- What it did: it rubbed out page 4's R, and left page 3's. The two tiles had swapped pages, which
  only their labels for a screen reader show. Undo brings the letter back. 92 of the 96 puzzles list
  some letter twice in a column.

**3. In a high-contrast theme, used tiles look spare, and Pencil looks off when it's on.**

- Input: turn on forced colors, as a Windows contrast theme does (I used Chromium's emulation). In
  Hamlet 1, type I at letter 2 of page 4, and look at column 2's tiles. Then switch Pencil on.
- Right answer: a player can see which letters are spare, since the puzzle is worked out from them,
  and whether Pencil is on.
- What it did: the I tile was the same to the pixel before and after it was used, and so was the
  Pencil switch on and off, in both the dark and the light theme. In the dark one, a written letter
  was dark green on black, and the list showed a begun puzzle, and one solved with hints, just like a
  new one.

### For the owner to decide

- **A hint can cover the tiles that it says to look at.** In Hamlet 1 at 390 by 700, follow eight
  hints and ask for the ninth. It says "Look at what's still spare below column 1", and its card hides
  that letter. README.md promises only that the hint's page is in sight.
