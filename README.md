# Two Phone Books Tangled

A logic puzzle in a web page. Two phone books have had their pages shuffled together, and many
letters of the pages' headings are smudged. File each page in the red or the blue book, and restore
the smudges, so that both books read alphabetically. Then they slide apart.

There are 96 puzzles in four sizes. The names are invented, and none of the puzzles needs a guess.

    stet run --watch    # serves it at http://127.0.0.1:8080
    stet prove          # proves the claims
    stet test           # runs the tests, many of them in Chromium
    stet test --scripts # also runs the scripts in test/
    stet release        # writes the site to site/dist

It's written in Stet, whose pages are experimental. It has only been tried in Chromium.

## Playing

- **File a page** with the arrows on either side of it. Press again to take it out.
- **Write a letter** by pressing a smudge and a tile from below its column, by dragging the tile, or
  by typing. Press the letter again to rub it out. The help button lists the keys.
- **The tile that you press or drag is the one that's used,** even if its letter is listed twice.
  **It stands for that smudge as long as its letter stays there, and pressing it changes no other.**
  So putting its twin in the same smudge does nothing. A letter that comes by typing, a hint, Undo or
  another tab takes any spare copy. Which tile went where isn't saved, so it lasts only until you
  reload or open another puzzle.
- **Hint** shows the headings that squeeze a smudge or keep a page out of a book, and the letter
  where they first differ. A squeeze says which letter of which page it's about. It gives the answer
  only if you ask for more. If you've made a mistake, it points to that first.
  - A smudge that matters is shown dotted, as its column's earliest or latest spare, or as a range
    such as N–R if it's pressed from both sides. A tag and a caption say which.
  - If a spare matches a neighbor's letter and still won't do, the answer names that page, and spells
    out both headings as far as it takes to see why.
  - If you've picked an open smudge and the hint is about something else, it says that other things
    must be worked out first, unless it's about a mistake.
  - As each part of a hint is given, the page that it's about is scrolled into sight on the board.
- **No notice covers the controls, a trial's Keep and Go back, the tiles that come up for a picked
  smudge, or a hint's buttons.** Notices lie at the top of the window, above the board, and a hint's
  card and its page make room for them, as a dialog does on a phone. In a window too small to hold
  them all, their list scrolls.
- **A high-contrast theme shows all that the usual colors do.** The books, and a hint's picture, keep
  their own colors. The rest takes the theme's: a spare tile is solid and a used one is a dashed
  outline, and in the list a begun puzzle is partly filled in and a solved one wholly.
- The address always names the open puzzle, as in `?puzzle=town-12`, and adds no step to Back. The
  plain address leads to the puzzle that was last played or chosen. So does one that names no puzzle,
  and the page says so. After a browser is killed, its save comes back a moment after the page opens,
  and the page then turns to that puzzle, unless you've already begun to play.
- A puzzle that's solved without hints earns a star. Starting over, or playing a solved puzzle again,
  sets its count of hints to 0, and so gives another chance at it. Emptying the board in any other way
  leaves the count.
- **The count that decides the star is shown** below Hint, as in "3 hints", while it isn't 0 and the
  puzzle is unsolved. A screen reader is told when it changes.
- **Start over leaves no marks, notes, trial or hints.** It can be pressed whenever there's any of
  those, and puts away the latest hint, even on a blank board. **It never takes away a star or a
  solved mark, and never changes another puzzle.**
- **Undoing Start over brings back the hints with the marks,** on top of any taken since, so marks
  that hints gave can't be brought back for a star. Redo starts over again, with the count as it was
  when Undo was pressed.
- Undo and the latest hint last until you reload or open another puzzle. Start over is then final,
  and the same hint counts again.

## Notes and trials

- **While Pencil is on,** pressing, dragging or typing a letter for an open smudge adds that note, or
  removes it. Any letter that's listed for the column will do, even one in use. No press and no
  letter key writes or rubs out a letter then, but filing pages, a hint's button and the rub-out key
  work as ever. The period key switches Pencil, which is off whenever a puzzle is opened or replayed.
- Notes show once each, in alphabetical order, and are struck through while their column has no spare
  copy. A struck note still reads as its own letter. A written letter hides notes until it's rubbed
  out. The rub-out key clears an open smudge's notes, whether or not Pencil is on.
- **Notes never affect the tiles, the clashes, the hint that's given or whether a puzzle is solved.**
- **Try something** begins a trial, and there's one at a time. Each book or letter that differs from
  when it began is flagged. **Keep** ends it, and so does solving the puzzle.
- **Go back restores exactly the books and letters that the trial began with,** whatever was played,
  undone, reloaded or done in another tab meanwhile. Notes stay, and no hint is refunded.
- Each change of notes, and beginning, keeping or going back from a trial, is one step for Undo. A
  step that changes no book and no letter, here or in another tab, leaves the latest hint showing and
  free to reopen, unless it's a Start over. Hint still goes by the smudge that's picked.
- Start over also clears the notes and ends the trial. Playing again begins with neither. Neither
  costs the star, and a puzzle that has only notes or an open trial counts as begun.
- The keys for a trial are `(` to begin it, `)` to keep it and `-` to go back.

## Saving

- Progress is kept in the browser. What any earlier release saved still opens, and marks outlast a
  browser that's killed.
- Notes and an open trial are saved with the marks, and all that's said of marks here goes for them.
  So a damaged mark in the board that a trial began with is lost alone, and the trial stays open.
- **A change is either saved, or you're told that it isn't,** even if you've dismissed the notice
  before. Once there's room, the next change saves all that's waiting, in every puzzle.
- What another tab has saved meanwhile is kept. If it changed the same puzzle, even by a hint, its
  marks win. A hint that you took or a star that you earned still counts. Its marks keep their hints,
  even if you've started over here and that couldn't be saved.
- **Trouble with one puzzle's saved progress never costs another its marks, hints or star.** A puzzle
  whose entry can't be read starts afresh. If only some of its marks make no sense, it loses just
  those. Either way the page says so. The next save replaces the damaged text, and keeps a copy
  under "progress.unread" if there's room.
- Nothing that's saved makes a control fail. A count of hints stops at 2^56, the most that can be
  saved.

## The rules

1. Every page is in one of the two books.
2. From the top down, the headings within a book are strictly increasing.
3. Each column uses exactly its listed letters.

The brief doesn't say what tells the books apart, so nothing does. No page is filed for you, and the
top one may go in either book. Both ways round count as solved.

## What's proved

The proofs are about the game's rules, and what one tab holds in memory. Three jobs around them are
only tested: turning a press or a key into the right step, drawing and wording the result, and
writing each change to the browser's storage and reading it back.

**The board**

- A move is made exactly when it's allowed. Any page can be filed or taken out, a letter can be
  written where none is printed if its column has a copy to spare, and a written letter can be rubbed
  out. It changes that one mark as asked, and no other. A solved board takes no more moves.
- Each listed letter is always either spare or written in its own column. No move changes a printed
  letter or a column's list, and nor does loading saved marks, however damaged they are.
- A board counts as solved exactly when it keeps the three rules, with its headings read from the
  cells and compared letter by letter.
- Two pages are found to clash exactly when they share a book, and are the same or out of order as
  far as they can be read without meeting an open smudge. That never happens while your marks can
  still lead to an answer.
- A puzzle starts with no marks, and has exactly two answers, which differ only in color.

**Tiles**

- Each written letter has exactly one tile, which bears that letter, and every other tile is spare.
- A spare tile that's put in a smudge is the one that's used there, unless the smudge has that letter
  already.
- While a puzzle is open, a used tile stands for the same smudge until its letter goes, whatever is
  played, undone or done in another tab. Taking it back rubs out that letter, and no other mark.

**Notes and trials**

- A note is added or removed exactly when its smudge is open and its letter is listed for the column.
  Clearing takes away all of one open smudge's notes. Neither changes another note, the board or the
  trial, and no move changes a note. Every note is a listed letter in a smudge, whatever was loaded.
- The notes to show are an open smudge's own, once each and in alphabetical order. One is to be struck
  through exactly when every listed copy is written.
- A trial can begin exactly when none is open and the board isn't solved. No move or note changes the
  board that it began with. Keep leaves the board alone, Go back restores that board's books and
  letters, and both end the trial and leave the notes. No trial is open on a solved board.
- What's to be flagged is exactly what Go back would change.
- That a trial and notes come through Undo, Redo and a save unchanged is only tested.

**Hints,** on any board of any puzzle, whatever smudge is picked

- You're told of a mistake exactly when your marks can't be finished. A letter that's called wrong is
  in no answer. A page that's said to be in the wrong book can't be there together with some other
  page where you've filed it. Which of those two gets the blame is only tested, and it can be one
  that an earlier hint filed.
- A letter or a book is deduced only while your marks can be finished, and every way of finishing
  them agrees with it.
- The top page's book is the only one that fits your marks, or else no page is filed and either does.
- A hint's picture is true. It has the page in question and pages of the book in question, with the
  board's letters, and a dotted letter is its column's first or last spare. A squeeze has a page on
  each side where the book has one.
- The pointer is where the two headings, as they're shown, first differ. If a squeeze has only one
  neighbor, it's at the smudge, and the two lines are alike until then.
- The picture is enough. Reading only what it shows rules out the book, or every spare letter but the
  one that's offered. (A column's last letter needs no picture.)
- Once any mistakes are mended, a picked smudge has to wait only if it can't be filled by a squeeze
  in its page's book, or by its column's last letter. You may still see another way to work it out.
- The move that's offered can be made, and choosing and explaining a hint never panics.
- None of this says that there's always a hint to give. That's only tested.

**The page's state**

- The board is always a board of the open puzzle, through moves, undo, redo, starting over, choosing
  another puzzle and another tab's changes. Only such a board is saved under that puzzle's name.
- Writing the letter that's already there, or starting over with nothing to clear, changes nothing,
  not even what can be undone. Every other allowed move or Start over is made, until the board is
  solved. Starting over and playing again leave no mark, note or trial, and a count of 0 hints.
- When Undo takes back the Start over that you've just pressed, it adds back the hints that were
  cleared. That Undo and Redo work when they should, bring back the right marks, and leave the right
  count after a longer run, is only tested.
- A new hint is chosen from the board and the picked smudge alone. A step that changes no book and
  no letter leaves the latest hint as it is, and so does another tab's, unless it lowers the count.
  No move, no note and no step of a trial changes the count.
- A hint that's showing is about the board as it stands, and has been counted. Each hint adds 1 to
  the count, up to 2^56, unless it's the latest one over again. That one stays free until a book or a
  letter changes, the count falls or the puzzle is left. An earlier hint counts again.
- While a puzzle is open, its count falls only on starting over, on Redo, on playing it again, or on
  taking over what another tab has saved. The first three leave the board blank at that moment, with
  no note, trial or hint. That Redo lowers it only for a Start over is only tested.
- A star is given exactly for a solved board whose count of hints is 0, both in this tab and as it
  was last recorded. Playing, starting over and playing again never take away a star or a solved
  mark, and never change another puzzle's record. A save that's damaged or cleared can still lose
  them, or lose the count.
- When unsaved changes are joined with another tab's save, a puzzle that only one tab has changed is
  as that tab has it. Where both have, the saved marks, notes and trial win, with at least the
  saved count. If either tab has raised a puzzle's best result or its count of hints since the save
  that they last shared, the joined one is at least as high.
- Whatever marks and count were loaded, nothing panics in making a move, changing notes, beginning
  or ending a trial, taking a hint, starting over, playing again, taking over another tab's board or
  recording one's own. That Undo and Redo never panic is only tested.

## What's checked as it runs

- Each time that a puzzle is loaded, its answers are found by deduction and checked against the
  rules. The proofs about the page's state are for puzzles that load, and a test loads all 96.
- A board that undo or redo brings back is checked to be of the open puzzle. That it's the right one
  is only tested. Redoing Start over is checked not to raise the count.

## What's only tested

- There's a hint until the puzzle is solved, in all 96 with the marks made in a random order, and
  hints alone lead to the answer from boards with random right and wrong marks.
- A hint's sentences and its ruler. A skeptic, which shares no reasoning with the hints, checks each
  sentence of each deduction against the picture and the answer. It plays all 96 in a random order
  with each book on top, and small random books that are full of ties. The words for a mistake, for
  the top page and for a pick that has to wait have only examples.
- A search that tries everything, and shares no code with the rules, finds one answer to each puzzle
  with its top page in the first book.
- Reading a puzzle's line into a grid, and that saved marks, notes and trials come back as they
  were, including the marks of the first releases.
- That marks outlast a Chromium that's killed, and where each kind of address leads afterward. Waiting
  for the save to come back rests on an order that Stet keeps but doesn't promise.
- Reading damaged text. An entry is damaged in many ways, and at each of its bytes in turn, and the
  entries on each side come back as they were.
- Two tabs that play at random agree with a plain model of the marks, notes, trials, undo, hints and
  stars, also while storage fills up and empties, and then each change is saved or brings the
  notice. A tab that missed another's save ends up as it would have if it had heard.
- No mark that a hint gave outlasts that hint's count, in two tabs that take hints, start over, undo
  and redo at random while some of their saves fail.
- That a press or a drag acts on the tile that's under it, with twins played at random in two tabs.
- That the tile in hand is spare while Pencil is off, that the address names the open puzzle, and that
  the tab's count of hints is the recorded one. These are checked after every event of every page
  test. The model also says what count is shown after each step.
- All that the page draws and does: pressing, dragging, keys, the hint's card, the circles, the
  layout on a phone, what stays in sight in a small window, and where the books end up. The
  animations, and that a struck note reads as its letter, were checked by eye. What a screen reader
  is told is read back from labels and live regions, and hasn't been tried with a real one.
- That a hint's page is in sight with its clue and its answer, for all 87 hints of City 1, City 2 and
  Town 1 at 390 by 700 and 844 by 390, and for Hamlet 3 in three other windows.
- That one, three or all six notices are whole, and clear of the controls, the tray and a hint, in
  twelve windows from 320 by 568 to 1280 by 800.
- That with Chromium's forced colors, dark and light, each state that shows in the usual colors still
  shows, and text keeps its contrast. That's measured in eight scenes, and wasn't tried on Windows.

## What can be lost

- If the browser's storage is cleared, everything that was saved goes.
- Changes that couldn't be saved go when their tab is closed or reloaded.
- If two tabs save within a few milliseconds, one change can go, even on different puzzles. Only a
  press or a key leads to a save, so that takes a script.
- A move that's made in the moment before a killed browser's save comes back gives way to that save.
- A release from before saves moved to the area `:unsent` doesn't see what has been saved since.
- A tab that's still running a release from before notes and trials takes them for damage. It says
  so, and its next save drops them in every puzzle, but keeps the marks.

## The code

| Where | What it has |
|-|-|
| site/src/rules | The board, its tiles, notes and trial, the deductions and the choice of a hint, with their claims |
| site/src/hints | The headings and the words that explain a hint. reading.stet says what a picture has to show |
| site/src/puzzles | The puzzles, one to a line, with small letters for the smudges |
| site/src | The page's state, whose rules are in sitting.stet and progress.stet, its saving, and what's picked and pressed |
| site/src/views | The views, each beside its style sheet |
| test | Scripts, in Python, that check the built site in ways that a page test can't |
| setter | The program that wrote the puzzles |

Smudging letters at random gives dull puzzles, so the setter searches for ones that are rich in
squeezes. It gives the same puzzles on each run, and the largest size takes several minutes. Saved
marks go by a puzzle's number, so don't replace the puzzles of a page that people are playing.

    stet build setter/main.stet -o tmp/setter
    tmp/setter town > site/src/puzzles/town.txt

The page uses Stet's look, icons, dialogs, tabs, toasts, tooltips, shortcuts, undo and dragging. It
leaves out three parts that might seem to fit. extra/data_table is for records to sort and filter,
and extra/sortable's lists are for reordering, but here the rows never move. widgets/list_keys
follows one line of items, where the arrows here move among smudges in two dimensions. It doesn't use
storage.slot either, which after a failed save can neither take in another tab's save nor add to it.
