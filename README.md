# Two Phone Books Tangled

This is a logic puzzle in a web page. Two phone books have had their pages shuffled together, and
many letters of the pages' headings are smudged. Each row of the grid is one heading, and the missing
letters of each column lie below it as tiles. You file each page in the red or the blue book, and
restore the smudges. The books slide apart once the grid keeps three rules:

1. Every page is in one of the two books.
2. From the top down, each book's headings are in alphabetical order, and none is repeated.
3. Each column uses exactly its listed letters.

Only their color tells the books apart, so the top page may go in either. The names are invented, and
you never need to guess. There are 96 puzzles, in four sizes from Hamlet to City.

## Try it

Run this in the project's folder, and open <http://127.0.0.1:8080/?puzzle=hamlet-1>.

    stet run

The page shows this grid, with a blot of ink for each `?`.

    page 1   W I ? I
    page 2   ? E N ?
    page 3   L E ? ?
    page 4   W ? ? E
    page 5   ? ? L E
    page 6   L ? N ?

    tiles    L E L I
             W I N O
               U V U

1. Page 1 can go in either book, so file it in red.
2. Pages 3 and 6 begin with L, so they can't follow page 1's W in its book. File both in blue.
3. Page 4 begins with W, so it can't come before page 6 in the blue book. File it in red.
4. Page 2 begins LE or WE, and neither can follow page 1's WI. File it in blue.
5. Page 2 now has to come before page 3, so W is too late for its first letter. Write L there.

Hint leads you through the same steps, and on to the end.

## How to play

- **File a page** with the arrow on either side of it, and press that again to take it out.
- **Write a letter** by pressing a smudge and a tile from below its column, by dragging the tile, or
  by typing. Press the letter again to rub it out. The help button lists the keys.
- **Hint** shows the headings that squeeze a smudge or keep a page out of a book, and the letter where
  they first differ. It gives the answer only if you ask for more.
- **Pencil** lets you note the letters that a smudge might have, without using their tiles.
- **Try something** begins a trial, in which each change is flagged. **Keep** accepts those changes,
  and **Go back** takes them away.
- **A star** is earned by solving a puzzle without hints. **Start over** gives you another chance.

Your progress is saved in the browser as you play.

## What's proved and what's only tested

The page is written in Stet, whose compiler proves claims for every input. These things are proved:

- A move is made exactly when it's allowed, and a board counts as solved exactly when it keeps the
  three rules.
- A puzzle that loads has one answer, apart from swapping the colors.
- A hint's deduction is right, and its picture is enough to show why.
- A star is given exactly for a solve whose count of hints is 0, and no later play takes it away.

The proofs are about the game's rules, and what one tab holds in memory once a puzzle has loaded. The
jobs around them are only tested: turning a press or a key into the right step, drawing and wording
the result, and saving it and reading it back. It's also only tested that all 96 puzzles load, that
there's always a hint to give, and that Undo and Redo bring back the right marks and count.

    stet prove          # proves the claims
    stet test           # runs the tests, many of them in Chromium
    stet test --scripts # also runs the scripts in test/
    stet release        # writes the site to site/dist

## The fine print

A *mark* is a page's book or a written letter, and a letter is *spare* while its tile isn't used.

### The board and its tiles

These rules are proved.

- A puzzle starts with no marks. Any page can be filed or taken out, a spare letter can be written in
  any smudge of its column, and a written one can be rubbed out. A move changes only that mark, and a
  solved board takes no more. Writing the letter that's already there changes nothing, not even Undo.
- The board is always one of the open puzzle, and only such a board is saved under its name. No move
  and no save, however damaged, changes a printed letter or a column's list.
- Two pages clash exactly when they share a book, and are the same or out of order as far as they can
  be read without meeting an open smudge. That never happens while your marks can lead to an answer.
- Each written letter has exactly one tile, which is from its column and bears that letter, and every
  other tile is spare. The tile that you put in a smudge is the one that's used, unless its twin is
  there already. It stays for as long as its letter does, and taking it back rubs out only that letter.

It's only tested that a press or a drag acts on the tile under it, and that clashes are circled. A
letter that comes by typing, a hint, Undo or another tab takes any spare copy. Which tile went where
isn't saved, so it lasts only until you reload or open another puzzle.

### Notes and trials

These rules are proved.

- A note can be added or removed exactly when its smudge is open and its letter is listed for the
  column, even if it's in use. No save can bring an unlisted note, or put one on a printed letter.
- An open smudge shows its notes once each, in alphabetical order, and strikes one through exactly
  when no copy is spare. A written letter hides them until it's rubbed out.
- Changing or clearing a smudge's notes changes nothing else on the sheet, and no move changes a note.
  Notes never affect the tiles, the clashes, the hint that's given or whether a puzzle is solved.
- A trial can begin exactly when none is open and the board isn't solved. Keep ends it and leaves the
  board alone, and solving ends it too. Go back restores exactly the marks that it began with, and the
  flags are exactly what that would change. Ending a trial leaves the notes.

These are only tested.

- While Pencil is on, pressing, dragging or typing a letter adds or removes its note, and never writes
  or rubs out a letter. Filing, a hint's button and the rub-out key work as ever, and that key clears
  an open smudge's notes either way. Pencil is off whenever a puzzle is opened or played again.
- Each change of notes, and beginning or ending a trial, is one step for Undo. Notes and a trial come
  unchanged through Undo, Redo, a reload and another tab. Neither costs the star, and either makes a
  puzzle count as begun.
- The period key switches Pencil. `(` begins a trial, `)` keeps it and `-` goes back.

### Hints

These rules are proved, on any board of any puzzle and whatever smudge is picked.

- A hint is chosen from the board and the picked smudge alone. It's always about the board as it
  stands, and the move that it offers can be made.
- It points to a mistake exactly when your marks can't be finished. A letter that it calls wrong is in
  no answer, and a page that it calls misfiled can't be where it is along with some other filed page.
- Every way of finishing your marks agrees with a letter or a book that it deduces. The book that it
  gives the top page is the only one that fits, unless no page is filed and either does.
- Its picture has the page in question and pages of the book in question, with the board's letters,
  and a squeeze has a page on each side where the book has one. A dotted letter is its column's first
  or last spare. The pointer is where the two headings, as shown, first differ. If a squeeze has only
  one neighbor, the pointer is at the smudge, and the lines are alike until then.
- The picture alone rules out the book, or every spare but the one that's offered. A column's last
  letter needs no picture.
- Once any mistakes are mended, a picked smudge has to wait only if neither a squeeze in its page's
  book nor its column's last letter can fill it. You may still see another way to work it out.

These are only tested.

- A squeeze says which letter of which page it's about. A smudge that matters is dotted, as its
  earliest or latest spare or as a range such as N–R, and a tag and a caption say which.
- If a spare matches a neighbor's letter and still won't do, the answer names that page, and spells
  out both headings as far as it takes to see why.
- If a picked open smudge has to wait, the hint says so, unless it's about a mistake.
- Of two pages that can't both be right, the one that's blamed can be one that an earlier hint filed.

### The star, Start over and Undo

These rules are proved.

- Each hint adds 1 to the count, up to 2^56, which is the most that can be saved. The latest hint
  stays, and is free to reopen, until a mark changes or the count falls, here or in another tab. An
  earlier hint counts again.
- While a puzzle is open, its count falls only on Start over, on Redo, on playing again, or on taking
  over another tab's save. The first three then leave no mark, note, trial or hint. No move, note or
  step of a trial changes the count, even if it empties the board.
- Start over works exactly when an unsolved puzzle has marks, notes, a trial or hints. It clears them
  all, and so does playing a solved puzzle again. An Undo that takes back the Start over that you've
  just pressed adds its hints back.
- A star needs a count of 0 both in this tab and as it was last recorded. Playing, starting over and
  playing again never take away a star or a solved mark, and never change another puzzle's record.
- Whatever was loaded, nothing panics in a move, a note, a trial, a hint, starting over, playing
  again, taking over another tab's board or recording one's own.

These are only tested.

- The count shows below Hint, as in "3 hints", while it isn't 0 and the puzzle is unsolved. A screen
  reader is told when it changes.
- Undoing Start over brings back the hints with the marks, on top of any taken since, so marks that
  hints gave can't come back for a star. Redo starts over again, with the count as it was when Undo
  was pressed. No other Redo or Undo changes the count, and neither ever panics.
- Undo and the latest hint last until you reload or open another puzzle. Start over is then final,
  and the same hint counts again.

The page also checks three things as it runs. A puzzle's answers, which are deduced as it loads, have
to keep the three rules. Undo and Redo have to bring back a board of the open puzzle, and redoing
Start over mustn't raise the count.

### Saving and addresses

How unsaved changes are joined with another tab's save is proved. A puzzle that only one tab has
changed is as that tab has it. If both have, even by a hint, the saved marks, notes and trial win, and
keep their hints even if you've started over here. A result or a count that either tab has raised
since the save that they last shared is at least as high afterward.

These rules are only tested.

- Marks, notes and an open trial come back as they were saved, even after the browser is killed. What
  any earlier release saved still opens, and nothing that's saved makes a control fail.
- A change is either saved, or you're told that it isn't, even if you've dismissed that notice before.
  Once there's room, the next change saves all that's waiting, in every puzzle.
- Damage to one puzzle's save never costs another its marks, hints or star. An entry that can't be
  read starts afresh. A mark or a note that makes no sense is lost alone, and a trial that began with
  such a mark stays open. The page says so in each case. The next save replaces the damaged text, and
  keeps a copy under "progress.unread" if there's room.
- The address always names the open puzzle, as in `?puzzle=town-12`, and adds no step to Back. The
  plain address leads to the puzzle that was last played or chosen. So does one that names no puzzle,
  and the page says so.
- A killed browser's save comes back a moment after the page opens, and those two addresses then turn
  to its latest puzzle, unless you've begun to play. That rests on an order that Stet keeps but doesn't
  promise.

### What the page shows

These rules are only tested.

- As each part of a hint is given, the page that it's about is scrolled into sight.
- Notices lie at the top of the window, and never cover the controls, the tiles that come up for a
  picked smudge, or a hint's buttons. A hint's card and its page make room for them, as a dialog does
  on a phone. If the window can't hold them all, their list scrolls.
- A high-contrast theme shows all that the usual colors do. The books and a hint's picture keep their
  own colors, and the rest takes the theme's. A spare tile is solid and a used one is a dashed outline.
  In the list, a begun puzzle is partly filled in, and a solved one wholly.

### How it's tested

- A search that tries everything, and shares no code with the rules, finds one answer to each puzzle.
- Hints are followed through all 96 in a random order, and from boards with random wrong marks. A
  skeptic that shares no reasoning with them checks each sentence of each deduction. The words for a
  mistake, for the top page and for a pick that has to wait have only examples.
- Two tabs play at random against a plain model of the game, while storage fills up and empties. A
  tab that missed a save has to end as if it had heard, and a save is damaged at each byte of an entry.
- After every event of every page test, the address has to name the open puzzle, the count has to be
  the recorded one, and a tile in hand has to be spare while Pencil is off.
- The layout is measured in windows from 320 by 568 to 1280 by 800, and Chromium's forced colors in
  eight scenes. A script kills a real Chromium.
- The animations, and that a struck note still reads as its own letter, were checked only by eye.

### Limits

Stet's pages are experimental. This one has only been tried in Chromium, and never with a real screen
reader or with Windows' own contrast themes. It has these known faults:

- On a touch screen 320 pixels wide, Go back is cut off at the right.
- On a phone, the card of a "Nothing else left" hint can cover the tiles that it says to look at.
- On a phone held sideways, a solved City's books can end up above the window.
- With a hint open, or three or more notices, a notice on a phone can cover the masthead's buttons.
- A hint can count twice if Start over fails to save, another tab empties that board, and Undo is then
  pressed here.

Progress can be lost in these ways:

- Clearing the browser's storage loses everything, and damage can lose a puzzle's star or its count.
- Changes that couldn't be saved go when their tab is closed or reloaded.
- If two tabs save within a few milliseconds, one change can go, even on different puzzles. Only a
  press or a key leads to a save, so that takes a script.
- A move that's made in the moment before a killed browser's save comes back gives way to that save.
- A release from before saves moved to the area `:unsent` doesn't see what has been saved since.
- A tab that's still running a release from before notes and trials takes them for damage. It says so,
  and its next save drops them in every puzzle, but keeps the marks.

## The code

| Where | What it has |
|-|-|
| site/src/rules | The board, its tiles, notes and trial, the deductions and the choice of a hint |
| site/src/hints | The headings and the words that explain a hint |
| site/src/puzzles | The puzzles, one to a line, with small letters for the smudges |
| site/src/sitting.stet | One tab's play at one puzzle, with Start over's rules in version.stet |
| site/src/current.stet | The open sitting, and the one way to change and save it |
| site/src/progress.stet | Each puzzle's record, whose saved text is in save_format.stet |
| site/src/views | The views, each beside its style sheet |
| site/layout.css | The wide and the narrow layout |
| test | Python scripts that check the built site in ways that a page test can't |
| setter | The program that wrote the puzzles |

Smudging letters at random gives dull puzzles, so the setter searches for ones that are rich in
squeezes. It gives the same puzzles on each run, and the largest size takes several minutes. Saved
marks go by a puzzle's number, so don't replace the puzzles of a page that people are playing.

    stet build setter/main.stet -o tmp/setter
    tmp/setter town > site/src/puzzles/town.txt

The page uses Stet's look, icons, dialogs, tabs, toasts, tooltips, shortcuts, undo and dragging. It
leaves out extra/data_table and extra/sortable's lists, since its rows never move, and
widgets/list_keys, since its arrows move in two dimensions. It doesn't use storage.slot either, which
after a failed save can neither take in another tab's save nor add to it.
