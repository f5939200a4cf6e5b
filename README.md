# Two Phone Books Tangled

A logic puzzle in a web page. Two phone books have had their pages shuffled together, and many
letters of the pages' headings are smudged. File each page in the red or the blue book, and restore
the smudges, so that both books read alphabetically. Then they slide apart.

There are 96 puzzles in four sizes. The names are invented, and none of the puzzles needs a guess.

    stet run --watch    # serves it at http://127.0.0.1:8080
    stet prove          # proves the claims
    stet test           # runs the tests, many of them in Chromium
    stet release        # writes the site to site/dist

It's written in Stet, whose pages are experimental. It has only been tried in Chromium.

## Playing

- **File a page** with the arrows on either side of it. Press again to take it out.
- **Write a letter** by pressing a smudge and a tile from below its column, by dragging the tile, or
  by typing. Press the letter again to rub it out. The help button lists the keys.
- **Hint** shows the headings that squeeze a smudge or keep a page out of a book, and the letter
  where they first differ. It gives the answer only if you ask for more. If you've made a mistake,
  it points to that first.
- Your marks are kept in the browser, and each puzzle has an address, such as `?puzzle=town-12`.
  A puzzle that's solved without hints earns a star. Starting over keeps the count of hints, and
  playing a solved puzzle again resets it.

## The rules

1. Every page is in one of the two books.
2. From the top down, the headings within a book are strictly increasing.
3. Each column uses exactly its listed letters.

The brief doesn't say what tells the books apart, so nothing does. No page is filed for you, and the
top one may go in either book. Both ways round count as solved.

## What's proved

- Each listed letter is always either spare or written in its own column. No move changes a printed
  letter or a column's list, and nor does loading saved marks.
- A board counts as solved exactly when it keeps the three rules.
- A puzzle has exactly one answer for each book that its top page could be in. The page finds those
  by deduction and checks them against the rules each time that it loads a puzzle. That it succeeds
  for all 96 is only tested.
- When a hint deduces a letter or a book, every answer that keeps your marks agrees with it.
- While your marks can still lead to an answer, no letters are circled as out of order, and the
  search for mistakes finds none. That real clashes and mistakes are found is only tested.

## What's only tested

- Hints alone lead to the answer, from boards with random right and wrong marks.
- A search that tries everything, and shares no code with the rules, finds one answer to each puzzle
  with its top page in the first book.
- Reading a puzzle's line into a grid, a hint's words and pictures, and the book that a hint
  suggests for the top page.
- All that the page draws and does: pressing, dragging, keys, undo, saving, two tabs at once, the
  layout on a phone, and where the books end up. The animations were checked by eye.

## The code

| Where | What it has |
|-|-|
| site/src/rules | The board, the deductions and the choice of a hint, with their claims |
| site/src/hints | The headings and the words that explain a hint |
| site/src/puzzles | The puzzles, one to a line, with small letters for the smudges |
| site/src | The page's state: the game, what's picked, the hint, the keys and what's saved |
| site/src/views | The views, each beside its style sheet |
| setter | The program that wrote the puzzles |

Smudging letters at random gives dull puzzles, so the setter searches for ones that are rich in
squeezes. It gives the same puzzles on each run, and the largest size takes several minutes. Saved
marks go by a puzzle's number, so don't replace the puzzles of a page that people are playing.

    stet build setter/main.stet -o tmp/setter
    tmp/setter town > site/src/puzzles/town.txt

The page uses Stet's look, icons, dialogs, tabs, toasts, tooltips, shortcuts, undo and dragging. It
leaves out three parts that might seem to fit. extra/data_table is for records to sort and filter,
and extra/sortable's lists are for reordering, but here the rows never move. widgets/list_keys
follows one line of items, where the arrows here move among smudges in two dimensions.
