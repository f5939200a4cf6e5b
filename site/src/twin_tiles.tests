// Where a column lists a letter twice, each tile stands for the smudge that it was put in.
import random
import test_tabs { BrowserTab, css, open_tab }
import ./player { headings, is_trying, open_window, smudge }

with test_tabs

// Hamlet 3's third column lists N, R and R, for pages 3, 4 and 5.
const listed: List<Text> = ["N", "R", "R"]
const pages: List<Int> = [3, 4, 5]
const upper_r = tile_at(1)
const lower_r = tile_at(2)

fn tile_at(place: Int) -> Text { css(".rack:nth-child(3) .tile:nth-of-type({place + 1})") }

fn is_used(tab: BrowserTab, tile: Str) -> Bool {
  (tab.attribute(tile, "class") else "").words().list().has("used")
}

test "pressing a tile again rubs out the letter that it wrote" {
  tab = open_tab("/?puzzle=hamlet-3")
  for target in [smudge(4, 3), upper_r, smudge(3, 3), lower_r, lower_r] { tab.click(target) }
  expect headings(tab) == "NIR RU NI NRI EU EB"
  expect is_used(tab, upper_r) and not is_used(tab, lower_r)
}

test "a dragged tile keeps its smudge while its twin is typed, taken back and undone" {
  tab = open_tab("/?puzzle=hamlet-3")
  tab.drag(lower_r, smudge(3, 3))
  expect is_used(tab, lower_r) and not is_used(tab, upper_r)
  tab.press_in(smudge(4, 3), "r")
  tab.click(upper_r)
  expect headings(tab) == "NIR RU NIR NI EU EB"
  tab.click("Undo")
  expect headings(tab) == "NIR RU NIR NRI EU EB"
  tab.click(lower_r)
  expect headings(tab) == "NIR RU NI NRI EU EB"
}

test "a letter that Go back returns to its smudge has one tile, which rubs it out" {
  tab = open_tab("/?puzzle=hamlet-3")
  for target in [smudge(3, 3), lower_r, "Try something", lower_r, smudge(4, 3), lower_r] {
    tab.click(target)
  }

  expect headings(tab) == "NIR RU NI NRI EU EB"
  tab.click("Go back")
  expect headings(tab) == "NIR RU NIR NI EU EB" and is_used(tab, upper_r) != is_used(tab, lower_r)
  tab.click(css(".tile.used"))
  expect headings(tab) == "NIR RU NI NI EU EB"
}

test "a tile that's pressed in the tray is the one that's used" {
  tab = open_window("city-1", (390, 700))
  tab.tap(smudge(2, 1))
  expect tab.texts(css(".tray button")) == ["D", "H", "N", "V", "V"]
  tab.tap(css(".tray button:last-child"))
  expect tab.count(css(".tile.used")) == 1
  expect is_used(tab, css(".rack:first-child .tile:last-child"))
}

test "a tile doesn't rub out a letter that another tab has written over its own, unheard" {
  (tab, other) = (open_tab("/?puzzle=hamlet-3"), open_tab("/?puzzle=hamlet-3", browser: "other"))
  tab.drag(lower_r, smudge(3, 3))
  other.press_in(smudge(3, 3), "n")
  tab.store(:unsent, "progress", other.stored(:unsent, "progress"), is_heard: false)
  tab.click(lower_r)
  expect headings(tab) == "NIR RU NIN NI EU EB"
}

// The column as the player sees it: each page's letter, and the page that each tile stands for.
data Seen { letters: Map<Int, Text>, homes: List<Int?> }

fn look_at(tab: BrowserTab) -> Seen {
  var seen = Seen { letters: Map(), homes: [] }
  for place, page in pages {
    written = tab.texts(smudge(page, 3)).join("")
    if written != "" { seen.letters[page] = written }
    label = tab.name_of(tile_at(place))
    seen.homes.push(pages.first_where(it => label.contains("back from page {it},")))
  }

  seen
}

type Deed =
  | smudge_then_tile
  | tile_then_smudge
  | drag
  | type_letter
  | type_elsewhere
  | rub_out
  | undo
  | redo
  | try_or_go_back

fn carry_out(deed: Deed, tab: BrowserTab, other: BrowserTab, page: Int, place: Int) {
  (target, tile, key) = (smudge(page, 3), tile_at(place), listed[place].lower_ascii())
  match deed {
    :smudge_then_tile => for it in [target, tile] { tab.click(it) }
    :tile_then_smudge => for it in [tile, target] { tab.click(it) }
    :drag => tab.drag(tile, target)
    :type_letter => tab.press_in(target, key)
    :type_elsewhere => other.press_in(target, key)
    :rub_out => tab.press_in(target, "backspace")
    :undo => tab.press("ctrl+z")
    :redo => tab.press("ctrl+shift+z")
    :try_or_go_back => tab.click(if is_trying(tab) { "Go back" } else { "Try something" })
  }

  tab.press("escape")
}

test "however letters come and go, a tile goes where it's put, and stays as long as its letter" {
  set_time_limit(240s)
  var rng = random.new(each(0..4))
  (tab, other) = (open_tab("/?puzzle=hamlet-3"), open_tab("/?puzzle=hamlet-3"))
  var before = look_at(tab)
  for _ in 0..40 {
    (deed, page, place) = (Deed.all[rng.below(Deed.all.size)], pages[rng.below(3)], rng.below(3))
    carry_out(deed, tab, other, page, place)
    after = look_at(tab)

    // Each written letter has one tile, which bears that letter, and no other tile is used.
    expect after.homes.filter_map(it => it).sorted() == after.letters.keys()
    for at, home in after.homes {
      if home is some(it) { expect after.letters[it] == listed[at] }
      if before.homes[at] is some(it) and after.letters.get(it) == listed[at] { expect home == it }
    }

    if before.homes[place] is some(home) {
      if deed is :smudge_then_tile | :tile_then_smudge {
        expect after.letters == before.letters.filter((it, _) => it != home)
      }
    } else if deed is :smudge_then_tile | :tile_then_smudge | :drag {
      if before.letters.get(page) != listed[place] { expect after.homes[place] == page }
    }

    before = after
  }
}
