// Where a column lists a letter twice, each tile stands for the smudge that it was put in.
import test_tabs { BrowserTab, css, open_tab }
import ./player { headings, smudge }

with test_tabs

// Hamlet 3's third column lists N, R and R, for pages 3, 4 and 5.
const upper_r = css(".rack:nth-child(3) .tile:nth-of-type(2)")
const lower_r = css(".rack:nth-child(3) .tile:nth-of-type(3)")

fn is_used(tab: BrowserTab, tile: Str) -> Bool {
  (tab.attribute(tile, "class") else "").words().list().has("used")
}

test "pressing a tile again rubs out the letter that it wrote" {
  tab = open_tab("/?puzzle=hamlet-3")
  for target in [smudge(4, 3), upper_r, smudge(3, 3), lower_r, lower_r] { tab.click(target) }
  expect headings(tab) == "NIR RU NI NRI EU EB"
  expect is_used(tab, upper_r) and not is_used(tab, lower_r)
}

test "a dragged tile keeps its smudge while its twin is typed, taken back and undone" {
  tab = open_tab("/?puzzle=hamlet-3")
  tab.drag(lower_r, smudge(3, 3))
  expect is_used(tab, lower_r) and not is_used(tab, upper_r)
  tab.press_in(smudge(4, 3), "r")
  tab.click(upper_r)
  expect headings(tab) == "NIR RU NIR NI EU EB"
  tab.click("Undo")
  expect headings(tab) == "NIR RU NIR NRI EU EB"
  tab.click(lower_r)
  expect headings(tab) == "NIR RU NI NRI EU EB"
}
