import test_tabs { css, open_tab }
import ./player { smudge, write }

with test_tabs

// The claim in hand.stet is tested after each of these presses.
test "however its letter comes to be written, a tile leaves the hand" {
  tab = open_tab("/")
  write(tab, 2, 1, "L")
  write(tab, 5, 1, "W")
  presses: List<Text> = each(
    ["Take W back from page 5, letter 1", smudge(1, 3), "Spare W for column 1", "Undo"],
    ["Undo", smudge(1, 3), "Spare W for column 1", "Redo"],
    ["Undo", "Hint", "Tell me more", smudge(1, 3), "Spare W for column 1", "Write W"],
  )
  for target in presses { tab.click(target) }
  expect tab.is_visible("Take W back from page 5, letter 1")
  expect tab.count(css(".smudge.inviting, .tile[aria-pressed=true]")) == 0
}
