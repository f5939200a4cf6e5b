import test_tabs { css, open_tab }

with test_tabs

test "the first puzzle shows its printed letters, and each column's spare ones" {
  tab = open_tab("/")
  expect tab.texts(css(".letters")) == ["W I I", "E N", "L E", "W E", "L E", "L N"]
  expect tab.texts(css(".rack")) == ["1 L W", "2 E I U", "3 L N V", "4 I O U"]
}
