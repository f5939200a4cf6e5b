// What's saved, and what comes back.
import test_tabs { css, open_blank_tab, open_tab }
import ./player { choose, file, follow_hints, headings, note, pages_in, solve, title, write }

with test_tabs

test "marks, hints, notes and a trial are saved as exactly this text" {
  tab = open_tab("/")
  file(tab, 1, "red")
  follow_hints(tab, 1)
  tab.click("Try something")
  write(tab, 1, 3, "L")
  note(tab, 6, 4, "UO")
  expect tab.stored(:unsent, "progress")
    == `{"latest":"hamlet-1","attempts":{"hamlet-1":{"pages":["rWILI","-?EN?","bLE??","-W??E","-??LE","-L?N?"],"hints":1,"best":"unsolved","notes":["6:4:OU"],"trial":["rWI?I","-?EN?","bLE??","-W??E","-??LE","-L?N?"]}}}`
}

test "marks outlast a reload and a visit to another puzzle" {
  tab = open_tab("/")
  file(tab, 2, "blue")
  write(tab, 1, 3, "V")
  tab.reload()
  choose(tab, "Town", 2)
  expect pages_in(tab, "blue") == ""
  choose(tab, "Hamlet", 1)
  expect headings(tab) == "WIVI EN LE WE LE LN" and pages_in(tab, "blue") == "2"
}

// A browser that's killed can forget its latest writes to :local. A page test can't kill one, so
// this does the forgetting for it. test/killed_browser.py kills a real one.
test "marks and stars outlast a browser that's killed" {
  tab = open_tab("/")
  solve(tab)
  tab.click("On to Hamlet 2")
  file(tab, 3, "red")
  tab.store(:local, "progress", none, is_heard: false)
  tab.reload()
  expect title(tab) == "Hamlet 2" and pages_in(tab, "red") == "3"
  tab.click(css("#choose"))
  expect tab.is_visible("Hamlet 1, solved without hints")
}

test "what the first releases saved is taken over, along with the puzzles that aren't open" {
  tab = open_blank_tab()
  attempts = `{"hamlet-1":{"pages":["rWIVI"]},"town-2":{"pages":["b"],"best":"unaided"}}`
  tab.store(:local, "progress", "\{\"latest\":\"town-2\",\"attempts\":{attempts}}")
  tab.visit("/")
  expect title(tab) == "Town 2" and pages_in(tab, "blue") == "1"
  file(tab, 2, "blue")
  tab.reload()
  expect pages_in(tab, "blue") == "1 2"

  tab.store(:local, "progress", none)
  tab.reload()
  choose(tab, "Hamlet", 1)
  expect headings(tab) == "WIVI EN LE WE LE LN" and pages_in(tab, "red") == "1"
  tab.click(css("#choose"))
  tab.click("Town")
  expect tab.is_visible("Town 2, solved without hints")
}

test "two tabs share one puzzle's marks, and leave each other's puzzles alone" {
  first = open_tab("/?puzzle=hamlet-1")
  second = open_tab("/?puzzle=hamlet-1")
  third = open_tab("/?puzzle=town-1")
  third.click("Hint")
  file(first, 1, "red")
  file(second, 4, "red")
  expect pages_in(first, "red") == "1 4" and pages_in(second, "red") == "1 4"
  expect pages_in(third, "red") == "" and third.count(css(".hint")) == 1
}
