// What's saved, and what comes back.
import test_tabs { open_tab }
import ./player { file, follow_hints, note, write }

with test_tabs

test "marks, hints, notes and a trial are saved as exactly this text" {
  tab = open_tab("/")
  file(tab, 1, "red")
  follow_hints(tab, 1)
  tab.click("Try something")
  write(tab, 1, 3, "L")
  note(tab, 6, 4, "UO")
  expect tab.stored(:unsent, "progress")
    == `{"latest":"hamlet-1","attempts":{"hamlet-1":{"pages":["rWILI","-?EN?","bLE??","-W??E","-??LE","-L?N?"],"hints":1,"best":"unsolved","notes":["6:4:OU"],"trial":["rWI?I","-?EN?","bLE??","-W??E","-??LE","-L?N?"]}}}`
}
