// A drawing that hasn't been handed in is never lost without a word.
import test_tabs { css, open_tab }
import ./steps { draw_first_cut, labels }

with test_tabs

test "choosing a drill doesn't wipe an unfinished drawing" {
  tab = open_tab("/")
  draw_first_cut(tab)
  tab.click("Practice: Every branch")
  tab.press("escape")
  expect labels(tab) == ["Gland", "Vein", "Artery", "Artery"]
}
