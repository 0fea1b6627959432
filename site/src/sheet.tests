// Drawing on the sheet, by pointer and by keys.
import test_tabs { BrowserTab, css, open_tab }
import ./steps { drawn, labels, place }

with test_tabs

fn selected_label(tab: BrowserTab) -> Text { tab.value("Label of the selected shape") }

test "S selects each shape in turn, and after Esc the keys change nothing" {
  tab = open_tab("/")
  place(tab, "Artery", -30.0, 0.0)
  place(tab, "Vein", 0.0, 0.0)
  place(tab, "Gland", 30.0, 0.0)
  expect selected_label(tab) == "gland"
  for label in ["artery", "vein"] {
    tab.press("s")
    expect selected_label(tab) == label
  }

  expect tab.count(css(".slider")) == 3 and tab.count(css(".guide")) == 0
  tab.press("escape")
  expect tab.count(css(".slider, .handle")) == 0 and tab.count(css(".guide")) == 1

  for key in ["right", "backspace"] { tab.press(key) }
  expect labels(tab) == ["Artery", "Vein", "Gland"]
  expect ["artery", "vein", "gland"].map(name => drawn(tab, ".drawn.tissue-{name}")[0])
    == [-30, 0, 30]
  tab.press("s")
  expect selected_label(tab) == "artery"
}

test "a right click draws nothing" {
  tab = open_tab("/")
  tab.right_click(css("#sheet"))
  expect labels(tab) == []
}

test "the arrow keys stop a shape at the edge and are undone in one step, which a tap makes final" {
  tab = open_tab("/")
  tab.click("Add a shape")
  for _ in 0..30 { tab.press("right") }
  expect drawn(tab)[..2] == [50, 0]
  tab.press("left")
  expect drawn(tab)[..2] == [48, 0]

  tab.click("Undo")
  expect drawn(tab)[..2] == [0, 0] and tab.is_enabled("Redo")
  place(tab, "Vein", -20.0, 20.0)
  expect tab.is_disabled("Redo")
}
