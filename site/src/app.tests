import test_tabs { css, open_tab, role }
import ./steps { choose, drawn, labels, place, press_at, release_at, sketch_loop }

with test_tabs

test "the first specimen is named, and its viewing side is marked" {
  tab = open_tab("/")
  expect tab.texts(css(".tag")) == ["Artery", "Vein", "Gland"] and tab.count(css(".sight")) == 2
  expect tab.is_visible(role(:img, "The cut face is seen from above"))
}

test "a sketched loop becomes an oval, which can be moved and stretched" {
  tab = open_tab("/")
  sketch_loop(tab, "Vein", -20.0, 10.0, 12.0, 30.0)
  expect labels(tab) == ["Vein"] and drawn(tab) == [-20, 10, 90, 15, 6]

  press_at(tab, -20.0, 15.0)
  release_at(tab, 10.0, 5.0)
  expect drawn(tab) == [10, 0, 90, 15, 6]

  press_at(tab, 10.0, 18.0)
  release_at(tab, 22.0, 5.0)
  expect drawn(tab) == [10, 0, 23, 10, 6]
  expect tab.texts(css("output")) == ["20 mm", "12 mm", "23°"]
}

test "choosing the next label leaves the last shape's alone" {
  tab = open_tab("/")
  place(tab, "Artery", 0.0, 0.0)
  place(tab, "Vein", 20.0, 0.0)
  expect labels(tab) == ["Artery", "Vein"]

  tab.type("Label of the selected shape", "Gland")
  expect labels(tab) == ["Artery", "Gland"]
}

test "erasing, and a run of adjustments, are each undone in one step" {
  tab = open_tab("/")
  tab.click("Add a shape")
  tab.press("right")
  tab.press("up")
  tab.type("Length", "24")
  tab.type("Width", "8")
  tab.type("Angle", "45")
  tab.click("Erase")
  expect labels(tab) == []

  tab.click("Undo")
  expect drawn(tab) == [2, -2, 45, 12, 4]
  tab.click("Undo")
  expect drawn(tab) == [0, 0, 0, 6, 6]
  tab.click("Redo")
  expect drawn(tab) == [2, -2, 45, 12, 4]
}

test "an interrupted drag leaves no trace, and a second finger is ignored" {
  tab = open_tab("/")
  sheet = css("#sheet")
  tab.finger_down(sheet, 10.0, 10.0)
  tab.finger_down(sheet, -30.0, -30.0, finger: 2)
  tab.finger_move(sheet, -10.0, -30.0, finger: 2)
  tab.finger_up(finger: 2)
  tab.finger_up()
  expect drawn(tab) == [10, 10, 0, 6, 6]

  tab.finger_down(sheet, 10.0, 10.0)
  tab.finger_move(sheet, 30.0, 30.0)
  expect drawn(tab) == [30, 30, 0, 6, 6]
  tab.cancel_touch()
  expect drawn(tab) == [10, 10, 0, 6, 6]
}
