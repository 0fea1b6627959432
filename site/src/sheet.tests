// Drawing on the sheet, by pointer and by keys.
import test_tabs { BrowserTab, css, open_tab }
import vectors { vec2 }
import ./steps {
  choose, draw, drawn, exact_in, labels, make_the_cut, open_at, place, press_at, release_at,
  sketch_loop,
}

with test_tabs

test "the sheet has its TOP above the face" {
  tab = open_tab("/")
  face = tab.bounding_box(css(".face"))
  bar = tab.bounding_box(css(".top-bar"))
  expect (bar.y + bar.height).is_near(face.y, 2.0)
  expect tab.bounding_box(css(".top-word", text: "TOP")).overlaps(bar)
}

test "a sketched loop becomes an oval, which can be moved and stretched" {
  tab = open_tab("/")
  sketch_loop(tab, "Vein", -20.0, 10.0, 12.0, 30.0)
  expect labels(tab) == ["Vein"] and drawn(tab) == [-20, 10, 90, 15, 6]

  press_at(tab, -20.0, 15.0)
  release_at(tab, 10.0, 5.0)
  expect drawn(tab) == [10, 0, 90, 15, 6]

  press_at(tab, 10.0, 18.0)
  release_at(tab, 22.0, 5.0)
  expect drawn(tab) == [10, 0, 23, 10, 6]
  expect tab.texts(css("output")) == ["20 mm", "12 mm", "23°"]
}

test "a short line along a slanted branch isn't too round" {
  tab = open_at("\{}", 17)
  choose(tab, "Vein")
  press_at(tab, -25.0, -18.0)
  release_at(tab, -21.0, -9.0)
  expect tab.texts(css("output"))[..2] == ["10 mm", "6 mm"]

  draw(tab, exact_in(tab).filter(shape => not shape.oval.contains(vec2(-23.0, -13.0))))
  expect make_the_cut(tab)
    == ["You saw the slice", "Up next: Mixed practice Level 2 of 4 · 32° tilt"]
}

test "choosing the next label leaves the last shape's alone" {
  tab = open_tab("/")
  place(tab, "Artery", 0.0, 0.0)
  place(tab, "Vein", 20.0, 0.0)
  expect labels(tab) == ["Artery", "Vein"]

  tab.type("Label of the selected shape", "Gland")
  expect labels(tab) == ["Artery", "Gland"]
}

test "erasing, and a run of adjustments, are each undone in one step" {
  tab = open_tab("/")
  tab.click("Add a shape")
  tab.press("right")
  tab.press("up")
  tab.type("Length", "24")
  tab.type("Width", "8")
  tab.type("Angle", "45")
  tab.click("Erase")
  expect labels(tab) == []

  tab.click("Undo")
  expect drawn(tab) == [2, -2, 45, 12, 4]
  tab.click("Undo")
  expect drawn(tab) == [0, 0, 0, 6, 6]
  tab.click("Redo")
  expect drawn(tab) == [2, -2, 45, 12, 4]
}

test "an interrupted drag leaves no trace, and a second finger is ignored" {
  tab = open_tab("/")
  sheet = css("#sheet")
  tab.finger_down(sheet, 10.0, 10.0)
  tab.finger_down(sheet, -30.0, -30.0, finger: 2)
  tab.finger_move(sheet, -10.0, -30.0, finger: 2)
  tab.finger_up(finger: 2)
  tab.finger_up()
  expect drawn(tab) == [10, 10, 0, 6, 6]

  tab.finger_down(sheet, 10.0, 10.0)
  tab.finger_move(sheet, 30.0, 30.0)
  expect drawn(tab) == [30, 30, 0, 6, 6]
  tab.cancel_touch()
  expect drawn(tab) == [10, 10, 0, 6, 6]
}

test "a shape that's erased or undone in the middle of a drag stays gone" {
  tab = open_tab("/")
  place(tab, "Vein", 0.0, 0.0)
  press_at(tab, 1.0, 1.0)
  tab.point_at(css("#sheet"), 10.0, 10.0)
  tab.press(each("backspace", "ctrl+z"))
  release_at(tab, 20.0, 20.0)
  expect labels(tab) == []
}

test "a drawing can be made and handed in by keys, which then do nothing" {
  tab = open_tab("/")
  for key in ["ctrl+enter", "a", "left", "a", "down", "s", "delete"] { tab.press(key) }
  expect drawn(tab) == [0, 2, 0, 6, 6]

  for key in ["ctrl+z", "ctrl+enter", "ctrl+enter", "ctrl+z", "a", "a"] { tab.press(key) }
  expect tab.count(css(".attempt .drawn")) == 2
  expect tab.texts(css(".total")) == ["0 of 1 cut flawless"]
}

fn selected_label(tab: BrowserTab) -> Text { tab.value("Label of the selected shape") }

test "S selects each shape in turn, and after Esc the keys change nothing" {
  tab = open_tab("/")
  place(tab, "Artery", -30.0, 0.0)
  place(tab, "Vein", 0.0, 0.0)
  place(tab, "Gland", 30.0, 0.0)
  expect selected_label(tab) == "gland"
  for label in ["artery", "vein"] {
    tab.press("s")
    expect selected_label(tab) == label
  }

  expect tab.count(css(".slider")) == 3 and tab.count(css(".guide")) == 0
  tab.press("escape")
  expect tab.count(css(".slider, .handle")) == 0 and tab.count(css(".guide")) == 1

  for key in ["right", "backspace"] { tab.press(key) }
  expect labels(tab) == ["Artery", "Vein", "Gland"]
  expect ["artery", "vein", "gland"].map(name => drawn(tab, ".drawn.tissue-{name}")[0])
    == [-30, 0, 30]
  tab.press("s")
  expect selected_label(tab) == "artery"
}

test "a right click draws nothing" {
  tab = open_tab("/")
  tab.right_click(css("#sheet"))
  expect labels(tab) == []
}

test "the arrow keys stop a shape at the edge and are undone in one step, which a tap makes final" {
  tab = open_tab("/")
  tab.click("Add a shape")
  for _ in 0..30 { tab.press("right") }
  expect drawn(tab)[..2] == [50, 0]
  tab.press("left")
  expect drawn(tab)[..2] == [48, 0]

  tab.click("Undo")
  expect drawn(tab)[..2] == [0, 0] and tab.is_enabled("Redo")
  place(tab, "Vein", -20.0, 20.0)
  expect tab.is_disabled("Redo")
}
