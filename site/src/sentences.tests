// The sentences about relationships, and picking out their shapes.
import test_tabs { BrowserTab, css, open_tab }
import ./steps { draw_first_cut, drawn, place }

with test_tabs

// The first cut's vein (3) is 64 mm above its artery (1), and 37 mm above the branch (2).
fn hand_in_squashed(tab: BrowserTab) {
  tab.set_reduced_motion(true)
  place(tab, "Vein", -22.0, -8.0)
  place(tab, "Artery", -30.0, 7.0)
  place(tab, "Artery", 14.0, 22.0)
  tab.click("Make the cut")
}

const worst = "The artery (1) lies 64 mm below the vein (3). You flattened that to 30 mm."

test "she reads what she flattened, worst first" {
  tab = open_tab("/")
  hand_in_squashed(tab)
  expect tab.texts(css(".relationships button")) == [
    worst,
    "The artery branch (2) lies 37 mm below the vein (3). You flattened that to 15 mm.",
    "The artery (1) lies 27 mm below the artery branch (2). You flattened that to 15 mm.",
  ]
}

test "there's no sentence after a flawless cut" {
  tab = open_tab("/")
  draw_first_cut(tab)
  tab.click("Make the cut")
  expect tab.count(css(".relationships")) == 0
}

test "choosing a sentence by its key picks out its true and drawn shapes, until it's let go" {
  tab = open_tab("/")
  hand_in_squashed(tab)
  tab.press("tab")
  expect tab.is_focused(worst)
  tab.press("enter")
  expect tab.attribute(worst, "aria-pressed") == "true"
  expect tab.texts(css(".picking .pin.picked")) == ["1", "3"]
  expect tab.count(css(".picked .truth")) == 2 and tab.count(css(".picked .truth.tissue-vein")) == 1
  expect tab.count(css(".picked .drawn")) == 2
  expect drawn(tab, ".picked .drawn.tissue-artery")[..2] == [14, 22]

  tab.press("enter")
  expect tab.count(css(".picking, .picked")) == 0
}

test "a sentence about a mirrored drawing shows it as she drew it" {
  tab = open_tab("/")
  draw_first_cut(tab, x_scale: -1.0)
  tab.click("Make the cut")
  tab.click("Flip my drawing back")
  tab.click("You put the gland (4) left of the artery branch (2). It lies to the right.")
  expect not tab.is_checked("Flip my drawing back")
}

test "a sentence about a turned drawing shows it turned back" {
  tab = open_tab("/")
  place(tab, "Vein", 22.0, 10.0)
  place(tab, "Artery", 30.0, -7.0)
  place(tab, "Artery", -14.0, -34.0)
  tab.click("Make the cut")
  expect tab.texts(css(".headline")) == ["Turned halfway round"]
  tab.click("The artery branch (2) lies 37 mm below the vein (3). You flattened that to 17 mm.")
  expect tab.is_checked("Turn my drawing back")
}

test "on a phone, choosing a sentence brings the sheet into view" {
  tab = open_tab("/")
  tab.resize(360, 640)
  hand_in_squashed(tab)
  tab.scroll_by(css("html"), 0, 900)
  expect tab.bounding_box(css("#answer")).y < 0.0
  tab.click(worst)
  expect tab.bounding_box(css("#answer")).y > -1.0
  expect not tab.overflows_horizontally(css("html, .relationships, .relationships *"))
}
