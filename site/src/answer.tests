// What she's shown and told once the cut is made.
import test_tabs { css, open_tab }
import ./rules/samples { circle }
import ./steps { draw, draw_first_cut, drawn, exact_in, make_the_cut, numbers, open_at, place }

with test_tabs

// This is README.md's example.
test "four taps on the first cut are right, but for a gland that's too small" {
  tab = open_tab("/")
  place(tab, "Artery", 14.0, 34.0)
  place(tab, "Artery", -30.0, 7.0)
  place(tab, "Vein", -22.0, -30.0)
  place(tab, "Gland", 31.0, -23.0)
  expect make_the_cut(tab) == ["3 of 4 right", "Up next: Mixed practice Level 1 of 4 · 20° tilt"]
  expect tab.texts(css(".remarks p"))
    == ["Artery. Well seen.", "Artery branch. Well seen.", "Vein. Well seen.", "Gland. Too small."]
}

test "a gland that's drawn too round is told so, and opens no drill" {
  tab = open_at("\{}", 27)
  tubes = exact_in(tab).filter(shape => shape.tissue != :gland)
  draw(tab, tubes + [circle(:gland, 3.0, -28.0, across: 29.0)])
  expect make_the_cut(tab) == ["3 of 4 right", "Up next: Mixed practice Level 1 of 4 · 20° tilt"]
  expect tab.texts(css(".remarks li:not(.right) p")) == ["Gland. Too round. It’s 34 by 24 mm."]
  expect tab.count(css("[aria-current=step]")) == 0
}

test "a right drawing is laid over the true slice, and the next sheet is blank" {
  tab = open_tab("/")
  expect tab.is_disabled("Make the cut") and tab.count(css(".truth")) == 0
  draw_first_cut(tab)
  tab.double_click("Make the cut")
  expect tab.texts(css(".headline")) == ["You saw the slice"]
  expect tab.count(css(".truth")) == 4 and tab.count(css(".drawn")) == 4
  expect drawn(tab, ".drawn.tissue-vein") == [-20, -28, 0, 6, 6]

  // An outline starts to the right of its center, and the vein is 12 across.
  expect numbers(tab, ".tissue-vein > .wall", "points")[..2] == [-16, -30]

  tab.click("Next cut")
  expect tab.count(css(".drawn")) == 0 and tab.count(css(".truth")) == 0
  expect tab.is_disabled("Undo") and tab.is_visible("The cut face, seen from below")
}

test "each shape gets its own remark" {
  tab = open_tab("/")
  place(tab, "Artery", 14.0, 34.0)
  place(tab, "Vein", -22.0, -10.0)
  place(tab, "Vein", 40.0, 20.0)
  place(tab, "Gland", 31.0, -23.0)
  tab.click("Make the cut")
  expect tab.texts(css(".headline")) == ["1 of 4 right, and 1 extra"]
  expect tab.texts(css(".remarks li")) == [
    "1 Artery. Well seen.",
    "2 Artery branch. Missed. The plane meets the artery in 2 places.",
    "3 Vein. Yours is 20 mm out, too far down.",
    "4 Gland. Too small.",
    "5 Extra vein. The plane meets the vein in just 1 place.",
  ]
  expect numbers(tab, ".pin:last-of-type", "transform") == [40, 20]

  vein_tie = ["x1", "y1", "x2", "y2"].flat_map(end => numbers(tab, ".tie:nth-of-type(2)", end))
  expect vein_tie == [-22, -30, -22, -10]
}

test "a stray shape is extra, and the branch that was left out opens its drill" {
  tab = open_tab("/")
  draw_first_cut(tab, has_branch: false)
  place(tab, "Artery", 44.0, 4.0)
  tab.click("Make the cut")
  expect tab.texts(css(".headline")) == ["3 of 4 right, and 1 extra"]
  expect tab.texts(css(".remarks li:not(.right)")) == [
    "2 Artery branch. Missed. The plane meets the artery in 2 places.",
    "5 Extra artery. The plane doesn't meet the artery here.",
  ]
  expect tab.texts(css(".up-next")) == ["Up next: Every branch Step 1 of 4 · 0° tilt"]
}
