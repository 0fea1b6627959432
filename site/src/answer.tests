// What she's shown and told once the cut is made.
import test_tabs { css, open_tab }
import ./rules/samples { circle }
import ./steps { draw, exact_in, make_the_cut, open_at, place }

with test_tabs

// This is README.md's example.
test "four taps on the first cut are right, but for a gland that's too small" {
  tab = open_tab("/")
  place(tab, "Artery", 14.0, 34.0)
  place(tab, "Artery", -30.0, 7.0)
  place(tab, "Vein", -22.0, -30.0)
  place(tab, "Gland", 31.0, -23.0)
  expect make_the_cut(tab) == ["3 of 4 right", "Up next: Mixed practice Level 1 of 4 · 20° tilt"]
  expect tab.texts(css(".remarks p"))
    == ["Artery. Well seen.", "Artery branch. Well seen.", "Vein. Well seen.", "Gland. Too small."]
}

test "a gland that's drawn too round is told so, and opens no drill" {
  tab = open_at("\{}", 27)
  tubes = exact_in(tab).filter(shape => shape.tissue != :gland)
  draw(tab, tubes + [circle(:gland, 3.0, -28.0, across: 29.0)])
  expect make_the_cut(tab) == ["3 of 4 right", "Up next: Mixed practice Level 1 of 4 · 20° tilt"]
  expect tab.texts(css(".remarks li:not(.right) p")) == ["Gland. Too round. It’s 34 by 24 mm."]
  expect tab.count(css("[aria-current=step]")) == 0
}
