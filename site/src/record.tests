// The record of her cuts, as it's kept and as it's shown.
import json
import test_tabs { BrowserTab, css, open_blank_tab, open_tab }
import ./rules/record { Cut, Record }
import ./steps { briefing, draw_first_cut, place, question_in }

with test_tabs

const key = "seeing-the-slice-record"

fn kept_cuts(tab: BrowserTab) -> List<Cut> {
  json.decode<Record>(tab.stored(:local, key) else return []).cuts
}

test "a marked cut is kept with its slice, its side and the drawing as she drew it" {
  tab = open_tab("/")
  tab.click("Practice: Left and right")
  truth = question_in(tab).answer()
  for section in truth {
    place(tab, section.tissue.label, -section.oval.center.x, section.oval.center.y)
  }

  expect kept_cuts(tab) == []
  tab.double_click("Make the cut")
  expect tab.texts(css(".headline")) == ["Mirrored left to right"]

  [cut] = kept_cuts(tab) else panic("not one cut")
  expect cut.side == :below and cut.sections.size == 2 and cut.drawing.size == 2
  for at, section in truth {
    expect (cut.sections[at].oval.center - section.oval.center).length() < 0.001
    expect cut.drawing[at].oval.center.x.is_near(-section.oval.center.x, 0.5)
  }
}

test "tabs that are drawn in at the same time each add their cuts" {
  set_time_limit(120s)
  (first, second) = (open_tab("/"), open_tab("/"))
  draw_first_cut(first)
  second.click("Practice: Slanted tubes")
  second.click("Add a shape")
  first.click("Make the cut")
  second.click("Make the cut")
  first.click("Next cut")
  first.click("Add a shape")
  first.click("Add a shape")
  first.click("Make the cut")
  expect kept_cuts(second).map(cut => cut.drawing.size) == [2, 1, 4]
}

test "a record that can't be read starts empty, and her progress is kept" {
  tab = open_blank_tab()
  tab.store(:local, "seeing-the-slice", `{"progress":{"slant":{"step":2}},"seed":7}`)
  tab.store(:local, key, each(`{"cuts":[{"side":"ab`, `{"cuts":[{"side":"behind"}]}`))
  tab.visit("/")
  expect briefing(tab) == "Slanted tubes Step 3 of 4 · 57° tilt"
  tab.click("Add a shape")
  tab.click("Make the cut")
  expect kept_cuts(tab).size == 1
}

test "starting over empties the record" {
  tab = open_tab("/")
  tab.set_frame_rate(2)
  tab.click("Add a shape")
  tab.click("Make the cut")
  expect kept_cuts(tab).size == 1
  for button in ["How it works", "Start over", "Forget them"] { tab.click(button) }
  expect kept_cuts(tab) == []
}
