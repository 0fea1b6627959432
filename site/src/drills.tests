// Which lesson is set, and how the drills open, move and are set aside.
import test_tabs { css, open_tab }
import ./steps { briefing, cut_anyhow, draw_correctly, draw_first_cut, open_at, stored }

with test_tabs

test "a mirrored layout leads to cuts that start level and tilt further" {
  set_time_limit(120s)
  tab = open_tab("/")
  tab.set_frame_rate(2)
  draw_first_cut(tab, x_scale: -1.0)
  tab.click("Make the cut")
  expect tab.texts(css(".up-next")) == ["Up next: Left and right Step 1 of 4 · 0° tilt"]
  for i, tilt in [0, 18, 36, 50] {
    tab.click("Next cut")
    expect briefing(tab) == "Left and right Step {i + 1} of 4 · {tilt}° tilt"
    expect tab.texts(css("[aria-current=step]")) == ["{tilt}°"] and tab.count(css(".passed")) == i
    draw_correctly(tab)
    tab.click("Make the cut")
    expect tab.texts(css(".headline")) == ["You saw the slice"]
  }

  tab.click("Next cut")
  expect briefing(tab) == "Mixed practice Level 1 of 4 · 20° tilt"
  expect tab.texts(css(".skill-sides .tally")) == ["Mirrored or turned in 1 of 5 cuts"]
}

test "a missed branch is remembered after a reload, which doesn't set the same cut again" {
  tab = open_tab("/")
  draw_first_cut(tab, has_branch: false)
  tab.click("Make the cut")
  tab.reload()
  expect stored(tab).seed != 1
  expect briefing(tab) == "Every branch Step 1 of 4 · 0° tilt"
  expect tab.texts(css(".tally"))
    == ["Mirrored or turned in 0 of 1 cut", "Not tested yet", "One missed in 1 of 1 cut"]
}

test "a drill can be chosen, slipped on and set aside, and skipping counts for nothing" {
  tab = open_tab("/")
  tab.click("Practice: Slanted tubes")
  tab.click("Skip")
  cut_anyhow(tab)
  expect tab.has_text(css(".remarks"), "Too round. A 42° slant stretches it")
  expect tab.texts(css(".skill-slant .tally")) == ["Drawn too round in 1 of 1 cut"]

  tab.click("Next cut")
  expect briefing(tab) == "Slanted tubes Step 1 of 4 · 42° tilt"
  tab.click("Set aside: Slanted tubes")
  expect briefing(tab) == "Mixed practice Level 1 of 4 · 20° tilt"
}

test "a drill that's waiting keeps its step when it's chosen, and loses it when it's set aside" {
  tab = open_at(`{"sides":{"step":1},"slant":{"step":2}}`, 1)
  expect briefing(tab) == "Left and right Step 2 of 4 · 18° tilt"
  tab.click("Practice: Slanted tubes")
  expect briefing(tab) == "Slanted tubes Step 3 of 4 · 57° tilt"
  tab.click("Set aside: Slanted tubes")
  expect briefing(tab) == "Left and right Step 2 of 4 · 18° tilt"
  tab.click("Practice: Slanted tubes")
  expect briefing(tab) == "Slanted tubes Step 1 of 4 · 42° tilt"
}
