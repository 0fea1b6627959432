import test_tabs { BrowserTab, css, open_tab }
import vectors { vec2 }
import ./rules/space { heading }
import ./steps {
  briefing, cut_anyhow, draw_correctly, draw_first_cut, drawn, numbers, open_at, place, stored,
}

with test_tabs

test "a right drawing is laid over the true slice, and the next sheet is blank" {
  tab = open_tab("/")
  expect tab.is_disabled("Make the cut") and tab.count(css(".truth")) == 0
  draw_first_cut(tab)
  tab.double_click("Make the cut")
  expect tab.texts(css(".headline")) == ["You saw the slice"]
  expect tab.count(css(".truth")) == 4 and tab.count(css(".drawn")) == 4
  expect drawn(tab, ".drawn.tissue-vein") == [-20, -28, 0, 6, 6]

  // An outline starts to the right of its center, and the vein is 12 across.
  expect numbers(tab, ".tissue-vein > .wall", "points")[..2] == [-16, -30]

  tab.click("Next cut")
  expect tab.count(css(".drawn")) == 0 and tab.count(css(".truth")) == 0
  expect tab.is_disabled("Undo") and tab.is_visible("The cut face, seen from below")
}

test "each shape gets its own remark" {
  tab = open_tab("/")
  place(tab, "Artery", 14.0, 34.0)
  place(tab, "Vein", -22.0, -10.0)
  place(tab, "Vein", 40.0, 20.0)
  place(tab, "Gland", 31.0, -23.0)
  tab.click("Make the cut")
  expect tab.texts(css(".headline")) == ["1 of 4 right, and 1 extra"]
  expect tab.texts(css(".remarks li")) == [
    "1 Artery. Well seen.",
    "2 Artery branch. Missed. The plane meets the artery in 2 places.",
    "3 Vein. Yours is 20 mm out, too far down.",
    "4 Gland. Too small.",
    "5 Extra vein. The plane meets the vein in just 1 place.",
  ]
  expect numbers(tab, ".pin:last-of-type", "transform") == [40, 20]

  vein_tie = ["x1", "y1", "x2", "y2"].flat_map(end => numbers(tab, ".tie:nth-of-type(2)", end))
  expect vein_tie == [-22, -30, -22, -10]
}

test "a stray shape is extra, and the branch that was left out opens its drill" {
  tab = open_tab("/")
  draw_first_cut(tab, has_branch: false)
  place(tab, "Artery", 44.0, 4.0)
  tab.click("Make the cut")
  expect tab.texts(css(".headline")) == ["3 of 4 right, and 1 extra"]
  expect tab.texts(css(".remarks li:not(.right)")) == [
    "2 Artery branch. Missed. The plane meets the artery in 2 places.",
    "5 Extra artery. The plane doesn't meet the artery here.",
  ]
  expect tab.texts(css(".up-next")) == ["Up next: Every branch Step 1 of 4 · 0° tilt"]
}

// Whether her vein is shown over the true one.
fn veins_overlap(tab: BrowserTab) -> Bool {
  tab.bounding_box(css(".drawn.tissue-vein")).overlaps(tab.bounding_box(css(".truth.tissue-vein")))
}

test "a mirrored drawing is called so, and can be flipped back" {
  tab = open_tab("/")
  draw_first_cut(tab, x_scale: -1.0)
  tab.click("Make the cut")
  expect tab.texts(css(".headline")) == ["Mirrored left to right"]

  expect not veins_overlap(tab)
  tab.set_reduced_motion(true)
  tab.click("Flip my drawing back")
  expect veins_overlap(tab)
}

test "an upside-down drawing is flipped back the other way, and told the viewing side" {
  tab = open_tab("/")
  tab.set_reduced_motion(true)
  place(tab, "Vein", -22.0, 30.0)
  place(tab, "Artery", 14.0, -34.0)
  tab.click("Make the cut")
  expect tab.texts(css(".headline")) == ["Mirrored top to bottom"]
  expect tab.has_text(css(".mirror-note"), "This one is seen from above, where the eyes are.")
  expect tab.has_text(css(".mirror-note"), "Flipped back, you have 2 of 4 right.")

  tab.click("Flip my drawing back")
  expect veins_overlap(tab)
}

test "a turned drawing is called so, can be turned back, and opens the drill on sides" {
  tab = open_tab("/")
  tab.set_reduced_motion(true)
  (name, degrees) = each(
    ("Turned halfway round", 180.0),
    ("Turned a quarter clockwise", 90.0),
    ("Turned a quarter counterclockwise", -90.0),
  )
  for (label, x, y) in [("Vein", -22.0, -30.0), ("Artery", 14.0, 34.0), ("Artery", -30.0, 7.0)] {
    spot = vec2(x, y).rotate(heading(degrees))
    place(tab, label, spot.x, spot.y)
  }

  tab.click("Make the cut")
  expect tab.texts(css(".headline")) == [name]
  expect tab.has_text(css(".mirror-note"), "Turned back, you have 3 of 4 right.")
  expect tab.texts(css(".skill-sides .tally")) == ["Mirrored or turned in 1 of 1 cut"]
  expect tab.texts(css(".up-next")) == ["Up next: Left and right Step 1 of 4 · 0° tilt"]

  expect not veins_overlap(tab)
  tab.click("Turn my drawing back")
  expect veins_overlap(tab)
}

test "a mirrored layout leads to cuts that start level and tilt further" {
  set_time_limit(120s)
  tab = open_tab("/")
  tab.set_frame_rate(2)
  draw_first_cut(tab, x_scale: -1.0)
  tab.click("Make the cut")
  expect tab.texts(css(".up-next")) == ["Up next: Left and right Step 1 of 4 · 0° tilt"]
  for i, tilt in [0, 18, 36, 50] {
    tab.click("Next cut")
    expect briefing(tab) == "Left and right Step {i + 1} of 4 · {tilt}° tilt"
    expect tab.texts(css("[aria-current=step]")) == ["{tilt}°"] and tab.count(css(".passed")) == i
    draw_correctly(tab)
    tab.click("Make the cut")
    expect tab.texts(css(".headline")) == ["You saw the slice"]
  }

  tab.click("Next cut")
  expect briefing(tab) == "Mixed practice Level 1 of 4 · 20° tilt"
  expect tab.texts(css(".skill-sides .tally")) == ["Mirrored or turned in 1 of 5 cuts"]
}

test "a missed branch is remembered after a reload, which doesn't set the same cut again" {
  tab = open_tab("/")
  draw_first_cut(tab, has_branch: false)
  tab.click("Make the cut")
  tab.reload()
  expect stored(tab).seed != 1
  expect briefing(tab) == "Every branch Step 1 of 4 · 0° tilt"
  expect tab.texts(css(".tally"))
    == ["Mirrored or turned in 0 of 1 cut", "Not tested yet", "One missed in 1 of 1 cut"]
}

test "a drill can be chosen, slipped on and set aside, and skipping counts for nothing" {
  tab = open_tab("/")
  tab.click("Practice: Slanted tubes")
  tab.click("Skip")
  cut_anyhow(tab)
  expect tab.has_text(css(".remarks"), "Too round. A 42° slant stretches it")
  expect tab.texts(css(".skill-slant .tally")) == ["Drawn too round in 1 of 1 cut"]

  tab.click("Next cut")
  expect briefing(tab) == "Slanted tubes Step 1 of 4 · 42° tilt"
  tab.click("Set aside: Slanted tubes")
  expect briefing(tab) == "Mixed practice Level 1 of 4 · 20° tilt"
}

test "another tab's progress doesn't change the specimen under a drawing" {
  set_time_limit(120s)
  (first, second) = (open_tab("/"), open_tab("/"))
  draw_first_cut(first)
  draw_first_cut(second, has_branch: false)
  second.click("Make the cut")
  second.click("Next cut")
  first.click("Make the cut")
  expect first.texts(css(".headline")) == ["You saw the slice"]
  expect first.texts(css(".skill-branches .tally")) == ["One missed in 1 of 2 cuts"]
}

test "starting over asks first, and then forgets" {
  tab = open_tab("/")
  tab.set_frame_rate(2)
  cut_anyhow(tab)
  tab.click("How it works")
  tab.click("Start over")
  tab.click("Cancel")
  tab.click("Close")
  expect tab.count(css(".total")) == 1

  tab.click("How it works")
  tab.click("Start over")
  tab.click("Forget them")
  expect tab.count(css(".total")) == 0 and briefing(tab) == "Mixed practice Level 1 of 4 · 20° tilt"
}

test "the drill goes on if its progress can't be read or saved" {
  tab = open_at(`{"mixed_step":9}`, 1)
  tab.set_frame_rate(2)
  tab.set_storage_full(true)
  cut_anyhow(tab)
  tab.click("Next cut")
  expect briefing(tab) == "Every branch Step 1 of 4 · 0° tilt"
}

test "it fits a phone" {
  tab = open_tab("/")
  tab.resize(360, 740)
  tab.click("Add a shape")
  expect not tab.overflows_horizontally(css("html, .notes > *, .labels, .skill"))
  tab.click("Make the cut")
  expect not tab.overflows_horizontally(css("html, .notes > *, .blade, .skill"))

  // The next specimen comes into view, though its button is far down the page.
  tab.click("Next cut")
  expect 0.0 < tab.bounding_box(css(".stage")).y < 700.0
}

test "random use breaks nothing" {
  set_time_limit(240s)
  tab = open_tab("/")
  tab.set_frame_rate(2)
  tab.run_random_steps(60)
}
