import test_tabs { BrowserTab, css, open_tab, role, wait }
import vectors { vec2 }
import ./rules/camera { Camera, opening_pose }
import ./rules/space { heading }
import ./steps {
  briefing, cut_anyhow, draw_correctly, draw_first_cut, drawn, is_painted_whole, labels, numbers,
  open_at, place, place_in_picture, press_at, question_in, release_at, sketch_loop, stored,
}

with test_tabs

test "the first specimen is named, and its viewing side is marked" {
  tab = open_tab("/")
  expect tab.texts(css(".tag")) == ["Artery", "Vein", "Gland"] and tab.count(css(".sight")) == 2
  expect tab.is_visible(role(:img, "The cut face is seen from above"))
}

test "each new specimen is painted under its own names" {
  tab = open_tab("/")
  scale = tab.bounding_box(css("canvas")).width / 200.0
  for _ in 0..3 {
    tab.click("Skip")
    wait(300ms)
    at = numbers(tab, ".tag.tissue-gland", "transform").map(n => F64(n + 100) * scale)
    ocher = tab.color_at(css("canvas"), at[0], at[1])
    expect ocher.a == 255 and ocher.r > ocher.g > ocher.b + 20
  }
}

test "a name doesn't cover the place where a half-hidden tube meets the glass" {
  tab = open_at(`{"sides":{"step":0}}`, 13)
  question = question_in(tab)
  artery = question.answer().first_where(section => section.tissue == :artery) else panic("uncut")
  crossing = Camera(opening_pose).project(question.plane.point_at(artery.oval.center))

  // A name is 0.19 wide and 0.076 high.
  apart = place_in_picture(tab, ".tag.tissue-artery rect") - crossing
  expect apart.x.abs() > 0.095 or apart.y.abs() > 0.038
}

test "the arrows point up at a face that's seen from below" {
  tab = open_tab("/")
  tab.click("Practice: Left and right")
  expect tab.is_visible("The cut face, seen from below")
  expect tab.is_visible(role(:img, "The cut face is seen from below"))
  expect numbers(tab, ".sight:first-of-type > g", "transform") == [-90]
}

test "the words TOP and the eyes follow the glass, from either side and when it's rocked" {
  tab = open_tab("/")
  tab.click(each("Practice: Left and right", "Practice: Slanted tubes"))
  plane = question_in(tab).plane
  for pose in [opening_pose, opening_pose.rocked(8.0, 0.0, plane)] {
    camera = Camera(pose)

    // The words stand just outside the top edge, which is at -50.
    for (word, x) in [("first", -34.0), ("last", 34.0)] {
      expected = camera.project(plane.point_at(vec2(x, -57.0)))
      expect (place_in_picture(tab, ".top-mark text:{word}-of-type") - expected).length() < 0.02
    }

    // Each eye is 26 mm out on the viewing side, and its arrow's head is near the glass.
    rise = camera.project(plane.toward_viewer() * 26.0)
    for sight in [".sight:nth-of-type(1)", ".sight:nth-of-type(2)"] {
      eye = place_in_picture(tab, "{sight} .white")
      head = place_in_picture(tab, "{sight} > g > path:last-of-type")
      expect (eye - head - rise).length() < 0.06
    }

    tab.press_in(css(".stage"), "left")
  }
}

test "the sheet has its TOP above the face" {
  tab = open_tab("/")
  face = tab.bounding_box(css(".face"))
  bar = tab.bounding_box(css(".top-bar"))
  expect (bar.y + bar.height).is_near(face.y, 2.0)
  expect tab.bounding_box(css(".top-word", text: "TOP")).overlaps(bar)
}

test "the specimen follows a drag, until it's let go" {
  tab = open_tab("/")
  opening = numbers(tab, ".tag.tissue-gland", "transform")
  tab.point_at(css(".stage"), 100.0, 100.0)
  tab.pointer_down()
  tab.point_at(css(".stage"), 160.0, 100.0)
  tab.pointer_up()

  // The near side goes right with the pointer, so the gland at the back goes left.
  dragged = numbers(tab, ".tag.tissue-gland", "transform")
  expect dragged[0] < opening[0]
  tab.point_at(css(".stage"), 20.0, 100.0)
  expect numbers(tab, ".tag.tissue-gland", "transform") == dragged
}

test "a sketched loop becomes an oval, which can be moved and stretched" {
  tab = open_tab("/")
  sketch_loop(tab, "Vein", -20.0, 10.0, 12.0, 30.0)
  expect labels(tab) == ["Vein"] and drawn(tab) == [-20, 10, 90, 15, 6]

  press_at(tab, -20.0, 15.0)
  release_at(tab, 10.0, 5.0)
  expect drawn(tab) == [10, 0, 90, 15, 6]

  press_at(tab, 10.0, 18.0)
  release_at(tab, 22.0, 5.0)
  expect drawn(tab) == [10, 0, 23, 10, 6]
  expect tab.texts(css("output")) == ["20 mm", "12 mm", "23°"]
}

test "choosing the next label leaves the last shape's alone" {
  tab = open_tab("/")
  place(tab, "Artery", 0.0, 0.0)
  place(tab, "Vein", 20.0, 0.0)
  expect labels(tab) == ["Artery", "Vein"]

  tab.type("Label of the selected shape", "Gland")
  expect labels(tab) == ["Artery", "Gland"]
}

test "erasing, and a run of adjustments, are each undone in one step" {
  tab = open_tab("/")
  tab.click("Add a shape")
  tab.press("right")
  tab.press("up")
  tab.type("Length", "24")
  tab.type("Width", "8")
  tab.type("Angle", "45")
  tab.click("Erase")
  expect labels(tab) == []

  tab.click("Undo")
  expect drawn(tab) == [2, -2, 45, 12, 4]
  tab.click("Undo")
  expect drawn(tab) == [0, 0, 0, 6, 6]
  tab.click("Redo")
  expect drawn(tab) == [2, -2, 45, 12, 4]
}

test "an interrupted drag leaves no trace, and a second finger is ignored" {
  tab = open_tab("/")
  sheet = css("#sheet")
  tab.finger_down(sheet, 10.0, 10.0)
  tab.finger_down(sheet, -30.0, -30.0, finger: 2)
  tab.finger_move(sheet, -10.0, -30.0, finger: 2)
  tab.finger_up(finger: 2)
  tab.finger_up()
  expect drawn(tab) == [10, 10, 0, 6, 6]

  tab.finger_down(sheet, 10.0, 10.0)
  tab.finger_move(sheet, 30.0, 30.0)
  expect drawn(tab) == [30, 30, 0, 6, 6]
  tab.cancel_touch()
  expect drawn(tab) == [10, 10, 0, 6, 6]
}

test "a right drawing is laid over the true slice, and the next sheet is blank" {
  tab = open_tab("/")
  expect tab.is_disabled("Make the cut") and tab.count(css(".truth")) == 0
  draw_first_cut(tab)
  tab.double_click("Make the cut")
  expect tab.texts(css(".headline")) == ["You saw the slice"]
  expect tab.count(css(".truth")) == 4 and tab.count(css(".drawn")) == 4
  expect drawn(tab, ".drawn.tissue-vein") == [-20, -28, 0, 6, 6]

  // An outline starts to the right of its center, and the vein is 12 across.
  expect numbers(tab, ".tissue-vein > .wall", "points")[..2] == [-16, -30]

  tab.click("Next cut")
  expect tab.count(css(".drawn")) == 0 and tab.count(css(".truth")) == 0
  expect tab.is_disabled("Undo") and tab.is_visible("The cut face, seen from below")
}

test "each shape gets its own remark" {
  tab = open_tab("/")
  place(tab, "Artery", 14.0, 34.0)
  place(tab, "Vein", -22.0, -10.0)
  place(tab, "Vein", 40.0, 20.0)
  place(tab, "Gland", 31.0, -23.0)
  tab.click("Make the cut")
  expect tab.texts(css(".headline")) == ["1 of 4 right, and 1 extra"]
  expect tab.texts(css(".remarks li")) == [
    "1 Artery. Well seen.",
    "2 Artery branch. Missed. The plane meets the artery in 2 places.",
    "3 Vein. Yours is 20 mm out, too far down.",
    "4 Gland. Too small.",
    "5 Extra vein. The plane meets the vein in just 1 place.",
  ]
  expect numbers(tab, ".pin:last-of-type", "transform") == [40, 20]

  vein_tie = ["x1", "y1", "x2", "y2"].flat_map(end => numbers(tab, ".tie:nth-of-type(2)", end))
  expect vein_tie == [-22, -30, -22, -10]
}

test "a stray shape is extra, and the branch that was left out opens its drill" {
  tab = open_tab("/")
  draw_first_cut(tab, has_branch: false)
  place(tab, "Artery", 44.0, 4.0)
  tab.click("Make the cut")
  expect tab.texts(css(".headline")) == ["3 of 4 right, and 1 extra"]
  expect tab.texts(css(".remarks li:not(.right)")) == [
    "2 Artery branch. Missed. The plane meets the artery in 2 places.",
    "5 Extra artery. The plane doesn't meet the artery here.",
  ]
  expect tab.texts(css(".up-next")) == ["Up next: Every branch Step 1 of 4 · 0° tilt"]
}

// Whether her vein is shown over the true one.
fn veins_overlap(tab: BrowserTab) -> Bool {
  tab.bounding_box(css(".drawn.tissue-vein")).overlaps(tab.bounding_box(css(".truth.tissue-vein")))
}

test "a mirrored drawing is called so, and can be flipped back" {
  tab = open_tab("/")
  draw_first_cut(tab, x_scale: -1.0)
  tab.click("Make the cut")
  expect tab.texts(css(".headline")) == ["Mirrored left to right"]

  expect not veins_overlap(tab)
  tab.set_reduced_motion(true)
  tab.click("Flip my drawing back")
  expect veins_overlap(tab)
}

test "an upside-down drawing is flipped back the other way, and told the viewing side" {
  tab = open_tab("/")
  tab.set_reduced_motion(true)
  place(tab, "Vein", -22.0, 30.0)
  place(tab, "Artery", 14.0, -34.0)
  tab.click("Make the cut")
  expect tab.texts(css(".headline")) == ["Mirrored top to bottom"]
  expect tab.has_text(css(".mirror-note"), "This one is seen from above, where the eyes are.")
  expect tab.has_text(css(".mirror-note"), "Flipped back, you have 2 of 4 right.")

  tab.click("Flip my drawing back")
  expect veins_overlap(tab)
}

test "a turned drawing is called so, can be turned back, and opens the drill on sides" {
  tab = open_tab("/")
  tab.set_reduced_motion(true)
  (name, degrees) = each(
    ("Turned halfway round", 180.0),
    ("Turned a quarter clockwise", 90.0),
    ("Turned a quarter counterclockwise", -90.0),
  )
  for (label, x, y) in [("Vein", -22.0, -30.0), ("Artery", 14.0, 34.0), ("Artery", -30.0, 7.0)] {
    spot = vec2(x, y).rotate(heading(degrees))
    place(tab, label, spot.x, spot.y)
  }

  tab.click("Make the cut")
  expect tab.texts(css(".headline")) == [name]
  expect tab.has_text(css(".mirror-note"), "Turned back, you have 3 of 4 right.")
  expect tab.texts(css(".skill-sides .tally")) == ["Mirrored or turned in 1 of 1 cut"]
  expect tab.texts(css(".up-next")) == ["Up next: Left and right Step 1 of 4 · 0° tilt"]

  expect not veins_overlap(tab)
  tab.click("Turn my drawing back")
  expect veins_overlap(tab)
}

test "the next specimen is shown whole, and not from where the last cut was faced" {
  tab = open_tab("/")
  tab.set_reduced_motion(true)
  cut_anyhow(tab)
  wait(2s)
  tab.click("Next cut")
  wait(300ms)
  expect is_painted_whole(tab, question_in(tab), Camera(opening_pose))
}

test "the specimen can be rocked, but not turned to its far side, until it's cut" {
  tab = open_tab("/")
  tab.set_frame_rate(5)
  stage = css(".stage")
  opening = tab.attribute(css(".top-mark"), "transform")
  for _ in 0..2 { tab.press_in(stage, "up") }
  lowest = tab.attribute(css(".top-mark"), "transform")
  tab.press_in(stage, "up")
  expect lowest != opening and tab.attribute(css(".top-mark"), "transform") == lowest
  expect not tab.is_visible("Face the cut")

  // Moving on in the middle of the cut's animation mustn't open the next specimen.
  cut_anyhow(tab)
  expect tab.is_visible("Face the cut")
  wait(600ms)
  expect tab.count(css(".tag")) == 0
  tab.click("Next cut")
  wait(4s)

  // A branch was missed, so this specimen is one forked vessel.
  expect tab.count(css(".tag")) == 1 and tab.count(css(".sight")) == 2
}

test "the specimen is opened to show the same face as the answer" {
  tab = open_tab("/")
  tab.set_frame_rate(5)
  cut_anyhow(tab)
  wait(4s)

  // The picture is now 124 mm across, with the middle of the face in its middle.
  scale = tab.bounding_box(css("canvas")).width / 124.0
  vein = tab.color_at(css("canvas"), (62.0 - 22.0) * scale, (62.0 - 30.0) * scale)
  artery = tab.color_at(css("canvas"), (62.0 + 14.0) * scale, (62.0 + 34.0) * scale)
  expect vein.a == 255 and vein.b > vein.r + 30 and vein.b < 110
  expect artery.a == 255 and artery.r > artery.b + 30 and artery.r < 125

  tab.click("Whole")
  wait(3s)
  expect tab.count(css(".tag")) == 3 and tab.value("Depth of the blade") == "0"
}

test "a mirrored layout leads to cuts that start level and tilt further" {
  set_time_limit(120s)
  tab = open_tab("/")
  tab.set_frame_rate(2)
  draw_first_cut(tab, x_scale: -1.0)
  tab.click("Make the cut")
  expect tab.texts(css(".up-next")) == ["Up next: Left and right Step 1 of 4 · 0° tilt"]
  for i, tilt in [0, 18, 36, 50] {
    tab.click("Next cut")
    expect briefing(tab) == "Left and right Step {i + 1} of 4 · {tilt}° tilt"
    expect tab.texts(css("[aria-current=step]")) == ["{tilt}°"] and tab.count(css(".passed")) == i
    draw_correctly(tab)
    tab.click("Make the cut")
    expect tab.texts(css(".headline")) == ["You saw the slice"]
  }

  tab.click("Next cut")
  expect briefing(tab) == "Mixed practice Level 1 of 4 · 20° tilt"
  expect tab.texts(css(".skill-sides .tally")) == ["Mirrored or turned in 1 of 5 cuts"]
}

test "a missed branch is remembered after a reload, which doesn't set the same cut again" {
  tab = open_tab("/")
  draw_first_cut(tab, has_branch: false)
  tab.click("Make the cut")
  tab.reload()
  expect stored(tab).seed != 1
  expect briefing(tab) == "Every branch Step 1 of 4 · 0° tilt"
  expect tab.texts(css(".tally"))
    == ["Mirrored or turned in 0 of 1 cut", "Not tested yet", "One missed in 1 of 1 cut"]
}

test "a drill can be chosen, slipped on and set aside, and skipping counts for nothing" {
  tab = open_tab("/")
  tab.click("Practice: Slanted tubes")
  tab.click("Skip")
  cut_anyhow(tab)
  expect tab.has_text(css(".remarks"), "Too round. A 42° slant stretches it")
  expect tab.texts(css(".skill-slant .tally")) == ["Drawn too round in 1 of 1 cut"]

  tab.click("Next cut")
  expect briefing(tab) == "Slanted tubes Step 1 of 4 · 42° tilt"
  tab.click("Set aside: Slanted tubes")
  expect briefing(tab) == "Mixed practice Level 1 of 4 · 20° tilt"
}

test "another tab's progress doesn't change the specimen under a drawing" {
  set_time_limit(120s)
  (first, second) = (open_tab("/"), open_tab("/"))
  draw_first_cut(first)
  draw_first_cut(second, has_branch: false)
  second.click("Make the cut")
  second.click("Next cut")
  first.click("Make the cut")
  expect first.texts(css(".headline")) == ["You saw the slice"]
  expect first.texts(css(".skill-branches .tally")) == ["One missed in 1 of 2 cuts"]
}

test "a drawing can be made and handed in by keys, which then do nothing" {
  tab = open_tab("/")
  for key in ["ctrl+enter", "a", "left", "a", "down", "s", "delete"] { tab.press(key) }
  expect drawn(tab) == [0, 2, 0, 6, 6]

  for key in ["ctrl+z", "ctrl+enter", "ctrl+enter", "ctrl+z", "a", "a"] { tab.press(key) }
  expect tab.count(css(".attempt .drawn")) == 2
  expect tab.texts(css(".total")) == ["0 of 1 cut flawless"]
}

test "a shape that's erased or undone in the middle of a drag stays gone" {
  tab = open_tab("/")
  place(tab, "Vein", 0.0, 0.0)
  press_at(tab, 1.0, 1.0)
  tab.point_at(css("#sheet"), 10.0, 10.0)
  tab.press(each("backspace", "ctrl+z"))
  release_at(tab, 20.0, 20.0)
  expect labels(tab) == []
}

test "starting over asks first, and then forgets" {
  tab = open_tab("/")
  tab.set_frame_rate(2)
  cut_anyhow(tab)
  tab.click("How it works")
  tab.click("Start over")
  tab.click("Cancel")
  tab.click("Close")
  expect tab.count(css(".total")) == 1

  tab.click("How it works")
  tab.click("Start over")
  tab.click("Forget them")
  expect tab.count(css(".total")) == 0 and briefing(tab) == "Mixed practice Level 1 of 4 · 20° tilt"
}

test "the drill goes on if its progress can't be read or saved" {
  tab = open_at(`{"mixed_step":9}`, 1)
  tab.set_frame_rate(2)
  tab.set_storage_full(true)
  cut_anyhow(tab)
  tab.click("Next cut")
  expect briefing(tab) == "Every branch Step 1 of 4 · 0° tilt"
}

test "it fits a phone" {
  tab = open_tab("/")
  tab.resize(360, 740)
  tab.click("Add a shape")
  expect not tab.overflows_horizontally(css("html, .notes > *, .labels, .skill"))
  tab.click("Make the cut")
  expect not tab.overflows_horizontally(css("html, .notes > *, .blade, .skill"))

  // The next specimen comes into view, though its button is far down the page.
  tab.click("Next cut")
  expect 0.0 < tab.bounding_box(css(".stage")).y < 700.0
}

test "random use breaks nothing" {
  set_time_limit(240s)
  tab = open_tab("/")
  tab.set_frame_rate(2)
  tab.run_random_steps(60)
}
