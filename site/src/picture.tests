// The picture of the specimen: its names and eyes, rocking it, and the blade.
import test_tabs { css, open_tab, role, wait }
import vectors { vec2 }
import ./rules/camera { Camera, opening_pose }
import ./steps {
  cut_anyhow, is_painted_whole, next_slice_button, numbers, open_at, place_in_picture, question_in,
}

with test_tabs

test "the first specimen is named, and its viewing side is marked" {
  tab = open_tab("/")
  expect tab.texts(css(".tag")) == ["Artery", "Vein", "Gland"] and tab.count(css(".sight")) == 2
  expect tab.is_visible(role(:img, "The cut face is seen from above"))
}

test "each new specimen is painted under its own names" {
  tab = open_tab("/")
  scale = tab.bounding_box(css("canvas")).width / 200.0
  for _ in 0..3 {
    tab.click("Skip")
    wait(300ms)
    at = numbers(tab, ".tag.tissue-gland", "transform").map(n => F64(n + 100) * scale)
    ocher = tab.color_at(css("canvas"), at[0], at[1])
    expect ocher.a == 255 and ocher.r > ocher.g > ocher.b + 20
  }
}

test "a name doesn't cover the place where a half-hidden tube meets the glass" {
  tab = open_at(`{"sides":{"step":0}}`, 13)
  question = question_in(tab)
  artery = question.answer().first_where(section => section.tissue == :artery) else panic("uncut")
  crossing = Camera(opening_pose).project(question.plane.point_at(artery.oval.center))

  // A name is 0.19 wide and 0.076 high.
  apart = place_in_picture(tab, ".tag.tissue-artery rect") - crossing
  expect apart.x.abs() > 0.095 or apart.y.abs() > 0.038
}

test "the arrows point up at a face that's seen from below" {
  tab = open_tab("/")
  tab.click("Practice: Left and right")
  expect tab.is_visible("The cut face, seen from below")
  expect tab.is_visible(role(:img, "The cut face is seen from below"))
  expect numbers(tab, ".sight:first-of-type > g", "transform") == [-90]
}

test "the words TOP and the eyes follow the glass, from either side and when it's rocked" {
  tab = open_tab("/")
  tab.click(each("Practice: Left and right", "Practice: Slanted tubes"))
  plane = question_in(tab).plane
  for pose in [opening_pose, opening_pose.rocked(8.0, 0.0, plane)] {
    camera = Camera(pose)

    // The words stand just outside the top edge, which is at -50.
    for (word, x) in [("first", -34.0), ("last", 34.0)] {
      expected = camera.project(plane.point_at(vec2(x, -57.0)))
      expect (place_in_picture(tab, ".top-mark text:{word}-of-type") - expected).length() < 0.02
    }

    // Each eye is 26 mm out on the viewing side, and its arrow's head is near the glass.
    rise = camera.project(plane.toward_viewer() * 26.0)
    for sight in [".sight:nth-of-type(1)", ".sight:nth-of-type(2)"] {
      eye = place_in_picture(tab, "{sight} .white")
      head = place_in_picture(tab, "{sight} > g > path:last-of-type")
      expect (eye - head - rise).length() < 0.06
    }

    tab.press_in(css(".stage"), "left")
  }
}

test "the specimen follows a drag, until it's let go" {
  tab = open_tab("/")
  opening = numbers(tab, ".tag.tissue-gland", "transform")
  tab.point_at(css(".stage"), 100.0, 100.0)
  tab.pointer_down()
  tab.point_at(css(".stage"), 160.0, 100.0)
  tab.pointer_up()

  // The near side goes right with the pointer, so the gland at the back goes left.
  dragged = numbers(tab, ".tag.tissue-gland", "transform")
  expect dragged[0] < opening[0]
  tab.point_at(css(".stage"), 20.0, 100.0)
  expect numbers(tab, ".tag.tissue-gland", "transform") == dragged
}

test "the specimen can be rocked, but not turned to its far side, until it's cut" {
  tab = open_tab("/")
  tab.set_frame_rate(5)
  stage = css(".stage")
  opening = tab.attribute(css(".top-mark"), "transform")
  for _ in 0..2 { tab.press_in(stage, "up") }
  lowest = tab.attribute(css(".top-mark"), "transform")
  tab.press_in(stage, "up")
  expect lowest != opening and tab.attribute(css(".top-mark"), "transform") == lowest
  expect not tab.is_visible("Face the cut")

  // Moving on in the middle of the cut's animation mustn't open the next specimen.
  cut_anyhow(tab)
  expect tab.is_visible("Face the cut")
  wait(600ms)
  expect tab.count(css(".tag")) == 0
  tab.click("Next cut")
  wait(4s)

  // A branch was missed, so this specimen is one forked vessel.
  expect tab.count(css(".tag")) == 1 and tab.count(css(".sight")) == 2
}

test "the specimen is opened to show the same face as the answer" {
  tab = open_tab("/")
  tab.set_frame_rate(5)
  cut_anyhow(tab)
  wait(4s)

  // The picture is now 124 mm across, with the middle of the face in its middle.
  scale = tab.bounding_box(css("canvas")).width / 124.0
  vein = tab.color_at(css("canvas"), (62.0 - 22.0) * scale, (62.0 - 30.0) * scale)
  artery = tab.color_at(css("canvas"), (62.0 + 14.0) * scale, (62.0 + 34.0) * scale)
  expect vein.a == 255 and vein.b > vein.r + 30 and vein.b < 110
  expect artery.a == 255 and artery.r > artery.b + 30 and artery.r < 125

  tab.click("Whole")
  wait(3s)
  expect tab.count(css(".tag")) == 3 and tab.value("Depth of the blade") == "0"
}

test "the next specimen is shown whole, and not from where the last cut was faced" {
  tab = open_tab("/")
  tab.set_reduced_motion(true)
  cut_anyhow(tab)
  wait(2s)
  tab.click("Next cut")
  wait(300ms)
  expect is_painted_whole(tab, question_in(tab), Camera(opening_pose))
}

test "the blade comes to rest at the glass, and the names show only when it's clear" {
  set_time_limit(120s)
  blade = "Depth of the blade"
  tab = open_at("\{}", 1)
  cut_anyhow(tab)
  wait(3s)
  expect tab.value(blade) == "90" and tab.attribute(blade, "max") == "90"
  expect tab.count(css(".tag")) == 0

  tab.type(blade, "45")
  expect tab.value(blade) == "45" and tab.count(css(".tag")) == 0
  tab.type(blade, "0")
  expect tab.texts(css(".tag")) == ["Artery", "Vein", "Gland"]
  tab.click("Face the cut")
  wait(3s)
  expect tab.value(blade) == "90"

  // This slice is 10 mm deeper.
  tab.click(next_slice_button)
  cut_anyhow(tab)
  wait(3s)
  expect tab.value(blade) == "100"
}
