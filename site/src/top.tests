// Until the cut is made, the picture always has a whole TOP beside the top edge of the glass.
import test_tabs { BrowserTab, css, wait }
import vectors { vec2 }
import ./rules/camera { Camera, opening_pose }
import ./rules/plane { Plane }
import ./steps { cut_anyhow, numbers, open_at, place, place_in_picture, question_in }

with test_tabs

// Whether a word is in the picture, just outside the top edge, with nothing painted over it.
fn is_whole(
  tab: BrowserTab,
  word: Str,
  plane: Plane,
  camera: Camera,
  is_painted_last: Bool,
) -> Bool {
  if tab.texts(css(word)) != ["TOP"] { return false }

  x = F64(numbers(tab, word, "x")[0])
  letters = List
    .filled_by(21, i => vec2(x + F64(i / 3 - 3) * 3.0, -54.0 - F64(i % 3) * 3.0))
    .map(spot => camera.project(plane.point_at(spot)))
  if x.abs() > 41.0 or (place_in_picture(tab, word) - letters[10]).length() > 0.02 { return false }
  if letters.any(place => place.max_abs_component() >= 1.0) { return false }
  if is_painted_last { return true }

  marks = List.filled_by(tab.count(css(".sight, .tag")), i => "canvas + svg > :nth-child({i + 1})")
  half_width = tab.bounding_box(css("canvas")).width / 2.0
  marks.all(mark => not tab.bounding_box(css(mark)).overlaps(tab.bounding_box(css(word))))
    and letters.all(place => {
      at = (place + vec2(1.0, 1.0)) * half_width
      tab.color_at(css("canvas"), at.x, at.y).a == 0
    })
}

fn shows_whole_top(tab: BrowserTab, plane: Plane, camera: Camera) -> Bool {
  is_whole(tab, ".stage > :last-child > :last-child text", plane, camera, true)
    or ["first", "last"].any(
      which => is_whole(tab, ".stage > :first-child text:{which}-of-type", plane, camera, false)
    )
}

// Presses each key until the specimen will rock no farther, and looks there and at the start.
fn look_for_top(tab: BrowserTab, keys: [Str]) {
  plane = question_in(tab).plane
  var pose = opening_pose
  wait(300ms)
  expect shows_whole_top(tab, plane, Camera(pose))
  for key in keys {
    (yaw, pitch) = match key {
      "left" => (8.0, 0.0)
      "right" => (-8.0, 0.0)
      "up" => (0.0, -8.0)
      else => (0.0, 8.0)
    }

    while pose.rocked(yaw, pitch, plane) != pose {
      pose = pose.rocked(yaw, pitch, plane)
      tab.press_in(css(".stage"), key)
    }

    wait(300ms)
    expect shows_whole_top(tab, plane, Camera(pose))
  }
}

test "a specimen that's in front of both ends of the top edge doesn't hide every TOP" {
  set_time_limit(240s)
  (level, seed, gland) = each((1, 5, vec2(-33.3, -30.8)), (4, 31, vec2(31.0, -32.1)))
  tab = open_at("\{\"mixed_step\":{level - 1}}", seed)

  // This is about those two specimens, so it has to notice if their seeds come to give others.
  expect question_in(tab).answer().any(section => (section.oval.center - gland).length() < 0.1)
  look_for_top(tab, ["up", "left", "down", "right", "up"])
}

// marks.tests tries many more specimens, without the page.
test "in any lesson, however it's rocked, a whole TOP shows" {
  set_time_limit(240s)
  (drill, step) = (each("none", "sides", "slant", "branches"), each(0..=3))
  progress = if drill == "none" {
    "\{\"mixed_step\":{step}}"
  } else {
    "\{\"{drill}\":\{\"step\":{step}}}"
  }

  look_for_top(open_at(progress, step), [["left", "right"][step % 2], ["up", "down"][step / 2]])
}

test "once the cut is made, no TOP is painted over the specimen" {
  tab = open_at("\{}", 1)
  expect tab.count(css(".raised-top")) == 1
  cut_anyhow(tab)
  expect tab.count(css(".raised-top")) == 0
    and tab.texts(css(".stage text")).count(text => text == "TOP") == 2
}
