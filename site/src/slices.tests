// Going on through one specimen, slice after slice. The page only sets generated specimens, so the
// hand-built ones are in rules/series.tests and rules/attempt.tests.
import test_tabs { BrowserTab, css, role, wait }
import vectors { vec2 }
import ./picture/marks { framed }
import ./rules/camera { Camera, opening_pose }
import ./rules/samples { series_of }
import ./steps {
  briefing, cut_anyhow, draw_answer, drawn, go_deeper, is_painted_whole, labels, make_the_cut,
  next_slice_button, numbers, open_at, place, place_in_picture, question_in, stored, tap_mirrored,
  true_vein,
}

with test_tabs

test "a next slice starts afresh on the same specimen, until there are no more" {
  set_time_limit(120s)
  tab = open_at("\{}", 1)
  tab.set_reduced_motion(true)
  stage = css(".stage")
  expect tab.count(next_slice_button) == 0
  cut_anyhow(tab)
  expect true_vein(tab) == [-22, -30]
  wait(2s)
  tab.press_in(stage, "left")

  tab.click(next_slice_button)
  expect briefing(tab) == "Next slice 10 mm deeper than the last cut"
    and tab.count(next_slice_button) == 0
  expect tab.texts(css(".tag")) == ["Artery", "Vein", "Gland"] and tab.count(css(".truth")) == 0
  tab.press("ctrl+z")
  expect labels(tab) == [] and tab.is_disabled("Undo") and not tab.is_visible("Face the cut")

  // From the opening pose, it rocks two presses lower and no more.
  seen = List.filled_by(4, _ => {
    glass = tab.attribute(css(".top-mark"), "transform")
    tab.press_in(stage, "up")
    glass
  })

  expect seen[0] != seen[1] and seen[1] != seen[2] and seen[2] == seen[3]

  cut_anyhow(tab)
  expect true_vein(tab) == [-25, -29]
  tab.click(next_slice_button)
  expect briefing(tab) == "Next slice 7 mm deeper than the last cut"
  cut_anyhow(tab)
  expect true_vein(tab) == [-27, -28]
  expect tab.is_disabled("No more slices") and tab.count(next_slice_button) == 0

  tab.click("Next cut")
  expect briefing(tab) == "Every branch Step 1 of 4 · 0° tilt"
}

test "a deep slice shows all of the specimen, and the glass and its TOP where they now are" {
  set_time_limit(240s)
  tab = open_at(`{"sides":{"step":1}}`, 466)
  tab.set_reduced_motion(true)
  deepest = series_of(question_in(tab))[5]
  go_deeper(tab, 5)
  expect tab.is_visible("The cut face, seen from below")

  // This glass is 56 mm from the first, and the picture has pulled back for it.
  camera = Camera(framed(opening_pose, deepest.plane))
  expect camera.half_width > 85.0
  for buttons in [["Add a shape"][..], ["Make the cut", "Whole"][..]] {
    for button in buttons { tab.click(button) }
    wait(2s)
    top = camera.project(deepest.plane.point_at(vec2(34.0, -57.0)))
    expect (place_in_picture(tab, ".top-mark text:last-of-type") - top).length() < 0.02
    expect is_painted_whole(tab, deepest, camera)
  }
}

test "slices are tallied and recorded, earn no step, and can lose one" {
  set_time_limit(240s)
  tab = open_at(`{"sides":{"step":2}}`, 14)
  series = series_of(question_in(tab))
  for question in series[..2] {
    draw_answer(tab, question)
    expect make_the_cut(tab)
      == ["You saw the slice", "Up next: Left and right Step 4 of 4 · 50° tilt"]
    tab.click(next_slice_button)
  }

  tap_mirrored(tab, series[2])
  expect make_the_cut(tab)[0] == "Mirrored left to right"
  expect tab.texts(css(".up-next")) == ["Up next: Left and right Step 3 of 4 · 36° tilt"]
  expect tab.texts(css(".total")) == ["2 of 3 cuts flawless"]
  expect tab.texts(css(".skill-sides .tally")) == ["Mirrored or turned in 1 of 3 cuts"]

  // An outline starts to the right of its center, so it's level with it.
  tab.click("Your habits")
  veins = [1, 2, 3].map(n => numbers(tab, ".cuts li:nth-child({n}) .tissue-vein > .wall", "points"))
  expect tab.count(css(".cuts li")) == 3 and veins.map(outline => outline[1]) == [13, 11, 9]
}

// Draws the first cut with its vein 20 mm too low, which leaves level 1 up next.
fn miss_first_level(tab: BrowserTab) {
  for (label, x, y) in [("Artery", 14.0, 34.0), ("Artery", -30.0, 7.0), ("Vein", -22.0, -10.0)] {
    place(tab, label, x, y)
  }

  expect make_the_cut(tab)[1] == "Up next: Mixed practice Level 1 of 4 · 20° tilt"
}

test "a flawless slice earns no level, and Skip goes to the lesson that's due" {
  set_time_limit(120s)
  tab = open_at("\{}", 1)
  series = series_of(question_in(tab))
  miss_first_level(tab)
  tab.click(next_slice_button)
  draw_answer(tab, series[1])
  expect make_the_cut(tab)
    == ["You saw the slice", "Up next: Mixed practice Level 1 of 4 · 20° tilt"]

  tab.click(next_slice_button)
  tab.click("Skip")
  expect briefing(tab) == "Mixed practice Level 1 of 4 · 20° tilt"
  draw_answer(tab, question_in(tab))
  expect make_the_cut(tab)[1] == "Up next: Mixed practice Level 2 of 4 · 32° tilt"
}

// Where the glass and the specimen's names are in the picture.
fn picture(tab: BrowserTab) -> List<Text?> {
  [".top-mark", ".tag.tissue-artery", ".tag.tissue-vein", ".tag.tissue-gland"].map(
    mark => tab.attribute(css(mark), "transform")
  )
}

test "a reload brings back a slice that has a drawing, until it's marked" {
  set_time_limit(120s)
  tab = open_at("\{}", 1)
  go_deeper(tab, 2)
  place(tab, "Vein", -27.0, -28.0)
  before = picture(tab)
  tab.reload()
  expect picture(tab) == before and labels(tab) == ["Vein"] and drawn(tab) == [-27, -28, 0, 6, 6]
  expect briefing(tab) == "Next slice 7 mm deeper than the last cut"

  tab.click("Skip")
  tab.click("Keep drawing")
  expect make_the_cut(tab)[0] == "1 of 4 right" and true_vein(tab) == [-27, -28]
  tab.reload()
  expect briefing(tab) == "Every branch Step 1 of 4 · 0° tilt" and labels(tab) == []
  expect tab.count(css(".tag")) == 1
}

test "a reload leaves a slice that's blank, and doesn't set its specimen again" {
  tab = open_at("\{}", 1)
  miss_first_level(tab)
  tab.click(next_slice_button)
  for button in ["Add a shape", "Undo"][..each(0, 2)] { tab.click(button) }
  tab.reload()
  expect briefing(tab) == "Mixed practice Level 1 of 4 · 20° tilt" and stored(tab).seed != 1
}

test "a slice that's brought back by a reload still earns no level" {
  set_time_limit(120s)
  tab = open_at("\{}", 1)
  series = series_of(question_in(tab))
  miss_first_level(tab)
  tab.click(next_slice_button)
  draw_answer(tab, series[1])
  tab.reload()
  expect make_the_cut(tab)
    == ["You saw the slice", "Up next: Mixed practice Level 1 of 4 · 20° tilt"]
}

test "an older draft still opens, and one whose slice can't be set is dropped" {
  tab = open_at("\{}", 1)
  tab.click("Add a shape")
  draft = tab.stored(:session, "seeing-the-slice-draft") else panic("no draft")
  expect draft.contains(`"moves":[],`)

  (moves, shapes) = each(("", 1), (`"moves":[25,25,25,25],`, 0), (`"moves":[0],`, 0))
  tab.store(:session, "seeing-the-slice-draft", draft.replace(`"moves":[],`, moves))
  tab.reload()
  expect labels(tab).size == shapes and briefing(tab) == "Mixed practice Level 1 of 4 · 20° tilt"
}

test "the next slice is reached by keys" {
  tab = open_at("\{}", 1)
  for key in ["a", "ctrl+enter", "tab", "tab"] { tab.press(key) }
  expect tab.is_focused(next_slice_button)
  tab.press("enter")
  expect tab.is_focused(css("#briefing", text: "Next slice"))
  for key in ["a", "ctrl+enter"] { tab.press(key) }
  expect true_vein(tab) == [-25, -29]
}

test "the two buttons are side by side, on a phone too, and the next slice comes into view" {
  set_time_limit(120s)
  tab = open_at("\{}", 1)
  tab.resize(each(360, 1280), 740)
  for label in ["Next slice", "Next slice", "No more slices"] {
    cut_anyhow(tab)
    (cut, slice) = (tab.bounding_box("Next cut"), tab.bounding_box(role(:button, label)))
    expect cut.y.is_near(slice.y, 1.0) and not cut.overlaps(slice)
    expect not tab.overflows_horizontally(css("html, .notes > *, .notes button"))
    if label == "No more slices" { break }

    tab.click(next_slice_button)
    expect 0.0 < tab.bounding_box(css(".stage")).y < 700.0
  }
}
