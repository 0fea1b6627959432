// Two tabs at once. They share her progress and record, and each has its own cut and drawing.
import test_tabs { css, open_tab }
import ./rules/drawing { Reorientation, reoriented }
import ./rules/samples { mirrored, recorded }
import ./steps {
  briefing, cards, column, cut_anyhow, draw, draw_first_cut, exact_in, go_deeper, kept_cuts, labels,
  make_the_cut, open_at, open_with_record, pass_cuts, question_in, stored, tap_mirrored, true_vein,
}

with test_tabs

test "another tab's progress doesn't change the specimen under a drawing" {
  set_time_limit(120s)
  (first, second) = (open_tab("/"), open_tab("/"))
  draw_first_cut(first)
  draw_first_cut(second, has_branch: false)
  second.click("Make the cut")
  second.click("Next cut")
  first.click("Make the cut")
  expect first.texts(css(".headline")) == ["You saw the slice"]
  expect first.texts(css(".skill-branches .tally")) == ["One missed in 1 of 2 cuts"]
}

test "each tab gets back its own drawing and specimen, though the other has moved on" {
  set_time_limit(120s)
  (first, second) = (open_tab("/"), open_tab("/"))
  draw_first_cut(first)
  second.click("Practice: Slanted tubes")
  second.click("Add a shape")
  first.reload()
  second.reload()
  expect labels(second).size == 1 and briefing(second) == "Slanted tubes Step 1 of 4 · 42° tilt"

  first.click("Make the cut")
  expect first.texts(css(".headline")) == ["You saw the slice"]
}

test "a slip in a second tab goes back one step from where the first has left the drill" {
  set_time_limit(120s)
  (step, first_way, after_first, after_second) = each(
    (2, none, "Step 4 of 4 · 50° tilt", "Step 3 of 4 · 36° tilt"),
    (3, some(Reorientation.sideways), "Step 3 of 4 · 36° tilt", "Step 2 of 4 · 18° tilt"),
  )
  first = open_at("\{\"sides\":\{\"step\":{step}}}", 14)
  second = open_tab("/")
  exact = exact_in(first)
  draw(first, reoriented(exact, first_way))
  draw(second, reoriented(exact, :sideways))
  expect make_the_cut(first)[1] == "Up next: Left and right {after_first}"
  expect make_the_cut(second)
    == ["Mirrored left to right", "Up next: Left and right {after_second}"]
}

test "slips on another lesson's cut cost the due drill one step, and it stays due" {
  set_time_limit(120s)
  (first, second) = (open_at("\{}", 1), open_tab("/"))
  second.click("Practice: Every branch")
  pass_cuts(second, 2)
  draw_first_cut(first, x_scale: -1.0, has_branch: false)
  expect make_the_cut(first)
    == ["Mirrored left to right", "Up next: Every branch Step 2 of 4 · 18° tilt"]
  expect stored(first).progress.track(:sides).step == 0
}

test "a slice stays put while another tab moves on, and its slip goes by the drill that's now due" {
  set_time_limit(240s)
  first = open_at("\{}", 1)
  go_deeper(first, 1)
  first.click("Add a shape")

  second = open_tab("/")
  pass_cuts(second, 2)
  expect briefing(second) == "Every branch Step 3 of 4 · 36° tilt"
  first.reload()
  expect make_the_cut(first)[1] == "Up next: Every branch Step 2 of 4 · 18° tilt"
  expect true_vein(first) == [-25, -29]
}

test "tabs that are drawn in at the same time each add their cuts" {
  set_time_limit(120s)
  (first, second) = (open_tab("/"), open_tab("/"))
  draw_first_cut(first)
  second.click("Practice: Slanted tubes")
  second.click("Add a shape")
  first.click("Make the cut")
  second.click("Make the cut")
  first.click("Next cut")
  first.click("Add a shape")
  cut_anyhow(first)
  expect kept_cuts(second).map(cut => cut.drawing.size) == [2, 1, 4]
}

test "the main page names a habit as soon as a fourth cut makes it one, in every tab" {
  set_time_limit(120s)
  first = open_with_record(List.filled(3, recorded(:below, mirrored)))
  first.click("Your habits")
  expect first.count(css(".habit")) == 0 and column(first, 3)[0] == "3 of 3 cuts"
  expect column(first, 2) == List.filled(5, "Not tested yet")

  second = open_tab("/")
  second.click("Practice: Left and right")
  tap_mirrored(second, question_in(second))
  second.click("Make the cut")
  expect second.texts(css(".habit")) == ["Seen from below, you flip left and right: 4 of 4 cuts."]
  expect first.texts(css(".habits b")) == second.texts(css(".habit")) and cards(first).size == 4
}
