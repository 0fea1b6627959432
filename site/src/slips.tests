// On the page, she isn't blamed for a slip that she didn't make, or charged twice for one she did.
import test_tabs { open_tab }
import ./rules/drawing { Reorientation, reoriented }
import ./steps { draw, draw_first_cut, exact_in, make_the_cut, open_at, pass_cuts, stored }

with test_tabs

test "a slip in a second tab goes back one step from where the first has left the drill" {
  set_time_limit(120s)
  (step, first_way, after_first, after_second) = each(
    (2, none, "Step 4 of 4 · 50° tilt", "Step 3 of 4 · 36° tilt"),
    (3, some(Reorientation.sideways), "Step 3 of 4 · 36° tilt", "Step 2 of 4 · 18° tilt"),
  )
  first = open_at("\{\"sides\":\{\"step\":{step}}}", 14)
  second = open_tab("/")
  exact = exact_in(first)
  draw(first, reoriented(exact, first_way))
  draw(second, reoriented(exact, :sideways))
  expect make_the_cut(first)[1] == "Up next: Left and right {after_first}"
  expect make_the_cut(second)
    == ["Mirrored left to right", "Up next: Left and right {after_second}"]
}

test "slips on another lesson's cut cost the due drill one step, and it stays due" {
  set_time_limit(120s)
  (first, second) = (open_at("\{}", 1), open_tab("/"))
  second.click("Practice: Every branch")
  pass_cuts(second, 2)
  draw_first_cut(first, x_scale: -1.0, has_branch: false)
  expect make_the_cut(first)
    == ["Mirrored left to right", "Up next: Every branch Step 2 of 4 · 18° tilt"]
  expect stored(first).progress.track(:sides).step == 0
}
