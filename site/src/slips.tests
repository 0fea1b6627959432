// On the page, she isn't blamed for a slip that she didn't make, or charged twice for one she did.
import test_tabs { BrowserTab, css, open_tab, role }
import vectors { vec2 }
import ./rules/drawing { Reorientation, reoriented }
import ./rules/marking { model_drawing }
import ./rules/samples { series_of, slid, with_labels_swapped }
import ./steps {
  draw, draw_correctly, draw_first_cut, drawn, exact_in, make_the_cut, open_at, pass_cuts,
  question_in, stored,
}

with test_tabs

// What's said of each shape, without its title.
fn remarks_in(tab: BrowserTab) -> List<Text> {
  tab.texts(css(".remarks p")).map(remark => "{remark.cut_text(". ").1 else panic("no title")}")
}

test "a slice that has slid isn't mirrored, and is shown and recorded where she drew it" {
  set_time_limit(120s)
  third_step = "Up next: Left and right Step 3 of 4 · 36° tilt"
  tab = open_at(`{"sides":{"step":1}}`, 1)
  slice = series_of(question_in(tab))[1]
  draw_correctly(tab)
  expect make_the_cut(tab) == ["You saw the slice", third_step]

  tab.click(role(:button, "Next slice"))
  draw(tab, slid(model_drawing(slice), vec2(16.0, 0.0)))
  expect make_the_cut(tab) == ["0 of 3 right", third_step]
  expect remarks_in(tab) == ["Yours is 16 mm out, too far right."; 3]
  expect tab.count(css(".relationships")) == 0
  expect drawn(tab, ".drawn.tissue-gland")[..2] == [38, 33]

  tab.reload()
  tab.click("Your habits")
  expect tab.texts(css(".cuts b")) == ["0 of 3 right", "You saw the slice"]
  expect drawn(tab, ".cuts li:first-child .drawn.tissue-gland")[..2] == [38, 33]
  expect tab.texts(css(".your-habits td button")) == ["0 of 2 cuts"; 5]
}

test "a fork that has slid by up to 20 mm isn't short of a branch" {
  (down, up_next) = each((12, "Step 3 of 4 · 36° tilt"), (19, "Step 2 of 4 · 18° tilt"))
  tab = open_at(`{"branches":{"step":1}}`, 30)
  draw(tab, slid(exact_in(tab), vec2(0.0, F64(down))))
  expect make_the_cut(tab) == ["0 of 2 right", "Up next: Every branch {up_next}"]
  expect remarks_in(tab) == List.filled(2, "Yours is {down} mm out, too far down.")
}

test "a fork that's 21 mm out hasn't slid" {
  tab = open_at(`{"branches":{"step":1}}`, 30)
  draw(tab, slid(exact_in(tab), vec2(0.0, 21.0)))
  expect make_the_cut(tab)
    == ["1 of 2 right, and 1 extra", "Up next: Every branch Step 1 of 4 · 0° tilt"]
  expect remarks_in(tab)[1] == "Missed. The plane meets the artery in 2 places."
}

test "exact outlines that have slid aren't too round" {
  tab = open_at("\{}", 55)
  draw(tab, slid(exact_in(tab), vec2(12.0, 0.0)))
  expect make_the_cut(tab) == ["0 of 4 right", "Up next: Mixed practice Level 1 of 4 · 20° tilt"]
  expect remarks_in(tab) == ["Yours is 12 mm out, too far right."; 4]
}

test "two labels that are swapped are called wrong labels, and open no drill" {
  tab = open_at("\{}", 33)
  draw(tab, with_labels_swapped(exact_in(tab), :vein, :duct))
  expect make_the_cut(tab) == ["1 of 4 right", "Up next: Mixed practice Level 1 of 4 · 20° tilt"]
  expect tab.texts(css(".remarks p")) == [
    "Vein. You labeled it “duct”.",
    "Vein branch. You labeled it “duct”.",
    "Duct. You labeled it “vein”.",
    "Gland. Well seen.",
  ]
}

test "a slip in a second tab goes back one step from where the first has left the drill" {
  set_time_limit(120s)
  (step, first_way, after_first, after_second) = each(
    (2, none, "Step 4 of 4 · 50° tilt", "Step 3 of 4 · 36° tilt"),
    (3, some(Reorientation.sideways), "Step 3 of 4 · 36° tilt", "Step 2 of 4 · 18° tilt"),
  )
  first = open_at("\{\"sides\":\{\"step\":{step}}}", 14)
  second = open_tab("/")
  exact = exact_in(first)
  draw(first, reoriented(exact, first_way))
  draw(second, reoriented(exact, :sideways))
  expect make_the_cut(first)[1] == "Up next: Left and right {after_first}"
  expect make_the_cut(second)
    == ["Mirrored left to right", "Up next: Left and right {after_second}"]
}

test "slips on another lesson's cut cost the due drill one step, and it stays due" {
  set_time_limit(120s)
  (first, second) = (open_at("\{}", 1), open_tab("/"))
  second.click("Practice: Every branch")
  pass_cuts(second, 2)
  draw_first_cut(first, x_scale: -1.0, has_branch: false)
  expect make_the_cut(first)
    == ["Mirrored left to right", "Up next: Every branch Step 2 of 4 · 18° tilt"]
  expect stored(first).progress.track(:sides).step == 0
}
