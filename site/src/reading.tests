// What she's told of a drawing that's mirrored, turned, slid or wrongly labeled.
import test_tabs { BrowserTab, css, open_tab }
import vectors { vec2 }
import ./rules/marking { model_drawing }
import ./rules/samples { series_of, slid, with_labels_swapped }
import ./rules/space { heading }
import ./steps {
  draw, draw_correctly, draw_first_cut, drawn, exact_in, make_the_cut, next_slice_button, open_at,
  place, question_in,
}

with test_tabs

// Whether her vein is shown over the true one.
fn veins_overlap(tab: BrowserTab) -> Bool {
  tab.bounding_box(css(".drawn.tissue-vein")).overlaps(tab.bounding_box(css(".truth.tissue-vein")))
}

test "a mirrored drawing is called so, and can be flipped back" {
  tab = open_tab("/")
  draw_first_cut(tab, x_scale: -1.0)
  tab.click("Make the cut")
  expect tab.texts(css(".headline")) == ["Mirrored left to right"]

  expect not veins_overlap(tab)
  tab.set_reduced_motion(true)
  tab.click("Flip my drawing back")
  expect veins_overlap(tab)
}

test "an upside-down drawing is flipped back the other way, and told the viewing side" {
  tab = open_tab("/")
  tab.set_reduced_motion(true)
  place(tab, "Vein", -22.0, 30.0)
  place(tab, "Artery", 14.0, -34.0)
  tab.click("Make the cut")
  expect tab.texts(css(".headline")) == ["Mirrored top to bottom"]
  expect tab.has_text(css(".mirror-note"), "This one is seen from above, where the eyes are.")
  expect tab.has_text(css(".mirror-note"), "Flipped back, you have 2 of 4 right.")

  tab.click("Flip my drawing back")
  expect veins_overlap(tab)
}

test "a turned drawing is called so, can be turned back, and opens the drill on sides" {
  tab = open_tab("/")
  tab.set_reduced_motion(true)
  (name, degrees) = each(
    ("Turned halfway round", 180.0),
    ("Turned a quarter clockwise", 90.0),
    ("Turned a quarter counterclockwise", -90.0),
  )
  for (label, x, y) in [("Vein", -22.0, -30.0), ("Artery", 14.0, 34.0), ("Artery", -30.0, 7.0)] {
    spot = vec2(x, y).rotate(heading(degrees))
    place(tab, label, spot.x, spot.y)
  }

  tab.click("Make the cut")
  expect tab.texts(css(".headline")) == [name]
  expect tab.has_text(css(".mirror-note"), "Turned back, you have 3 of 4 right.")
  expect tab.texts(css(".skill-sides .tally")) == ["Mirrored or turned in 1 of 1 cut"]
  expect tab.texts(css(".up-next")) == ["Up next: Left and right Step 1 of 4 · 0° tilt"]

  expect not veins_overlap(tab)
  tab.click("Turn my drawing back")
  expect veins_overlap(tab)
}

// What's said of each shape, without its title.
fn remarks_in(tab: BrowserTab) -> List<Text> {
  tab.texts(css(".remarks p")).map(remark => "{remark.cut_text(". ").1 else panic("no title")}")
}

test "a slice that has slid isn't mirrored, and is shown and recorded where she drew it" {
  set_time_limit(120s)
  third_step = "Up next: Left and right Step 3 of 4 · 36° tilt"
  tab = open_at(`{"sides":{"step":1}}`, 1)
  slice = series_of(question_in(tab))[1]
  draw_correctly(tab)
  expect make_the_cut(tab) == ["You saw the slice", third_step]

  tab.click(next_slice_button)
  draw(tab, slid(model_drawing(slice), vec2(16.0, 0.0)))
  expect make_the_cut(tab) == ["0 of 3 right", third_step]
  expect remarks_in(tab) == ["Yours is 16 mm out, too far right."; 3]
  expect tab.count(css(".relationships")) == 0
  expect drawn(tab, ".drawn.tissue-gland")[..2] == [38, 33]

  tab.reload()
  tab.click("Your habits")
  expect tab.texts(css(".cuts b")) == ["0 of 3 right", "You saw the slice"]
  expect drawn(tab, ".cuts li:first-child .drawn.tissue-gland")[..2] == [38, 33]
  expect tab.texts(css(".your-habits td button")) == ["0 of 2 cuts"; 5]
}

test "a fork that has slid by up to 20 mm isn't short of a branch" {
  (down, up_next) = each((12, "Step 3 of 4 · 36° tilt"), (19, "Step 2 of 4 · 18° tilt"))
  tab = open_at(`{"branches":{"step":1}}`, 30)
  draw(tab, slid(exact_in(tab), vec2(0.0, F64(down))))
  expect make_the_cut(tab) == ["0 of 2 right", "Up next: Every branch {up_next}"]
  expect remarks_in(tab) == List.filled(2, "Yours is {down} mm out, too far down.")
}

test "a fork that's 21 mm out hasn't slid" {
  tab = open_at(`{"branches":{"step":1}}`, 30)
  draw(tab, slid(exact_in(tab), vec2(0.0, 21.0)))
  expect make_the_cut(tab)
    == ["1 of 2 right, and 1 extra", "Up next: Every branch Step 1 of 4 · 0° tilt"]
  expect remarks_in(tab)[1] == "Missed. The plane meets the artery in 2 places."
}

test "exact outlines that have slid aren't too round" {
  tab = open_at("\{}", 55)
  draw(tab, slid(exact_in(tab), vec2(12.0, 0.0)))
  expect make_the_cut(tab) == ["0 of 4 right", "Up next: Mixed practice Level 1 of 4 · 20° tilt"]
  expect remarks_in(tab) == ["Yours is 12 mm out, too far right."; 4]
}

test "two labels that are swapped are called wrong labels, and open no drill" {
  tab = open_at("\{}", 33)
  draw(tab, with_labels_swapped(exact_in(tab), :vein, :duct))
  expect make_the_cut(tab) == ["1 of 4 right", "Up next: Mixed practice Level 1 of 4 · 20° tilt"]
  expect tab.texts(css(".remarks p")) == [
    "Vein. You labeled it “duct”.",
    "Vein branch. You labeled it “duct”.",
    "Duct. You labeled it “vein”.",
    "Gland. Well seen.",
  ]
}
