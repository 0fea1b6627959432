import ./samples { circle }

fn described(oval: Oval) -> Text {
  [oval.center.x, oval.center.y, oval.length, oval.width, oval.angle]
    .map(n => "{n.round().to_int_clamped()}")
    .join(" ")
}

fn after_drag(drawing: [Shape], selected: Int?, from: Spot, to: Spot) -> List<Text> {
  var gesture = Gesture(drawing, selected, from)
  gesture.move_to(to)
  gesture.preview(drawing).map(shape => described(shape.oval))
}

test "a tap, a line and a loop each make an oval" {
  expect described(oval_from_stroke([vec2(4.0, 5.0), vec2(5.0, 5.0)])) == "4 5 11 11 0"
  expect described(oval_from_stroke([vec2(0.0, 0.0), vec2(3.0, 15.0), vec2(0.0, 30.0)]))
    == "0 15 30 11 90"

  // Illustrators often go round more than once.
  laps = each(1, 2)
  spots = List.filled_by(36 * laps, i => vec2(7.0, -3.0) + heading(F64(i) * 10.0) * vec2(4.0, 12.0))
  expect described(oval_from_stroke(spots)) == "7 -3 24 8 90"
}

test "a loop that runs on past its start is still that loop" {
  spots = List.filled_by(each(45, 54, 63), i => heading(F64(i) * 10.0) * vec2(5.0, 10.0))
  expect described(oval_from_stroke(spots)) == "0 0 20 10 90"
}

test "a loop that stops a quarter short still shows its stretch" {
  oval = oval_from_stroke(List.filled_by(28, i => heading(F64(i) * 10.0) * vec2(5.0, 10.0)))
  expect oval.elongation().is_near(2.0, 0.2) and oval.angle.is_near(90.0, 10.0)
}

test "any scribble makes an oval that's on the sheet" (first: (i8, i8), rest: List<(i8, i8)>) {
  oval = oval_from_stroke(([first] + rest).map(((x, y)) => vec2(F64(x), F64(y))))
  expect oval.center.max_abs_component() <= 50.0
    and 3.0 <= oval.width <= 80.0
    and 3.0 <= oval.length <= 80.0
}

test "a shape is moved by its middle, but not off the sheet" {
  drawing = [circle(:vein, 10.0, 0.0), circle(:gland, 12.0, 0.0, across: 40.0)]
  expect after_drag(drawing, none, vec2(12.0, 1.0), vec2(2.0, 91.0))
    == ["0 50 10 10 0", "12 0 40 40 0"]
}

test "only the selected shape has handles" {
  drawing = [circle(:vein, 0.0, 0.0)]
  expect after_drag(drawing, 0, vec2(-8.0, 0.0), vec2(0.0, 13.0)) == ["0 0 20 10 90"]
  expect after_drag(drawing, 0, vec2(0.0, 8.0), vec2(0.0, 6.0)) == ["0 0 10 6 0"]
  expect after_drag(drawing, 0, vec2(0.0, 8.0), vec2(0.0, 0.0)) == ["0 0 10 3 0"]
  expect Gesture(drawing, none, vec2(8.0, 0.0)) is :stroke(_)
}
