import random
import ./flaws { is_plainly_oval }
import ./growth { between }
import ./samples { circle }

fn described(oval: Oval) -> Text {
  [oval.center.x, oval.center.y, oval.length, oval.width, oval.angle]
    .map(n => "{n.round().to_int_clamped()}")
    .join(" ")
}

fn after_drag(drawing: [Shape], selected: Int?, from: Spot, to: Spot) -> List<Text> {
  var gesture = Gesture(drawing, selected, from)
  gesture.move_to(to)
  gesture.preview(drawing).map(shape => described(shape.oval))
}

test "a tap, a line and a loop each make an oval" {
  expect described(oval_from_stroke([vec2(4.0, 5.0), vec2(5.0, 5.0)])) == "4 5 11 11 0"
  expect described(oval_from_stroke([vec2(0.0, 0.0), vec2(3.0, 15.0), vec2(0.0, 30.0)]))
    == "0 15 30 11 90"

  // Illustrators often go round more than once.
  laps = each(1, 2)
  spots = List.filled_by(36 * laps, i => vec2(7.0, -3.0) + heading(F64(i) * 10.0) * vec2(4.0, 12.0))
  expect described(oval_from_stroke(spots)) == "7 -3 24 8 90"
}

test "a loop that runs on past its start is still that loop" {
  spots = List.filled_by(each(45, 54, 63), i => heading(F64(i) * 10.0) * vec2(5.0, 10.0))
  expect described(oval_from_stroke(spots)) == "0 0 20 10 90"
}

test "a loop that stops a quarter short still shows its stretch" {
  oval = oval_from_stroke(List.filled_by(28, i => heading(F64(i) * 10.0) * vec2(5.0, 10.0)))
  expect oval.elongation().is_near(2.0, 0.2) and oval.angle.is_near(90.0, 10.0)
}

test "a tail at either end of a loop doesn't stretch it" {
  spots = [vec2(8.0, -6.0), vec2(6.0, -3.0)] + List.filled_by(37, i => heading(F64(i) * 10.0) * 5.0)
  expect oval_from_stroke(spots).elongation() < 1.1
  expect oval_from_stroke(spots.reversed()).elongation() < 1.1
}

test "a loop settles into the oval that it went round, wherever it starts and ends" (seed: u32) {
  var rng = random.new(seed)
  center = vec2(between(edit rng, -30.0, 30.0), between(edit rng, -30.0, 30.0))
  (width, stretch) = (between(edit rng, 6.0, 25.0), between(edit rng, 1.0, 3.0))
  meant = Oval { center, length: width * stretch, width, angle: between(edit rng, 0.0, 180.0) }

  // The pen goes either way, for anything from most of a lap to three, and shakes a little.
  (start, stride) = (between(edit rng, 0.0, 360.0), if rng.chance(0.5) { 5.0 } else { -5.0 })
  spots = List.filled_by(rng.between(62, 216), i => {
    offset = heading(start + F64(i) * stride) * vec2(meant.length, meant.width) / 2.0
    center + offset.rotate(heading(meant.angle)) * between(edit rng, 0.97, 1.03)
  })

  oval = oval_from_stroke(spots)
  expect (oval.center - center).length() < meant.length * 0.03
  expect (oval.size() / meant.size()).is_near(1.0, 0.05)
  expect (oval.elongation() / stretch).is_near(1.0, 0.08)
  expect stretch < 1.3 or oval.turn_from(meant) < 10.0
}

test "a line's oval is three fifths as wide as it's long, from 3 mm to 11, and a tap is a circle" {
  ovals = [2.0, 4.0, 10.0, 15.0, 30.0].map(x => oval_from_stroke([vec2(0.0, 0.0), vec2(x, 0.0)]))
  expect ovals.map(oval => (oval.length, oval.width))
    == [(11.0, 11.0), (4.0, 3.0), (10.0, 6.0), (15.0, 9.0), (30.0, 11.0)]
}

test "a long line is as wide as a tube, however it points or bows" (angle: u8, bow: i8) {
  along = heading(F64(angle) * 1.5)
  spots = List.filled_by(31, i => vec2(F64(i), F64(i * (30 - i)) * F64(bow) / 4000.0).rotate(along))
  oval = oval_from_stroke(spots)
  expect oval.width == 11.0 and oval.length.is_near(30.0, 0.01)
  expect (oval.center - along * 15.0).length() < 0.01
}

type LineLength = Int where 4 <= it <= 80

test "a line of any length makes a plain oval along it" (length: LineLength, angle: u8) {
  end = heading(F64(angle) * 1.5) * (F64(length) / 2.0)
  oval = oval_from_stroke([-end, end])
  expect is_plainly_oval(oval) and oval.length.is_near(F64(length), 0.01)
  expect oval.contains(end * 0.99) and oval.contains(end * -0.99)
}

test "any scribble makes an oval that's on the sheet" (first: (i8, i8), rest: List<(i8, i8)>) {
  oval = oval_from_stroke(([first] + rest).map(((x, y)) => vec2(F64(x), F64(y))))
  expect oval.center.max_abs_component() <= 50.0
    and 3.0 <= oval.width <= 80.0
    and 3.0 <= oval.length <= 80.0
}

test "a shape is moved by its middle, but not off the sheet" {
  drawing = [circle(:vein, 10.0, 0.0), circle(:gland, 12.0, 0.0, across: 40.0)]
  expect after_drag(drawing, none, vec2(12.0, 1.0), vec2(2.0, 91.0))
    == ["0 50 10 10 0", "12 0 40 40 0"]
}

test "only the selected shape has handles" {
  drawing = [circle(:vein, 0.0, 0.0)]
  expect after_drag(drawing, 0, vec2(-8.0, 0.0), vec2(0.0, 13.0)) == ["0 0 20 10 90"]
  expect after_drag(drawing, 0, vec2(0.0, 8.0), vec2(0.0, 6.0)) == ["0 0 10 6 0"]
  expect after_drag(drawing, 0, vec2(0.0, 8.0), vec2(0.0, 0.0)) == ["0 0 10 3 0"]
  expect Gesture(drawing, none, vec2(8.0, 0.0)) is :stroke(_)
}
