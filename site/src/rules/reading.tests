import random { Rng }
import ./growth { between }
import ./samples { circle, section_like }

// Each has its own label, and is far from both of its mirror images.
const four_shapes: List<Shape> = [
  circle(:artery, -30.0, -20.0), circle(:vein, 25.0, -30.0), circle(:duct, -20.0, 25.0),
  circle(:gland, 35.0, 30.0),
]

const four_mirrored = reoriented(four_shapes, :sideways)
const stray = circle(:node, 0.0, 0.0)

fn reorientation_in(drawing: [Shape], sections: [Section]) -> Reorientation? {
  reading_of(drawing, sections).reorientation()
}

fn reorientation_of(drawing: [Shape]) -> Reorientation? {
  reorientation_in(drawing, four_shapes.map(section_like))
}

test "a mirror has to bring shapes within 15 mm of their places" {
  expect reorientation_of([four_mirrored[0], circle(:vein, -25.0, -15.1)]) == :sideways
  expect reorientation_of([four_mirrored[0], circle(:vein, -25.0, -14.9)]) is none
}

test "a mirror has to bring in two shapes, with their own labels" {
  expect reorientation_of(four_mirrored[..2]) == :sideways
  expect reorientation_of(four_mirrored[..1]) is none and reorientation_of([]) is none
  expect reorientation_of([four_mirrored[0], Shape { ..four_mirrored[1], tissue: :node }]) is none
}

test "a mirror has to bring in most of the drawing" {
  expect reorientation_of(four_mirrored[..2] + [stray]) == :sideways
  expect reorientation_of(four_mirrored[..2] + [stray, stray]) is none
  expect reorientation_of(four_mirrored[..3] + [stray, stray]) == :sideways
  expect reorientation_of(four_mirrored[..3] + [stray, stray, stray]) is none
}

test "a layout that's as good either way isn't mirrored, and doesn't show its side" {
  even = [circle(:artery, -7.0, -30.0), circle(:vein, 7.0, 30.0)]
  expect reorientation_in(reoriented(even, :sideways), even.map(section_like)) is none
  expect not shows_its_side(even, even.map(section_like), [0, 1])
  expect shows_its_side(four_shapes, four_shapes.map(section_like), [0, 1, 2, 3])
}

test "of two mirrors that help, the one that brings in more is named" {
  // Mirroring the arteries either way gives the same pair, so only the vein can tell.
  truth = [circle(:artery, -30.0, -30.0), circle(:artery, 30.0, 30.0), circle(:vein, 30.0, -30.0)]
  way = each(Reorientation.sideways, Reorientation.upside_down)
  expect reorientation_in(reoriented(truth, way), truth.map(section_like)) == way
  expect reorientation_in(reoriented(truth[..2], way), truth.map(section_like)) == :sideways
}

test "an exact drawing that's upside down is called so, though the other mirror comes near" {
  truth = [circle(:artery, -26.0, -20.0), circle(:artery, 14.0, 20.0)]
  expect reorientation_in(reoriented(truth, :upside_down), truth.map(section_like)) == :upside_down
}

test "ties go to the mirrors, then to a half turn, and then to a clockwise one" {
  // On the level line through the middle, a half turn is the same as a mirror.
  level = [circle(:artery, -30.0, 0.0), circle(:vein, 20.0, 0.0)]
  expect reorientation_in(reoriented(level, :half_turn), level.map(section_like)) == :sideways

  upright = reoriented(level, :quarter_counterclockwise)
  expect reorientation_in(reoriented(upright, :half_turn), upright.map(section_like))
    == :upside_down

  // Two limbs that face each other across the middle look the same after either quarter turn.
  facing = [circle(:artery, -35.0, -5.0), circle(:artery, 35.0, 5.0)]
  expect reorientation_in(reoriented(facing, :quarter_counterclockwise), facing.map(section_like))
    == :quarter_clockwise

  // This cut has the four shapes twice, a quarter turn apart.
  twice = (four_shapes + reoriented(four_shapes, :quarter_counterclockwise)).map(section_like)
  expect reorientation_in(reoriented(four_shapes[..2], :half_turn), twice) == :half_turn
}

test "a turn that earns more credit is named, though a mirror would make sense too" {
  truth = [circle(:artery, -30.0, 6.0), circle(:vein, 20.0, -6.0)]
  drawing = reoriented(truth, :half_turn)
  expect tally_of(reoriented(drawing, :sideways), truth.map(section_like)).in_place == 2
  expect reorientation_in(drawing, truth.map(section_like)) == :half_turn
}

test "a turn has to bring in two shapes, and most of the drawing, as a mirror does" {
  turned = reoriented(four_shapes, :quarter_clockwise)
  expect reorientation_of(turned[..1]) is none
    and reorientation_of(turned[..2] + [stray, stray]) is none
  expect reorientation_of(turned[..2] + [stray]) == :quarter_clockwise
}

test "one misplaced shape doesn't turn two exact ones into a mirrored layout" {
  exact: List<Shape> = [circle(:artery, -30.0, 6.0), circle(:duct, 0.0, -6.0)]
  truth = exact + [circle(:vein, 25.0, -10.0)]
  expect reorientation_in(exact + [circle(:vein, 37.0, 10.0)], truth.map(section_like)) is none
}

// Two or three limbs of one vessel, near enough to the middle that a mirror may seem to fit by
// chance.
fn limbs(edit rng: Rng) -> List<Shape> {
  List.filled_by(
    rng.between(2, 3),
    _ => circle(:artery, between(edit rng, -20.0, 20.0), between(edit rng, -20.0, 20.0)),
  )
}

test "an exact drawing that's called mirrored is all right once it's put back" (seed: u32) {
  var rng = random.new(seed)
  truth = limbs(edit rng)
  sections = truth.map(section_like)
  for way in Reorientation.all {
    drawing = reoriented(truth, way)
    named = reorientation_in(drawing, sections) else continue
    expect tally_of(put_back(drawing, named), sections).right == truth.size
  }
}

test "wherever one shape has strayed, the layout isn't mirrored" (seed: u32) {
  var rng = random.new(seed)
  truth = limbs(edit rng)
  sections = truth.map(section_like)
  for stray_limb in limbs(edit rng) {
    drawing = truth[1..] + [stray_limb]
    expect reorientation_in(drawing, sections) is none
      and tally_of(drawing, sections).right >= truth.size - 1
  }
}
