// Simple solids whose slices can be worked out by hand, and drawings of them.
import random { Rng }
import vectors { vec2, vec3 }
import ./drawing { Shape }
import ./growth { between }
import ./oval { Oval }
import ./plane { Plane, Side }
import ./question { Question }
import ./record { Cut }
import ./series { find_next_slice }
import ./slice { Section }
import ./space { Point, Spot, heading }
import ./specimen { Mass, Specimen, Tissue, Tube }

pub fn straight(tissue: Tissue, from: Point, to: Point, radius: F64) -> Tube {
  Tube { tissue, path: List.filled_by(21, i => from.mix(to, F64(i) / 20.0)), radius }
}

// An upright tube, 120 long.
pub fn column(tissue: Tissue, x: F64, z: F64, radius: F64) -> Tube {
  straight(tissue, vec3(x, -60.0, z), vec3(x, 60.0, z), radius)
}

// A gland that reaches 20 along x, 10 along y and 15 along z.
pub fn egg(center: Point) -> Mass {
  Mass {
    tissue: :gland,
    center,
    long: vec3(20.0, 0.0, 0.0),
    wide: vec3(0.0, 10.0, 0.0),
    deep: vec3(0.0, 0.0, 15.0),
  }
}

// The cut has to be fair.
pub fn question_of(specimen: Specimen, plane: Plane = Plane(:above)) -> Question {
  Question.of(specimen, plane) else panic("not set")
}

// The true shape is a duct in the middle, 20 high and 10 wide.
pub fn slanted_duct() -> Question {
  question_of(Specimen { tubes: [column(:duct, 0.0, 0.0, 5.0)] }, plane: Plane(:above, tilt: 60.0))
}

// Seen from above, the trunk is 11 across at (21, 2), and its branch is 8 across at (31, -9).
pub const forked_artery: List<Tube> = [
  column(:artery, 21.0, 2.0, 5.5),
  Tube { ..column(:artery, 31.0, -9.0, 4.0), is_branch: true },
]

// A duct of radius 4 that rises to a height of 40, and comes down again.
pub fn arch() -> Specimen {
  up = straight(:duct, vec3(-30.0, -40.0, 0.0), vec3(0.0, 40.0, 0.0), 4.0)
  down = straight(:duct, vec3(0.0, 40.0, 0.0), vec3(30.0, -40.0, 0.0), 4.0)
  Specimen { tubes: [Tube { ..up, path: up.path + down.path[1..] }] }
}

// Unless it's given an angle, its length runs from top to bottom.
pub fn ellipse(
  tissue: Tissue,
  x: F64,
  y: F64,
  length: F64,
  width: F64,
  angle: F64 = 90.0,
) -> Shape {
  Shape { tissue, oval: Oval { center: vec2(x, y), length, width, angle } }
}

pub fn circle(tissue: Tissue, x: F64, y: F64, across: F64 = 10.0) -> Shape {
  Shape { tissue, oval: Oval { center: vec2(x, y), length: across, width: across } }
}

pub fn slid(drawing: [Shape], offset: Spot) -> List<Shape> {
  var shapes: List<Shape> = drawing
  for edit shape in shapes { shape.oval.center += offset }
  shapes
}

pub fn with_round_outlines(drawing: [Shape]) -> List<Shape> {
  drawing.map(shape => Shape { ..shape, oval: Oval { ..shape.oval, length: shape.oval.width } })
}

// An offset in any direction, whose length `pick` chooses from a range.
pub fn random_offset(
  edit rng: Rng,
  low: F64,
  high: F64,
  pick: fn(edit Rng, F64, F64) -> F64,
) -> Spot {
  direction = heading(between(edit rng, 0.0, 360.0))
  direction * pick(edit rng, low, high)
}

pub fn with_labels_swapped(drawing: [Shape], a: Tissue, b: Tissue) -> List<Shape> {
  drawing.map(shape => {
    tissue = if shape.tissue == a { b } else if shape.tissue == b { a } else { shape.tissue }
    Shape { ..shape, tissue }
  })
}

// From either side, its shapes are 10 across: (1) an artery at (-30, -20), (2) a vein at (20, -10)
// and (3) a duct at (10, 30).
pub fn three_tubes(side: Side = :above) -> Question {
  way = if side == :above { 1.0 } else { -1.0 }
  tubes = [
    column(:artery, -30.0 * way, -20.0, 5.0),
    column(:vein, 20.0 * way, -10.0, 5.0),
    column(:duct, 10.0 * way, 30.0, 5.0),
  ]
  question_of(Specimen { tubes }, plane: Plane(side))
}

// A drawing of that cut, with the right labels and sizes.
pub fn three_circles(artery: (Int, Int), vein: (Int, Int), duct: (Int, Int)) -> List<Shape> {
  [(Tissue.artery, artery), (Tissue.vein, vein), (Tissue.duct, duct)].map(
    ((tissue, (x, y))) => circle(tissue, F64(x), F64(y))
  )
}

pub const exact = three_circles((-30, -20), (20, -10), (10, 30))
pub const mirrored = three_circles((30, -20), (-20, -10), (-10, 30))
pub const squashed = three_circles((-30, -8), (20, -4), (10, 12))
pub const turned = three_circles((20, -30), (10, 20), (-30, 10))

pub fn recorded(side: Side, drawing: [Shape]) -> Cut { Cut.of(three_tubes(side), drawing) }

// A round gland.
pub fn ball(center: Point, radius: F64) -> Mass {
  Mass {
    tissue: :gland,
    center,
    long: vec3(radius, 0.0, 0.0),
    wide: vec3(0.0, radius, 0.0),
    deep: vec3(0.0, 0.0, radius),
  }
}

// Seen from above, an upright vein is at (25, 10). An artery is at (-30, 20), and goes 5 to the
// right for each 10 that it descends. Both are 10 across, and reach 40 each way from the glass.
pub fn two_tubes(side: Side = :above, masses: List<Mass> = []) -> Question {
  tubes = [
    straight(:artery, vec3(-50.0, 40.0, 20.0), vec3(-10.0, -40.0, 20.0), 5.0),
    straight(:vein, vec3(25.0, 40.0, 10.0), vec3(25.0, -40.0, 10.0), 5.0),
  ]
  question_of(Specimen { tubes, masses }, plane: Plane(side))
}

// A cut, and then every slice that follows it.
pub fn series_of(first: Question) -> List<Question> {
  var series: List<Question> = [first]
  while find_next_slice(series[series.size - 1]) is some(next) { series.push(next.question) }
  series
}

// Each true shape's label, place and size, to the nearest millimeter.
pub fn summary_of(sections: [Section]) -> List<Text> {
  sections.map(section => {
    oval = section.oval
    place = "({oval.center.x.round().to_int_clamped()}, {oval.center.y.round().to_int_clamped()})"
    "{section.tissue.name} {place} {oval.length.to_fixed(0)} by {oval.width.to_fixed(0)}"
  })
}

// A true shape that wasn't cut from anything, and so has no outline.
pub fn section_like(shape: Shape) -> Section {
  Section { tissue: shape.tissue, source: :mass, outline: [], oval: shape.oval }
}
