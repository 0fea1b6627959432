import vectors { vec2, vec3 }
import ./drawing { reoriented }
import ./oval { Oval }
import ./samples { circle, column, egg, ellipse, question_of, slanted_duct }
import ./specimen { Specimen, Tube }

// The true shapes are circles 10 across: a forked artery on the left, and a vein on the right.
fn fork(drawing: [Shape]) -> Report {
  branch = Tube { ..column(:artery, -14.0, 20.0, 5.0), is_branch: true }
  tubes = [column(:artery, -30.0, -20.0, 5.0), branch, column(:vein, 25.0, -30.0, 5.0)]
  mark(question_of(Specimen { tubes }), drawing)
}

const trunk = circle(:artery, -30.0, -20.0)
const limb = circle(:artery, -14.0, 20.0)
const vein = circle(:vein, 25.0, -30.0)

fn slanted(length: F64, width: F64, angle: F64) -> Report {
  mark(slanted_duct(), [ellipse(:duct, 0.0, 0.0, length, width, angle: angle)])
}

fn outcomes(report: Report) -> List<Outcome> { Skill.all.map(skill => report.outcome(skill)) }

test "a right drawing shows the skills that the cut tests" {
  report = fork([vein, limb, trunk])
  expect report.is_perfect() and outcomes(report) == [:shown, :unclear, :shown]
  expect outcomes(slanted(18.0, 11.0, 75.0)) == [:unclear, :shown, :unclear]
}

test "a turn carries an oval's direction round with it" {
  leaning = Shape { ..vein, oval: Oval { ..vein.oval, length: 30.0, angle: 30.0 } }
  expect leaning.oval.contains(vec2(37.0, -23.0))
  expect leaning.reoriented(:half_turn).oval.contains(vec2(-37.0, 23.0))
  expect leaning.reoriented(:quarter_counterclockwise).oval.contains(vec2(-23.0, -37.0))
  expect leaning.reoriented(:quarter_clockwise).oval.contains(vec2(23.0, 37.0))
}

test "a mirrored layout is one mistake, and not three misplaced shapes" {
  way = each(Reorientation.sideways, Reorientation.upside_down)
  report = fork(reoriented([trunk, limb, vein], way))
  expect report.reorientation == way and report.right_count() == 3 and not report.is_perfect()
  expect outcomes(report) == [:slipped, :unclear, :shown]
}

test "a layout can be mirrored and miss a branch" {
  expect outcomes(fork([circle(:artery, 24.0, -27.0), circle(:vein, -30.0, -22.0)]))
    == [:slipped, :unclear, :slipped]
}

test "one shape on the wrong side is only misplaced" {
  report = fork([trunk, limb, circle(:vein, -25.0, -30.0)])
  expect report.reorientation is none and report.flaws(2) == [:misplaced]
  expect fork([circle(:vein, -25.0, -30.0)]).reorientation is none
}

test "either limb of a fork is a branch to miss, but a lone vessel isn't" {
  expect fork([trunk, vein]).outcome(:branches) == :slipped
  expect fork([limb, vein]).outcome(:branches) == :slipped
  expect fork([trunk, limb]).outcome(:branches) == :shown
}

test "an empty drawing shows no skill, and spare shapes find no branches" {
  expect outcomes(fork([])) == [:unclear, :unclear, :slipped]

  report = fork([trunk, circle(:artery, 0.0, 40.0), limb, vein])
  expect report.extras() == [1] and not report.is_perfect()
  expect report.outcome(:branches) == :unclear
}

test "shapes that are heaped in a corner find no branches" {
  heap = [circle(:artery, 45.0, 45.0), circle(:artery, 45.0, 45.0), circle(:vein, 45.0, 45.0)]
  expect outcomes(fork(heap)) == [:unclear, :unclear, :slipped]
}

test "a skill is shown by shapes that have their labels, within 15 mm of their places" {
  expect fork([trunk, circle(:artery, -14.0, 34.9)]).outcome(:branches) == :shown
  expect fork([trunk, circle(:artery, -14.0, 35.1)]).outcome(:branches) == :unclear
  expect fork([trunk, Shape { ..limb, tissue: :duct }]).outcome(:branches) == :unclear
  expect mark(slanted_duct(), [ellipse(:duct, 14.9, 0.0, 20.0, 10.0)]).outcome(:slant) == :shown
  expect mark(slanted_duct(), [ellipse(:duct, 15.1, 0.0, 20.0, 10.0)]).outcome(:slant) == :unclear
}

test "stacking an oval at each angle doesn't show a slant" {
  stack = [0.0, 45.0, 90.0, 135.0].map(angle => ellipse(:duct, 0.0, 0.0, 20.0, 10.0, angle: angle))
  expect mark(slanted_duct(), stack).outcome(:slant) == :unclear
}

test "a shape's label, place and size are each judged" {
  expect fork([circle(:duct, 25.0, -30.0)]).flaws(2) == [:wrong_label]
  expect fork([circle(:vein, 25.0, -20.1)]).flaws(2) == []
  expect fork([circle(:vein, 25.0, -19.9)]).flaws(2) == [:misplaced]
  expect fork([circle(:vein, 25.0, -30.0, across: 6.5)]).flaws(2) == [:too_small]
  expect fork([circle(:vein, 25.0, -30.0, across: 15.5)]).flaws(2) == [:too_large]
}

test "a round outline for a slanted tube is a slip, and other bad outlines prove nothing" {
  expect slanted(13.9, 10.0, 90.0).flaws(0) == [:too_round]
  expect slanted(14.1, 10.0, 90.0).flaws(0) == []
  expect slanted(12.0, 12.0, 0.0).outcome(:slant) == :slipped
  expect slanted(20.0, 10.0, 55.0).flaws(0) == [:wrong_way]
  expect slanted(20.0, 10.0, 55.0).outcome(:slant) == :unclear
  expect slanted(28.0, 8.0, 90.0).flaws(0) == [:too_long]
  expect slanted(28.0, 8.0, 90.0).outcome(:slant) == :unclear
}

test "a mass that's drawn too round isn't a slanted tube" {
  question = question_of(Specimen { masses: [egg(vec3(0.0, 0.0, 0.0))] })
  report = mark(question, [circle(:gland, 0.0, 0.0, across: 34.0)])
  expect report.flaws(0) == [:too_round] and report.outcome(:slant) == :unclear
}

test "a mirror turns an oval the other way" {
  leaning = Shape { ..vein, oval: Oval { ..vein.oval, length: 30.0, angle: 45.0 } }
  expect leaning.oval.contains(vec2(35.0, -20.0))
  expect leaning.reoriented(:sideways).oval.contains(vec2(-35.0, -20.0))
  expect leaning.reoriented(:upside_down).oval.contains(vec2(35.0, 20.0))
}
