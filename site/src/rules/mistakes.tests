import ./drawing { Shape }
import ./marking { mark }
import ./samples { circle, column, forked_artery, question_of, three_circles, three_tubes }
import ./specimen { Specimen, Tube }

// The mistakes that a cut makes, and those that it doesn't test.
fn found_in(report: Report) -> (List<Mistake>, List<Mistake>) {
  (
    Mistake.all.filter(mistake => finding(report, mistake) == :made),
    Mistake.all.filter(mistake => finding(report, mistake) == :untested),
  )
}

// This cut tests all five.
fn made_by(artery: (Int, Int), vein: (Int, Int), duct: (Int, Int)) -> List<Mistake> {
  (made, untested) = found_in(mark(three_tubes(), three_circles(artery, vein, duct)))
  expect untested == []
  made
}

fn cut_through(tubes: [Tube], drawing: [Shape]) -> Report {
  mark(question_of(Specimen { tubes }), drawing)
}

const directions: List<Mistake> = [:flips_across, :flips_down, :flattens_across, :flattens_down]

test "a flawless drawing makes no mistake" { expect made_by((-21, -17), (12, -6), (8, 21)) == [] }

test "a squashed drawing flattens one direction or both" {
  expect made_by((-30, -8), (20, -4), (10, 12)) == [:flattens_down]
  expect made_by((-6, -4), (4, -2), (2, 6)) == [:flattens_across, :flattens_down]
}

test "one relationship of two isn't over half" {
  expect made_by((-30, -20), (each(-36, -35, 3, 4), -10), (10, 30)) == []
}

test "a direction is flipped by a mirror, or by one shape that's on the wrong side of the rest" {
  expect made_by((30, -20), (-20, -10), (-10, 30)) == [:flips_across]
  expect made_by((-30, 20), (20, 10), (10, -30)) == [:flips_down]
  expect made_by((40, -20), (20, -10), (10, 30)) == [:flips_across]
}

test "a turned drawing's only mistake is turning" {
  expect made_by((20, -30), (10, 20), (-30, 10)) == [:turns]
}

test "two shapes that are close together test turning, and a direction only if it's mirrored" {
  turned = [circle(:artery, -21.0, -2.0, across: 11.0), circle(:artery, -31.0, 9.0, across: 8.0)]
  expect found_in(cut_through(forked_artery, turned)) == ([:turns], directions)

  mirrored = [circle(:artery, -21.0, 2.0, across: 11.0), circle(:artery, -31.0, -9.0, across: 8.0)]
  expect found_in(cut_through(forked_artery, mirrored))
    == ([:flips_across], [:flips_down, :flattens_down])
}

test "one true shape tests nothing, and one drawn shape tests only turning" {
  vein = circle(:vein, 20.0, -10.0)
  expect found_in(cut_through([column(:vein, 20.0, -10.0, 5.0)], [vein])) == ([], Mistake.all)
  expect found_in(mark(three_tubes(), [vein])) == ([], directions)
}
