import ./drawing { Shape }
import ./marking { Skill, mark }
import ./remarks { headline, sentence_on }
import ./samples { exact, three_circles, three_tubes }

fn marked(artery: (Int, Int), vein: (Int, Int), duct: (Int, Int)) -> Report {
  mark(three_tubes(), three_circles(artery, vein, duct))
}

fn with_vein_at(x: Int) -> Report { marked((-30, -20), (x, -10), (10, 30)) }

fn fates(report: Report) -> List<Text> {
  relationships(report)
    .map(found => "{found.first + 1}-{found.second + 1} {found.direction.name} {found.fate.name}")
}

fn sentences(report: Report) -> List<Text> {
  worst_relationships(report).map(found => sentence_on(report, found))
}

test "a flawless drawing keeps all four relationships, though one of its gaps is small" {
  report = marked((-21, -17), (12, -6), (8, 21))
  expect report.is_perfect() and sentences(report) == []
  expect fates(report) == ["1-2 across kept", "1-3 across kept", "1-3 down kept", "2-3 down kept"]
}

test "a squashed drawing is told so, which changes no mark and is no slip" {
  report = marked((-30, -8), (20, -4), (10, 12))
  expect headline(report) == "1 of 3 right"
  expect Skill.all.all(skill => report.outcome(skill) != :slipped)
  expect sentences(report) == [
    "The duct (3) lies 50 mm below the artery (1). You flattened that to 20 mm.",
    "The duct (3) lies 40 mm below the vein (2). You flattened that to 16 mm.",
  ]
}

test "she reads the three largest errors, and a tie goes to the lower numbers" {
  expect sentences(marked((-6, -4), (4, -2), (2, 6))) == [
    "The vein (2) lies 50 mm to the right of the artery (1). You flattened that to 10 mm.",
    "The duct (3) lies 50 mm below the artery (1). You flattened that to 10 mm.",
    "The duct (3) lies 40 mm to the right of the artery (1). You flattened that to 8 mm.",
  ]
}

test "between the same two shapes, a tie goes to left to right" {
  expect sentences(marked((-10, 0), (40, -10), (10, 30))) == [
    "The duct (3) lies 40 mm to the right of the artery (1). You flattened that to 20 mm.",
    "The duct (3) lies 50 mm below the artery (1). You flattened that to 30 mm.",
  ]
}

test "a shape's number breaks a tie, whichever side of the other it's on" {
  lower = Relationship {
    direction: :down,
    first: 3,
    second: 0,
    true_gap: 30.0,
    drawn_gap: 0.0,
    fate: :flattened,
  }

  expect lower.rank() < Relationship { ..lower, direction: :across, first: 1, second: 2 }.rank()
}

test "a reversal of over 5 mm is a flip, and a gap under two thirds is flattened" {
  expect sentences(with_vein_at(-36))
    == ["You put the vein (2) left of the artery (1). It lies to the right."]
  expect sentences(with_vein_at(-35)) == [
    "The vein (2) lies 50 mm to the right of the artery (1). You flattened that, and put it 5 mm the other way.",
  ]
  expect sentences(with_vein_at(-30))
    == ["The vein (2) lies 50 mm to the right of the artery (1). You flattened that to 0 mm."]
  expect sentences(with_vein_at(3))
    == ["The vein (2) lies 50 mm to the right of the artery (1). You flattened that to 33 mm."]
  expect sentences(with_vein_at(4)) == [] and with_vein_at(4).flaws(1) == [:misplaced]
}

test "a shape that's mislabeled or missed has no relationships" {
  mislabeled = mark(three_tubes(), [exact[0], Shape { ..exact[1], tissue: :duct }, exact[2]])
  missed = mark(three_tubes(), [exact[0], exact[2]])
  expect mislabeled.flaws(1) == [:wrong_label] and missed.is_missed(1)
  expect fates(each(mislabeled, missed)) == ["1-3 across kept", "1-3 down kept"]
}

test "a mirrored drawing is measured as she drew it" {
  report = marked((30, -20), (-20, -10), (-10, 30))
  expect headline(report) == "Mirrored left to right"
  expect fates(report)[2..] == ["1-3 down kept", "2-3 down kept"]
  expect sentences(report) == [
    "You put the vein (2) left of the artery (1). It lies to the right.",
    "You put the duct (3) left of the artery (1). It lies to the right.",
  ]
  expect sentences(marked((-30, 20), (20, 10), (10, -30))) == [
    "You put the duct (3) above the artery (1). It lies below.",
    "You put the duct (3) above the vein (2). It lies below.",
  ]
}

test "a turned drawing is turned back first" {
  expect sentences(marked((20, -30), (10, 20), (-30, 10))) == []
  expect sentences(marked((-20, 30), (-10, -20), (30, -10))) == []
  expect sentences(marked((30, 20), (0, 10), (-10, -30)))
    == ["The vein (2) lies 50 mm to the right of the artery (1). You flattened that to 30 mm."]
}

test "exactly 10 mm out is near, and exactly two thirds is kept" {
  start = Place { truth: 0.0, drawn: 10.0 }
  expect fate_of(start, Place { truth: 30.0, drawn: 20.0 }) == :kept
  expect fate_of(start, Place { truth: 30.0, drawn: 19.9 }) == :flattened
  expect fate_of(start, Place { truth: 60.0, drawn: 50.0 }) == :kept
  expect fate_of(Place { truth: 0.0, drawn: 20.0 }, Place { truth: 60.0, drawn: 60.0 }) == :kept
}
