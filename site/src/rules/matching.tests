import ./plane { Plane }
import ./samples { circle, column }
import ./slice { slice }
import ./specimen { Specimen }

// The true shapes are arteries at -20 and -6, and a vein at 30.
fn partners(drawing: [Shape]) -> List<Int?> {
  tubes = [
    column(:artery, -20.0, 0.0, 5.0), column(:artery, -6.0, 0.0, 5.0),
    column(:vein, 30.0, 0.0, 5.0),
  ]
  match_shapes(slice(Specimen { tubes }, Plane(:above)), drawing)
}

test "the order of drawing doesn't matter" {
  expect partners([
    circle(:vein, 28.0, 1.0), circle(:artery, -5.0, 2.0), circle(:artery, -22.0, 0.0),
  ]) == [2, 1, 0]
}

test "one shape over two branches counts for the nearer alone" {
  expect partners([circle(:artery, -12.0, 0.0, across: 30.0)]) == [none, 0, none]
}

test "of two shapes on one branch, the nearer counts" {
  expect partners([circle(:vein, 27.0, 0.0), circle(:vein, 31.0, 0.0)]) == [none, none, 1]
}

test "a drawing that has slid sideways keeps its pairs" {
  expect partners([circle(:artery, -12.0, 0.0), circle(:artery, 2.0, 0.0)]) == [0, 1, none]
}

test "the right label is matched from afar, and a wrong one only from nearby" {
  expect partners([circle(:vein, -40.0, 40.0)]) == [none, none, 0]
  expect partners([circle(:duct, 30.0, 11.0)]) == [none, none, 0]
  expect partners([circle(:duct, 30.0, 13.0)]) == [none, none, none]
}

test "an empty drawing matches nothing" { expect partners([]) == [none, none, none] }
