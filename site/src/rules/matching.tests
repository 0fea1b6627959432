import random { Rng }
import ./plane { Plane }
import ./samples { circle, column, section_like }
import ./slice { slice }
import ./specimen { Specimen, Tissue }

// The true shapes are arteries at -20 and -6, and a vein at 30.
fn partners(drawing: [Shape]) -> List<Int?> {
  tubes = [
    column(:artery, -20.0, 0.0, 5.0), column(:artery, -6.0, 0.0, 5.0),
    column(:vein, 30.0, 0.0, 5.0),
  ]
  match_shapes(slice(Specimen { tubes }, Plane(:above)), drawing)
}

test "the order of drawing doesn't matter" {
  expect partners([
    circle(:vein, 28.0, 1.0), circle(:artery, -5.0, 2.0), circle(:artery, -22.0, 0.0),
  ]) == [2, 1, 0]
}

test "one shape over two branches counts for the nearer alone" {
  expect partners([circle(:artery, -12.0, 0.0, across: 30.0)]) == [none, 0, none]
}

test "of two shapes on one branch, the nearer counts" {
  expect partners([circle(:vein, 27.0, 0.0), circle(:vein, 31.0, 0.0)]) == [none, none, 1]
}

test "a drawing that has slid sideways keeps its pairs" {
  expect partners([circle(:artery, -12.0, 0.0), circle(:artery, 2.0, 0.0)]) == [0, 1, none]
}

test "two shapes that are right aren't swapped because one has landed on its neighbor's place" {
  expect partners([circle(:artery, -10.1, 0.0), circle(:artery, -6.0, 9.9)]) == [0, 1, none]
}

test "a stray shape doesn't pull a good pair apart" {
  expect partners([circle(:artery, -6.0, 0.0), circle(:artery, 10.0, 0.0)]) == [1, 0, none]
}

test "the right label is matched from afar, and a wrong one only from nearby" {
  expect partners([circle(:vein, -40.0, 40.0)]) == [none, none, 0]
  expect partners([circle(:duct, 30.0, 11.0)]) == [none, none, 0]
  expect partners([circle(:duct, 30.0, 13.0)]) == [none, none, none]
}

test "a limb of a forked vessel is matched from 30 mm and no farther, and others from anywhere" {
  sections =
    forked([circle(:artery, -40.0, 0.0), circle(:artery, 40.0, 0.0), circle(:vein, 0.0, 0.0)])
  expect match_shapes(sections, [circle(:artery, -22.0, 24.0), circle(:artery, 40.0, 30.0)])
    == [0, 1, none]
  expect match_shapes(sections, [circle(:artery, -22.0, 24.1), circle(:artery, 40.0, 30.1)])
    == [none, none, none]
  expect match_shapes(sections, [circle(:vein, 50.0, 50.0)]) == [none, none, 0]
}

// The first of these is cut from a side branch.
fn forked(truths: [Shape]) -> List<Section> {
  var sections = truths.map(section_like)
  if not sections.is_empty() { sections[0].source = :tube(0.0, true) }
  sections
}

test "an empty drawing matches nothing" { expect partners([]) == [none, none, none] }

// In a small square, the shapes compete for partners. In a larger one, some are out of reach.
fn huddle(edit rng: Rng, across: F64) -> List<Shape> {
  List.filled_by(rng.below(5), _ => {
    tissue = if rng.chance(0.7) { Tissue.artery } else { Tissue.vein }
    x = rng.float() * across
    y = rng.float() * across
    circle(tissue, x, y, across: 7.0 + rng.float() * 8.0)
  })
}

// How many of a pairing's circles are right, and how many are within 15 mm of their places.
fn merit(truths: [Shape], drawing: [Shape], pairing: [Int?]) -> (Int, Int) {
  var in_place = 0, right = 0
  for i, partner in pairing {
    (truth, shape) = (truths[i], drawing[partner else continue])
    distance = (shape.oval.center - truth.oval.center).length()
    if shape.tissue != truth.tissue or distance > 15.0 { continue }

    in_place += 1
    if distance <= 10.0 and 1.0 / 1.5 <= shape.oval.width / truth.oval.width <= 1.5 { right += 1 }
  }

  (right, in_place)
}

fn every_pairing(true_count: Int, drawn_count: Int) -> List<List<Int?>> {
  if true_count == 0 { return [[]] }

  var pairings = List<List<Int?>>()
  for start in every_pairing(true_count - 1, drawn_count) {
    pairings.push(start + [none])
    for drawn in 0..drawn_count {
      if not start.has(drawn) { pairings.push(start + [some(drawn)]) }
    }
  }

  pairings
}

test "no pairing has more shapes right, or as many and more in place" (seed: u32, is_forked: Bool) {
  var rng = random.new(seed)
  for round in 0..30 {
    across = if round < 20 { 30.0 } else { 60.0 }
    truths = huddle(edit rng, across)
    drawing = huddle(edit rng, across)
    found = match_shapes(if is_forked { forked(truths) } else { truths.map(section_like) }, drawing)
    merits = every_pairing(truths.size, drawing.size).map(other => merit(truths, drawing, other))
    expect merit(truths, drawing, found) == merits.max()

    // Nothing is called missed while a shape with its label, and in reach, is called extra.
    for i, truth in truths {
      reach = if is_forked and truth.tissue == truths[0].tissue { 30.0 } else { F64.infinity() }
      for drawn, shape in drawing {
        if (shape.oval.center - truth.oval.center).length() > reach {
          expect found[i] != drawn
        } else {
          expect found[i] is not none or found.has(drawn) or shape.tissue != truth.tissue
        }
      }
    }
  }
}
