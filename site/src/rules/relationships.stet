// Finds which relationships between two shapes a drawing keeps, flips or flattens.
import ./flaws { is_in_place, place_tolerance }
import ./marking { Report }
import ./space { Spot }

// Two shapes that are no farther apart than this could swap their order and both be right.
const least_true_gap = 20.0

// A reversal that's no greater than this only loses the gap.
const level_tolerance = 5.0

const most_told = 3

// Left to right, and top to bottom.
pub type Direction = across | down

pub type Fate = kept | flipped | flattened

// `first` and `second` are positions of true shapes, and `first` is the one that's to the left or
// above. So `drawn_gap` is negative if she has reversed them.
pub data Relationship {
  direction: Direction,
  first: Int,
  second: Int,
  true_gap: F64,
  drawn_gap: F64,
  fate: Fate,
}

// Where a shape is in one direction, and where she put it.
data Place { truth: F64, drawn: F64 }

pub fn relationships(report: Report) -> List<Relationship> {
  claim every one in result { is_as_defined(report, one) }
  claim every first in 0..report.sections.size {
    every second in 0..report.sections.size {
      every direction: Direction {
        if are_related(report, first, second, direction) {
          any one in result {
            one.first == first and one.second == second and one.direction == direction
          }
        }
      }
    }
  }

  var found = List<Relationship>()
  for first in 0..report.sections.size {
    for second in 0..report.sections.size {
      for direction in Direction.all {
        found.push(relationship(report, first, second, direction) else continue)
      }
    }
  }

  found
}

// The ones that she's told of, in the order that she reads them.
pub fn worst_relationships(report: Report) -> List<Relationship> {
  claim result.size == min(relationships(report).count(found => found.fate != :kept), 3)
  claim every told in result { is_as_defined(report, told) and told.fate != :kept }
  claim every i in 1..result.size { result[i - 1].rank() <= result[i].rank() }

  // None is passed over for a lesser one.
  claim every other in relationships(report) {
    other.fate == :kept
      or (any told in result { identical(told, other) })
      or every told in result { told.rank() <= other.rank() }
  }

  var lost = relationships(report).filter(found => found.fate != :kept)
  lost.sort_by(found => found.rank())
  lost.truncate(most_told)
  lost
}

// The lowest rank is told first. A gap that wasn't kept is always drawn short or reversed, so its
// error is positive, and negating that puts the largest first. It's compared in whole thousandths
// of a millimeter, so that the slicer's rounding breaks no tie.
fn Relationship.rank(self) -> (Int, Int, Int, Int) {
  error = @true_gap - @drawn_gap
  largest_first = (-error * 1000.0).round().to_int_clamped()
  (largest_first, min(@first, @second), max(@first, @second), Int(@direction))
}

fn relationship(report: Report, first: Int, second: Int, direction: Direction) -> Relationship? {
  require 0 <= first < report.sections.size, 0 <= second < report.sections.size

  claim (result is not none) == are_related(report, first, second, direction)
  claim if result is some(found) {
    found.first == first
      and found.second == second
      and found.direction == direction
      and is_as_defined(report, found)
  }

  start = try place_of(report, first, direction)
  end = try place_of(report, second, direction)
  (true_gap, drawn_gap) = (end.truth - start.truth, end.drawn - start.drawn)
  if not (true_gap > least_true_gap) { return none }

  Relationship { direction, first, second, true_gap, drawn_gap, fate: fate_of(start, end) }
}

// It's none unless the true shape has a partner with its label.
fn place_of(report: Report, at: Int, direction: Direction) -> Place? {
  (judged, section) = (try report.shape_for(at), report.sections[at])
  if judged.tissue != section.tissue { return none }

  // A mirrored drawing was put back to be judged, and mirroring it again gives what she drew.
  shape = if report.reorientation is some(way) and not way.is_turn {
    judged.reoriented(way)
  } else {
    judged
  }

  Place { truth: direction.of(section.oval.center), drawn: direction.of(shape.oval.center) }
}

fn fate_of(start: Place, end: Place) -> Fate {
  (true_gap, drawn_gap) = (end.truth - start.truth, end.drawn - start.drawn)
  if start.is_near() and end.is_near() { return :kept }
  if drawn_gap < -level_tolerance { return :flipped }
  if drawn_gap * 3.0 < true_gap * 2.0 { :flattened } else { :kept }
}

fn Place.is_near(self) -> Bool { (@drawn - @truth).abs() <= place_tolerance }

fn Direction.of(self, spot: Spot) -> F64 {
  if self == :across { spot.x } else { spot.y }
}

// The rest is README.md's definition, with its own numbers.

spec fn are_related(report: Report, first: Int, second: Int, direction: Direction) -> Bool {
  is_labeled(report, first)
    and is_labeled(report, second)
    and true_place(report, second, direction) - true_place(report, first, direction) > 20.0
}

spec fn is_as_defined(report: Report, found: Relationship) -> Bool {
  Relationship { direction, first, second, true_gap, drawn_gap, fate } = found
  if not are_related(report, first, second, direction) { return false }

  (true_start, true_end) =
    (true_place(report, first, direction), true_place(report, second, direction))
  (start, end) = (her_place(report, first, direction), her_place(report, second, direction))
  due: Fate = if (start - true_start).abs() <= 10.0 and (end - true_end).abs() <= 10.0 {
    :kept
  } else if end - start < -5.0 {
    :flipped
  } else if (end - start) * 3.0 < (true_end - true_start) * 2.0 {
    :flattened
  } else {
    :kept
  }

  identical(true_gap, true_end - true_start) and identical(drawn_gap, end - start) and fate == due
}

spec fn is_labeled(report: Report, at: Int) -> Bool {
  0 <= at < report.sections.size
    and report.partners[at] is some(drawn)
    and report.shapes[drawn].tissue == report.sections[at].tissue
}

spec fn true_place(report: Report, at: Int, direction: Direction) -> F64 {
  require 0 <= at < report.sections.size

  center = report.sections[at].oval.center
  if direction == :across { center.x } else { center.y }
}

spec fn her_place(report: Report, at: Int, direction: Direction) -> F64 {
  require is_labeled(report, at)

  center = report.shapes[report.partners[at] else 0].oval.center
  match direction {
    :across => if report.reorientation == :sideways { -center.x } else { center.x }
    :down => if report.reorientation == :upside_down { -center.y } else { center.y }
  }
}

// Unless her layout is mirrored, two shapes that are marked right are never said to be flipped or
// flattened.
pub proof fn right_shapes_are_kept(report: Report, found: Relationship) {
  require is_as_defined(report, found)
  require report.reorientation != :sideways and report.reorientation != :upside_down
  require is_well_seen(report, found.first) and is_well_seen(report, found.second)

  claim found.fate == :kept

  right_shape_is_near(report, found.first, found.direction)
  right_shape_is_near(report, found.second, found.direction)
}

// A right shape is always in place too, unless its center isn't a number.
spec fn is_well_seen(report: Report, at: Int) -> Bool {
  is_labeled(report, at)
    and report.is_right(at)
    and report.shape_for(at) is some(shape)
    and is_in_place(shape, report.sections[at])
}

proof fn right_shape_is_near(report: Report, at: Int, direction: Direction) {
  require is_well_seen(report, at)
    and report.reorientation != :sideways
    and report.reorientation != :upside_down

  claim (her_place(report, at, direction) - true_place(report, at, direction)).abs() <= 10.0

  if report.shape_for(at) is some(shape) {
    offset = shape.oval.center - report.sections[at].oval.center
    near_is_near_each_way(offset.x, offset.y)
  }
}

proof fn near_is_near_each_way(x: F64, y: F64) {
  claim if (x * x + y * y).sqrt() <= 10.0 { x.abs() <= 10.0 and y.abs() <= 10.0 }
}
