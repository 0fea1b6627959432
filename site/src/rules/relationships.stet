// Finds which relationships between two shapes a drawing keeps, flips or flattens.
import ./flaws { place_tolerance }
import ./marking { Report }
import ./space { Spot }

// Two shapes that are no farther apart than this could swap their order and both be right.
const least_true_gap = 20.0

// A reversal that's no greater than this only loses the gap.
const level_tolerance = 5.0

const most_told = 3

// Left to right, and top to bottom.
pub type Direction = across | down

pub type Fate = kept | flipped | flattened

// `first` and `second` are positions of true shapes, and `first` is the one that's to the left or
// above. So `drawn_gap` is negative if she has reversed them.
pub data Relationship {
  direction: Direction,
  first: Int,
  second: Int,
  true_gap: F64,
  drawn_gap: F64,
  fate: Fate,
}

// Where a shape is in one direction, and where she put it.
data Place { truth: F64, drawn: F64 }

pub fn relationships(report: Report) -> List<Relationship> {
  var found = List<Relationship>()
  for first in 0..report.sections.size {
    for second in 0..report.sections.size {
      for direction in Direction.all {
        found.push(relationship(report, first, second, direction) else continue)
      }
    }
  }

  found
}

// The ones that she's told of, in the order that she reads them.
pub fn worst_relationships(report: Report) -> List<Relationship> {
  var lost = relationships(report).filter(found => found.fate != :kept)
  lost.sort_by(found => found.rank())
  lost.truncate(most_told)
  lost
}

// An error is in whole thousandths of a millimeter, so that the slicer's rounding breaks no tie.
fn Relationship.rank(self) -> (Int, Int, Int, Int) {
  surplus = ((@drawn_gap - @true_gap) * 1000.0).round().to_int_clamped()
  (surplus, min(@first, @second), max(@first, @second), Int(@direction))
}

fn relationship(report: Report, first: Int, second: Int, direction: Direction) -> Relationship? {
  start = try place_of(report, first, direction)
  end = try place_of(report, second, direction)
  (true_gap, drawn_gap) = (end.truth - start.truth, end.drawn - start.drawn)
  if not (true_gap > least_true_gap) { return none }

  Relationship { direction, first, second, true_gap, drawn_gap, fate: fate_of(start, end) }
}

// It's none unless the true shape has a partner with its label.
fn place_of(report: Report, at: Int, direction: Direction) -> Place? {
  (judged, section) = (try report.shape_for(at), report.sections[at])
  if judged.tissue != section.tissue { return none }

  // A mirrored drawing was flipped to be judged, and a second flip gives it back as she drew it.
  shape = if report.flip is some(flip) and not flip.is_turn { judged.flipped(flip) } else { judged }
  Place { truth: direction.of(section.oval.center), drawn: direction.of(shape.oval.center) }
}

fn fate_of(start: Place, end: Place) -> Fate {
  (true_gap, drawn_gap) = (end.truth - start.truth, end.drawn - start.drawn)
  if start.is_near() and end.is_near() { return :kept }
  if drawn_gap < -level_tolerance { return :flipped }
  if drawn_gap * 3.0 < true_gap * 2.0 { :flattened } else { :kept }
}

fn Place.is_near(self) -> Bool { (@drawn - @truth).abs() <= place_tolerance }

fn Direction.of(self, spot: Spot) -> F64 {
  if self == :across { spot.x } else { spot.y }
}
