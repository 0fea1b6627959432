// How a drawn shape differs from the true one that it's matched to.
import ./drawing { Shape }
import ./oval { Oval }
import ./slice { Section }

pub type Flaw = wrong_label | misplaced | too_round | too_long | wrong_way | too_small | too_large

// The tolerances are what a careful eye can manage without a ruler.
pub const place_tolerance = 10.0
const size_tolerance = 1.5
const stretch_tolerance = 1.5
pub const turn_tolerance = 30.0

// A true shape that's at least this elongated is plainly not a circle.
const plainly_oval = 1.3

// A drawing of such a shape has to show this share of its stretch.
const least_stretch_shown = 0.4

pub fn is_plainly_oval(oval: Oval) -> Bool { oval.elongation() >= plainly_oval }

// A shape can be recognized when it's a little too far out to be marked right.
pub const roughly_placed = 15.0

pub fn distance_from_place(shape: Shape, section: Section) -> F64 {
  (shape.oval.center - section.oval.center).length()
}

pub fn is_in_place(shape: Shape, section: Section) -> Bool {
  spec distance = (shape.oval.center - section.oval.center).length()
  claim result == (shape.tissue == section.tissue and distance <= 15.0)

  shape.tissue == section.tissue and distance_from_place(shape, section) <= roughly_placed
}

pub fn is_right(shape: Shape, section: Section) -> Bool { flaws_of(shape, section).is_empty() }

pub fn flaws_of(shape: Shape, section: Section) -> List<Flaw> {
  claim every flaw: Flaw { result.has(flaw) == deserves(flaw, shape, section) }

  (drawn, truth) = (shape.oval, section.oval)
  var flaws = List<Flaw>()
  if shape.tissue != section.tissue { flaws.push(:wrong_label) }
  if distance_from_place(shape, section) > place_tolerance { flaws.push(:misplaced) }
  if outline_flaw(drawn, truth) is some(flaw) { flaws.push(flaw) }
  if drawn.size() * size_tolerance < truth.size() { flaws.push(:too_small) }
  if drawn.size() > truth.size() * size_tolerance { flaws.push(:too_large) }
  flaws
}

fn outline_flaw(drawn: Oval, truth: Oval) -> Flaw? {
  if drawn.elongation() > truth.elongation() * stretch_tolerance { return :too_long }
  if not is_plainly_oval(truth) { return none }

  if drawn.elongation() - 1.0 < (truth.elongation() - 1.0) * least_stretch_shown {
    return :too_round
  }

  if drawn.turn_from(truth) > turn_tolerance { :wrong_way } else { none }
}

// README.md's tolerances, with their own numbers.
pub spec fn deserves(flaw: Flaw, shape: Shape, section: Section) -> Bool {
  (drawn, truth) = (shape.oval, section.oval)
  is_too_long = drawn.elongation() > truth.elongation() * 1.5
  needs_stretch = truth.elongation() >= 1.3 and not is_too_long
  lacks_stretch = drawn.elongation() - 1.0 < (truth.elongation() - 1.0) * 0.4
  match flaw {
    :wrong_label => shape.tissue != section.tissue
    :misplaced => (drawn.center - truth.center).length() > 10.0
    :too_round => needs_stretch and lacks_stretch
    :too_long => is_too_long
    :wrong_way => needs_stretch and not lacks_stretch and drawn.turn_from(truth) > 30.0
    :too_small => drawn.size() * 1.5 < truth.size()
    :too_large => drawn.size() > truth.size() * 1.5
  }
}
