// A question is a specimen and a plane that are fair to set together. It holds no answer of its
// own: that is always cut afresh from the specimen that the page displays.
import ./graze { is_clean_cut }
import ./plane { Plane, half_face }
import ./slice { Section, slice }
import ./specimen { Specimen }

// Shapes keep this far from each other and from the edge of the face, so that it's plain how many
// there are. That rules out a cut through the crotch of a fork.
const least_gap = 3.0

pub type Question { pub readonly specimen: Specimen, pub readonly plane: Plane }
  claim is_clean_cut(@specimen, @plane)
  claim not is_crowded(slice(@specimen, @plane))

// It's none if the cut grazes something, or its shapes are crowded.
pub fn Question.of(specimen: Specimen, plane: Plane) -> Question? {
  claim if result is some(question) {
    identical(question.specimen, specimen) and identical(question.plane, plane)
  }

  if not is_clean_cut(specimen, plane) or is_crowded(slice(specimen, plane)) { return none }
  Question { specimen: copy specimen, plane }
}

pub fn Question.answer(self) -> List<Section> { slice(@specimen, @plane) }

fn is_crowded(sections: [Section]) -> Bool {
  // In a slice that isn't crowded, no point of an outline is within 3 mm of the edge of the face,
  // or of a point of another outline.
  claim result or every i in 0..sections.size {
    every spot in sections[i].outline {
      not (spot.max_abs_component() > 47.0) and every earlier in 0..i {
        every other in sections[earlier].outline { not ((spot - other).length() < 3.0) }
      }
    }
  }

  for i, section in sections {
    if section.outline.any(spot => spot.max_abs_component() > half_face - least_gap) { return true }
    if sections[..i].any(other => are_close(section, other)) { return true }
  }

  false
}

fn are_close(a: Section, b: Section) -> Bool {
  if a.oval.contains(b.oval.center) or b.oval.contains(a.oval.center) { return true }
  a.outline.any(spot => b.outline.any(other => (spot - other).length() < least_gap))
}
