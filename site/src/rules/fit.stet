// Recognizes a drawing that has the true layout, though its shapes aren't right as they stand.
import graph
import vectors { vec2 }
import ./drawing { Reorientation, Shape, moved, put_back }
import ./flaws { distance_from_place, place_tolerance }
import ./slice { Section }
import ./space { Spot }

const longest_slide = 20.0

// Taking averages mustn't round a slide that's just at that limit to one that's over it.
const rounding = 1e-9

// If the drawing has slid as a whole, this is the move that brings it back.
pub fn slide_in(drawing: [Shape], sections: [Section]) -> Spot? {
  move = (try average(sections.map(section => section.oval.center)))
    - (try average(drawing.map(shape => shape.oval.center)))
  has_slid = move.length() <= longest_slide + rounding
    and fits(moved(drawing, move), sections)
    and not fits_some_way(drawing, sections)
  if has_slid { move } else { none }
}

// Whether it fits as drawn once its labels are ignored, and in no way with them.
pub fn is_only_mislabeled(drawing: [Shape], sections: [Section]) -> Bool {
  can_pair_off(drawing, sections, is_near) and not fits_some_way(drawing, sections)
}

// Whether it fits as drawn, mirrored or turned.
fn fits_some_way(drawing: [Shape], sections: [Section]) -> Bool {
  fits(drawing, sections) or Reorientation.all.any(way => fits(put_back(drawing, way), sections))
}

fn fits(drawing: [Shape], sections: [Section]) -> Bool {
  can_pair_off(
    drawing,
    sections,
    (shape, section) => shape.tissue == section.tissue and is_near(shape, section),
  )
}

// Whether each true shape can have a drawn one of its own that suits it, with none left over.
// match_shapes can't say, since it may give up such a pairing for a better outline.
fn can_pair_off(drawing: [Shape], sections: [Section], suits: fn(Shape, Section) -> Bool) -> Bool {
  if drawing.size != sections.size { return false }

  costs = sections.flat_map(
    section => drawing.map(shape => u32(if suits(shape, section) { 0 } else { 1 }))
  )
  for at, partner in graph.min_cost_assignment(sections.size, drawing.size, costs) {
    if not (partner is some(drawn) and suits(drawing[drawn], sections[at])) { return false }
  }

  true
}

fn is_near(shape: Shape, section: Section) -> Bool {
  distance_from_place(shape, section) <= place_tolerance
}

fn average(spots: [Spot]) -> Spot? {
  if spots.is_empty() { return none }

  var sum = vec2(0.0, 0.0)
  for spot in spots { sum += spot }
  sum / F64(spots.size)
}
