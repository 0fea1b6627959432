// Decides which drawn shape was meant for each true one.
import graph
import ./drawing { Shape, moved }
import ./flaws { distance_from_place, is_in_place, is_right }
import ./slice { Section }
import ./space { Spot }

// A shape with another label has to be this near to count as a try at a true one.
const mislabeled_reach = 12.0

// With the same label it counts from anywhere, except for a limb of a forked vessel. Otherwise a
// stray shape would hide a missed branch.
const limb_reach = 30.0

const wrong_label_cost = 250.0
const unmatched_cost: u32 = 1000

// A pair that's this far apart costs half as much as leaving its true shape unmatched.
const half_cost_distance = 20.0

// Each of these outweighs all the lesser costs of 50 pairs. So the cheapest pairing has the most
// shapes that are right, then the most in place, and only then the least distance.
const flaw_penalty: u32 = 10_000_000
const stray_penalty: u32 = 100_000

// For each true shape, the position in the drawing of the shape that's matched to it.
pub fn match_shapes(sections: [Section], drawing: [Shape]) -> List<Int?> {
  claim result.size == sections.size
  claim is_one_to_one(result, drawing.size)
  claim keeps_limbs_in_reach(result, sections, drawing)

  costs = sections.flat_map(
    section => drawing.map(shape => penalty(section, shape) + cost(section, shape, sections))
  )
  proposals = graph.min_cost_assignment(sections.size, drawing.size, costs)

  // The solver only proposes. A pair is kept here if it's plausible, and its drawn shape is free.
  var partners = List<Int?>()
  for i, section in sections {
    if proposals[i] is some(drawn)
        and drawn < drawing.size
        and cost(section, drawing[drawn], sections) < unmatched_cost
        and not partners.has(Int(drawn)) {
      partners.push(Int(drawn))
    } else {
      partners.push(none)
    }
  }

  partners
}

// Pairs the shapes as they would be after `move`. A limb still has to be in reach from where she
// drew its shape.
pub fn match_moved_shapes(sections: [Section], drawing: [Shape], move: Spot) -> List<Int?> {
  claim result.size == sections.size
  claim is_one_to_one(result, drawing.size)
  claim keeps_limbs_in_reach(result, sections, drawing)

  partners = match_shapes(sections, moved(drawing, move))
  List.filled_by(sections.size, at => {
    drawn = try partners[at]
    if is_beyond_limb(sections[at], drawing[drawn], sections) { none } else { drawn }
  })
}

// Each partner is a shape of the drawing, and none of those serves two true shapes.
pub spec fn is_one_to_one(partners: [Int?], drawn_count: Int) -> Bool {
  every i in 0..partners.size {
    if partners[i] is some(drawn) {
      0 <= drawn < drawn_count and every earlier in 0..i { partners[earlier] != partners[i] }
    }
  }
}

// Where a side branch is cut, a shape that's over 30 mm from a limb never stands for it.
pub spec fn keeps_limbs_in_reach(partners: [Int?], sections: [Section], drawing: [Shape]) -> Bool {
  require partners.size == sections.size and is_one_to_one(partners, drawing.size)

  every at, section in sections {
    if partners[at] is some(drawn)
        and sections.any(
          other => other.tissue == section.tissue and other.source is :tube(_, true)
        ) {
      not ((drawing[drawn].oval.center - section.oval.center).length() > 30.0)
    }
  }
}

fn penalty(section: Section, shape: Shape) -> u32 {
  if not is_in_place(shape, section) { return flaw_penalty + stray_penalty }
  if is_right(shape, section) { 0 } else { flaw_penalty }
}

// The cost levels off with distance, so a stray shape can't pull a good pair apart.
fn cost(section: Section, shape: Shape, sections: [Section]) -> u32 {
  distance = distance_from_place(shape, section)
  is_mislabeled = shape.tissue != section.tissue
  if is_mislabeled and distance > mislabeled_reach { return unmatched_cost }
  if is_beyond_limb(section, shape, sections) { return unmatched_cost }

  for_distance = F64(unmatched_cost) * distance / (distance + half_cost_distance)
  for_label = if is_mislabeled { wrong_label_cost } else { 0.0 }
  u32((for_distance + for_label).to_int_clamped(0, unmatched_cost))
}

fn is_beyond_limb(section: Section, shape: Shape, sections: [Section]) -> Bool {
  distance_from_place(shape, section) > limb_reach and section.is_limb_among(sections)
}
