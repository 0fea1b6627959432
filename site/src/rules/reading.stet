// Tells a layout that's mirrored or turned from one that's merely inexact.
import ./drawing { Reorientation, Shape, moved, put_back, reoriented }
import ./fit { is_only_mislabeled, slide_in }
import ./flaws { distance_from_place, is_in_place, is_right }
import ./matching { match_moved_shapes, match_shapes }
import ./slice { Section }
import ./space { Spot }
import ./tally { count_in_place, count_right, tally_of }

// The mirror or turn that makes sense of a drawing, if it needs one. It does only if two of its
// shapes or more aren't right. Putting it back has to bring two shapes or more, and most of the
// drawing, roughly into place, which has to be more than were in place before. It also has to earn
// more credit, or one that fits by chance would spoil right shapes. A drawing needs none if it has
// slid, or if only its labels are wrong.
pub fn reorientation_in(drawing: [Shape], sections: [Section]) -> Reorientation? {
  claim (result is none) == (every way: Reorientation { not makes_sense(way, drawing, sections) })
  claim if result is some(way) { makes_sense(way, drawing, sections) }

  // A student who has all of her shapes right but one is never told that they're mirrored or
  // turned.
  claim if tally_of(drawing, sections).right >= drawing.size - 1 { result is none }

  // One shape that's out of place never costs a student the others that she had right.
  claim if result is some(way) and tally_of(drawing, sections).in_place >= sections.size - 1 {
    tally_of(put_back(drawing, way), sections).right >= tally_of(drawing, sections).right
  }

  // She's never told of one mirror or turn when another would have given her more credit.
  claim every other: Reorientation {
    if result is some(way) and makes_sense(other, drawing, sections) {
      tally_of(put_back(drawing, way), sections).credit()
        >= tally_of(put_back(drawing, other), sections).credit()
    }
  }

  // Of two that earn the same, she's told of the earlier.
  claim every other: Reorientation {
    if result is some(way) and makes_sense(other, drawing, sections) and Int(other) < Int(way) {
      tally_of(put_back(drawing, way), sections).credit()
        > tally_of(put_back(drawing, other), sections).credit()
    }
  }

  as_drawn = tally_of(drawing, sections)
  if drawing.size - as_drawn.right < 2 { return none }
  if slide_in(drawing, sections) is not none or is_only_mislabeled(drawing, sections) {
    return none
  }

  to_beat = max(as_drawn.in_place, too_few(drawing))
  var best: Reorientation? = none, most = as_drawn.credit()
  for at, way in Reorientation.all {
    invariant most
      == tally_of(if best is some(found) { put_back(drawing, found) } else { drawing }, sections)
        .credit()
    invariant if best is some(found) { Int(found) < at and makes_sense(found, drawing, sections) }
    invariant every other: Reorientation {
      if Int(other) < at and makes_sense(other, drawing, sections) {
        earned = tally_of(put_back(drawing, other), sections).credit()
        best is some(found) and (earned < most or (earned == most and Int(found) <= Int(other)))
      }
    }

    tally = tally_of(put_back(drawing, way), sections)
    if tally.in_place > to_beat and tally.credit() > most {
      best = way
      most = tally.credit()
    }
  }

  best
}

// Whether a drawing that seems to have slid is better read as one stray shape, which mustn't cost
// her the others that are right. The closer reading wins.
pub fn is_one_astray(drawing: [Shape], sections: [Section], move: Spot) -> Bool {
  as_drawn = match_shapes(sections, drawing)
  right = count_right(drawing, sections, as_drawn)
  if right < drawing.size - 1 { return false }

  as_moved = match_moved_shapes(sections, drawing, move)
  count_right(drawing, sections, as_moved) < right
    and farthest(drawing, sections, as_drawn, is_right)
      <= farthest(moved(drawing, move), sections, as_moved, (_, _) => true)
}

// The greatest distance between a shape and its partner, of the pairs that `counts` accepts.
fn farthest(
  drawing: [Shape],
  sections: [Section],
  partners: [Int?],
  counts: fn(Shape, Section) -> Bool,
) -> F64 {
  var most = 0.0
  for at, section in sections {
    shape = drawing[partners[at] else continue]
    if counts(shape, section) { most = max(most, distance_from_place(shape, section)) }
  }

  most
}

pub spec fn makes_sense(way: Reorientation, drawing: [Shape], sections: [Section]) -> Bool {
  in_place = tally_of(put_back(drawing, way), sections).in_place
  gained = in_place - tally_of(drawing, sections).in_place
  spoiled = tally_of(drawing, sections).right - tally_of(put_back(drawing, way), sections).right
  not_right = drawing.size - tally_of(drawing, sections).right
  not_right >= 2
    and gained > 0
    and gained > spoiled
    and in_place >= 2
    and in_place * 2 > drawing.size
    and slide_in(drawing, sections) is none
    and not is_only_mislabeled(drawing, sections)
}

// Whether the drawing is the right way round, and its mirror image would have been caught.
pub fn shows_its_side(drawing: [Shape], sections: [Section], partners: [Int?]) -> Bool {
  require partners.size == sections.size

  spec placed = count_in_place(drawing, sections, partners)
  claim if result { placed >= 2 and placed * 2 > drawing.size }
  claim if result {
    any shape in drawing {
      any section in sections { is_in_place(shape, section) }
    }
  }

  count_in_place(drawing, sections, partners) > too_few(drawing)
    and reorientation_in(reoriented(drawing, :sideways), sections) == :sideways
}

// A layout can't be recognized from this many shapes in place.
fn too_few(drawing: [Shape]) -> Int { max(drawing.size / 2, 1) }
