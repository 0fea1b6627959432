// Tells a layout that's mirrored or turned from one that's merely inexact.
import ./drawing { Reorientation, Shape, put_back, reoriented }
import ./fit { is_only_mislabeled, slide_in }
import ./flaws { flaws_of, is_in_place }
import ./matching { match_shapes }
import ./slice { Section }

// The mirror or turn that makes sense of a drawing, if it needs one. It does only if two of its
// shapes or more aren't right. Putting it back has to bring two shapes or more, and most of the
// drawing, roughly into place, which has to be more than were in place before. It also has to earn
// more credit, or one that fits by chance would spoil right shapes. A drawing needs none if it has
// slid, or if only its labels are wrong.
pub fn reorientation_in(drawing: [Shape], sections: [Section]) -> Reorientation? {
  claim (result is none) == (every way: Reorientation { not makes_sense(way, drawing, sections) })
  claim if result is some(way) { makes_sense(way, drawing, sections) }

  // A student who has all of her shapes right but one is never told that they're mirrored or
  // turned.
  claim if count_right(drawing, sections) >= drawing.size - 1 { result is none }

  // One shape that's out of place never costs a student the others that she had right.
  claim if result is some(way) and count_in_place(drawing, sections) >= sections.size - 1 {
    count_right(put_back(drawing, way), sections) >= count_right(drawing, sections)
  }

  // She's never told of one mirror or turn when another would have given her more credit.
  claim every other: Reorientation {
    if result is some(way) and makes_sense(other, drawing, sections) {
      credit(put_back(drawing, way), sections) >= credit(put_back(drawing, other), sections)
    }
  }

  // Of two that earn the same, she's told of the earlier.
  claim every other: Reorientation {
    if result is some(way) and makes_sense(other, drawing, sections) and Int(other) < Int(way) {
      credit(put_back(drawing, way), sections) > credit(put_back(drawing, other), sections)
    }
  }

  if drawing.size - count_right(drawing, sections) < 2 { return none }
  if slide_in(drawing, sections) is not none or is_only_mislabeled(drawing, sections) {
    return none
  }

  to_beat = max(count_in_place(drawing, sections), too_few(drawing))
  var best: Reorientation? = none, most = credit(drawing, sections)
  for at, way in Reorientation.all {
    invariant most
      == credit(if best is some(found) { put_back(drawing, found) } else { drawing }, sections)
    invariant if best is some(found) { Int(found) < at and makes_sense(found, drawing, sections) }
    invariant every other: Reorientation {
      if Int(other) < at and makes_sense(other, drawing, sections) {
        earned = credit(put_back(drawing, other), sections)
        best is some(found) and (earned < most or (earned == most and Int(found) <= Int(other)))
      }
    }

    shapes = put_back(drawing, way)
    if count_in_place(shapes, sections) > to_beat and credit(shapes, sections) > most {
      best = way
      most = credit(shapes, sections)
    }
  }

  best
}

pub spec fn makes_sense(way: Reorientation, drawing: [Shape], sections: [Section]) -> Bool {
  in_place = count_in_place(put_back(drawing, way), sections)
  gained = in_place - count_in_place(drawing, sections)
  spoiled = count_right(drawing, sections) - count_right(put_back(drawing, way), sections)
  not_right = drawing.size - count_right(drawing, sections)
  not_right >= 2
    and gained > 0
    and gained > spoiled
    and in_place >= 2
    and in_place * 2 > drawing.size
    and slide_in(drawing, sections) is none
    and not is_only_mislabeled(drawing, sections)
}

// Whether the drawing is the right way round, and its mirror image would have been caught.
pub fn shows_its_side(drawing: [Shape], sections: [Section], partners: [Int?]) -> Bool {
  require partners.size == sections.size

  spec placed = count_partners_in_place(drawing, sections, partners)
  claim if result { placed >= 2 and placed * 2 > drawing.size }
  claim if result {
    any shape in drawing {
      any section in sections { is_in_place(shape, section) }
    }
  }

  count_partners_in_place(drawing, sections, partners) > too_few(drawing)
    and reorientation_in(reoriented(drawing, :sideways), sections) == :sideways
}

// A layout can't be recognized from this many shapes in place.
fn too_few(drawing: [Shape]) -> Int { max(drawing.size / 2, 1) }

// A shape earns one point for being in place, and another for being right.
fn credit(drawing: [Shape], sections: [Section]) -> Int {
  count_in_place(drawing, sections) + count_right(drawing, sections)
}

fn count_right(drawing: [Shape], sections: [Section]) -> Int {
  spec partners = match_shapes(sections, drawing)
  claim result == range_list(0, sections.size)
    .count(at => partners[at] is some(drawn) and flaws_of(drawing[drawn], sections[at]).is_empty())

  var count = 0
  for i, partner in match_shapes(sections, drawing) {
    if flaws_of(drawing[partner else continue], sections[i]).is_empty() { count += 1 }
  }

  count
}

fn count_in_place(drawing: [Shape], sections: [Section]) -> Int {
  count_partners_in_place(drawing, sections, match_shapes(sections, drawing))
}

fn count_partners_in_place(drawing: [Shape], sections: [Section], partners: [Int?]) -> Int {
  require partners.size == sections.size

  claim result == range_list(0, sections.size)
    .count(at => partners[at] is some(drawn) and is_in_place(drawing[drawn], sections[at]))
  claim if result > 0 {
    any shape in drawing {
      any section in sections { is_in_place(shape, section) }
    }
  }

  var count = 0
  for i, partner in partners {
    if is_in_place(drawing[partner else continue], sections[i]) { count += 1 }
  }

  count
}
