// Decides how a drawing is read as a whole, before its shapes are marked one by one.
import ./drawing { Reorientation, Shape, moved, put_back, reoriented }
import ./fit { is_only_mislabeled, slide_in }
import ./flaws { distance_from_place, is_in_place, is_right }
import ./matching { match_moved_shapes, match_shapes }
import ./slice { Section }
import ./space { Spot }
import ./tally { Tally, count_in_place, count_right, tally_of }

// `move` brings a drawing that has slid back to the true layout.
pub type Reading = as_drawn | slid(move: Spot) | reoriented(way: Reorientation)

pub fn Reading.reorientation(self) -> Reorientation? {
  if self is :reoriented(way) { way } else { none }
}

pub fn reading_of(drawing: [Shape], sections: [Section]) -> Reading {
  claim (result is :slid(_))
    == (slide_in(drawing, sections) is some(move) and not is_one_astray(drawing, sections, move))
  claim if result is :slid(move) { identical(slide_in(drawing, sections), some(move)) }

  claim (result is not :reoriented(_))
    == (every way: Reorientation { not makes_sense(way, drawing, sections) })
  claim if result is :reoriented(way) { makes_sense(way, drawing, sections) }

  // A student who has all of her shapes right but one is never told that they're mirrored or
  // turned.
  spec before = tally_of(drawing, sections)
  claim if before.right >= drawing.size - 1 { result is not :reoriented(_) }

  // One shape that's out of place never costs a student the others that she had right.
  claim if result is :reoriented(way) and before.in_place >= sections.size - 1 {
    tally_of(put_back(drawing, way), sections).right >= before.right
  }

  // She's never told of one mirror or turn when another would have given her more credit. Of two
  // that earn the same, she's told of the earlier.
  claim every other: Reorientation {
    if result is :reoriented(way) and makes_sense(other, drawing, sections) {
      told = tally_of(put_back(drawing, way), sections).credit()
      passed_over = tally_of(put_back(drawing, other), sections).credit()
      if Int(other) < Int(way) { told > passed_over } else { told >= passed_over }
    }
  }

  // 1. It may have slid as a whole, unless one stray shape is the closer reading.
  if slide_in(drawing, sections) is some(move) {
    return if is_one_astray(drawing, sections, move) { :as_drawn } else { :slid(move) }
  }

  // 2. One wrong shape isn't a wrong layout, and nor are wrong labels.
  as_drawn = tally_of(drawing, sections)
  if as_drawn.right >= drawing.size - 1 { return :as_drawn }
  if is_only_mislabeled(drawing, sections) { return :as_drawn }

  // 3. It may be mirrored or turned, and otherwise it's merely inexact.
  if best_reorientation(drawing, sections, as_drawn) is some(way) { return :reoriented(way) }
  :as_drawn
}

// Whether a drawing that seems to have slid is better read as one stray shape, which mustn't cost
// her the others that are right. The closer reading wins.
fn is_one_astray(drawing: [Shape], sections: [Section], move: Spot) -> Bool {
  as_drawn = match_shapes(sections, drawing)
  right = count_right(drawing, sections, as_drawn)
  if right < drawing.size - 1 { return false }

  as_moved = match_moved_shapes(sections, drawing, move)
  count_right(drawing, sections, as_moved) < right
    and farthest(drawing, sections, as_drawn, is_right)
      <= farthest(moved(drawing, move), sections, as_moved, (_, _) => true)
}

// The greatest distance between a shape and its partner, of the pairs that `counts` accepts.
fn farthest(
  drawing: [Shape],
  sections: [Section],
  partners: [Int?],
  counts: fn(Shape, Section) -> Bool,
) -> F64 {
  var most = 0.0
  for at, section in sections {
    shape = drawing[partners[at] else continue]
    if counts(shape, section) { most = max(most, distance_from_place(shape, section)) }
  }

  most
}

// Putting a drawing back has to bring two shapes or more, and most of the drawing, into place, and
// more than were in place as drawn. It also has to earn more credit, or a mirror or a turn that
// fits by chance would spoil right shapes. Of the ways that do, this is the first that earns most.
fn best_reorientation(drawing: [Shape], sections: [Section], as_drawn: Tally) -> Reorientation? {
  proved require as_drawn == tally_of(drawing, sections)

  to_beat = max(as_drawn.in_place, too_few(drawing))
  var best: Reorientation? = none, most = as_drawn.credit()
  for at, way in Reorientation.all {
    invariant most == match best {
      some(found) => tally_of(put_back(drawing, found), sections).credit()
      none => as_drawn.credit()
    }

    invariant if best is some(found) { Int(found) < at and helps(found, drawing, sections) }
    invariant every other: Reorientation {
      if Int(other) < at and helps(other, drawing, sections) {
        earned = tally_of(put_back(drawing, other), sections).credit()
        best is some(found) and (earned < most or (earned == most and Int(found) <= Int(other)))
      }
    }

    tally = tally_of(put_back(drawing, way), sections)
    if tally.in_place > to_beat and tally.credit() > most {
      best = way
      most = tally.credit()
    }
  }

  best
}

// A layout can't be recognized from this many shapes in place.
fn too_few(drawing: [Shape]) -> Int { max(drawing.size / 2, 1) }

// Whether the drawing is the right way round, and its mirror image would have been caught.
pub fn shows_its_side(drawing: [Shape], sections: [Section], partners: [Int?]) -> Bool {
  require partners.size == sections.size

  spec placed = count_in_place(drawing, sections, partners)
  claim if result { placed >= 2 and placed * 2 > drawing.size }
  claim if result {
    any shape in drawing {
      any section in sections { is_in_place(shape, section) }
    }
  }

  count_in_place(drawing, sections, partners) > too_few(drawing)
    and reading_of(reoriented(drawing, :sideways), sections).reorientation() == :sideways
}

// The rest says when README.md calls a layout mirrored or turned.

spec fn makes_sense(way: Reorientation, drawing: [Shape], sections: [Section]) -> Bool {
  not_right = drawing.size - tally_of(drawing, sections).right
  not_right >= 2
    and helps(way, drawing, sections)
    and slide_in(drawing, sections) is none
    and not is_only_mislabeled(drawing, sections)
}

spec fn helps(way: Reorientation, drawing: [Shape], sections: [Section]) -> Bool {
  (before, after) = (tally_of(drawing, sections), tally_of(put_back(drawing, way), sections))
  gained = after.in_place - before.in_place
  spoiled = before.right - after.right
  gained > 0 and gained > spoiled and after.in_place >= 2 and after.in_place * 2 > drawing.size
}
