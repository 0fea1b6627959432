// Finds the next slice of a specimen that has just been cut.
import ./plane { Plane }
import ./question { Question }
import ./setter { is_in_sight }

// How far the glass moves from one slice to the next.
pub type Distance = Int where 5 <= it <= 25

pub data NextSlice { distance: Distance, question: Question }

// The nearest to 10 comes first, and the smaller of two as near.
const distances: List<Distance> = [
  10, 9, 11, 8, 12, 7, 13, 6, 14, 5, 15, 16, 17, 18, 19, 20, 21, 22, 23, 24, 25,
]

// It's none if there's no fair slice left to set.
pub fn find_next_slice(last: Question) -> NextSlice? {
  claim (result is none) == (every distance: Distance { slice_at(last, distance) is none })
  claim if result is some(next) {
    identical(slice_at(last, next.distance), some(next.question))
      and follows(next.question, last, next.distance)
  }

  // No fair slice is nearer to 10 mm, or as near and smaller.
  claim every other: Distance {
    if result is some(next) and slice_at(last, other) is not none {
      (chosen_off, other_off) = ((Int(next.distance) - 10).abs(), (Int(other) - 10).abs())
      chosen_off < other_off or (chosen_off == other_off and next.distance <= other)
    }
  }

  for distance in distances {
    if slice_at(last, distance) is some(question) { return NextSlice { distance, question } }
  }

  none
}

// It's none unless the slice is as fair as a lesson's cut. It needn't test any skill.
pub fn slice_at(last: Question, distance: Distance) -> Question? {
  claim if result is some(next) {
    follows(next, last, distance) and not next.answer().is_empty() and is_in_sight(next)
  }

  question = try Question.of(last.specimen, last.plane.deeper(F64(distance)))
  if question.answer().is_empty() or not is_in_sight(question) { none } else { question }
}

// Whether a slice is of the same specimen as the last, from the same side, with its glass moved
// just this far away from the eyes, and not turned at all.
pub spec fn follows(next: Question, last: Question, distance: Distance) -> Bool {
  Plane { center, right, top } = last.plane
  identical(next.specimen, last.specimen)
    and next.plane.side() == last.plane.side()
    and identical(next.plane.right, right)
    and identical(next.plane.top, top)
    and identical(next.plane.center, center - right.cross(top) * F64(distance))
}
