// Finds the next slice of a specimen that has just been cut.
import ./question { Question }
import ./setter { is_in_sight }

// How far the glass moves from one slice to the next.
pub type Distance = Int where 5 <= it <= 25

pub data NextSlice { distance: Distance, question: Question }

// The nearest to 10 comes first, and the smaller of two as near.
const distances: List<Distance> = [
  10, 9, 11, 8, 12, 7, 13, 6, 14, 5, 15, 16, 17, 18, 19, 20, 21, 22, 23, 24, 25,
]

// It's none if there's no fair slice left to set.
pub fn next_slice(last: Question) -> NextSlice? {
  for distance in distances {
    if slice_at(last, distance) is some(question) { return NextSlice { distance, question } }
  }

  none
}

// It's none unless the slice is as fair as a lesson's cut. It needn't test any skill.
pub fn slice_at(last: Question, distance: Distance) -> Question? {
  question = try Question.of(last.specimen, last.plane.deeper(F64(distance)))
  if question.answer().is_empty() or not is_in_sight(question) { none } else { question }
}
