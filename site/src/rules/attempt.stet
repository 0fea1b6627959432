// One go at one cut: the question that's on show, and the report on it once there is one.
import ./coach { Verdict }
import ./drawing { Shape }
import ./lesson { Lesson }
import ./marking { Report, mark }
import ./question { Question }
import ./series { Distance, find_next_slice, follows, slice_at }
import ./setter { set_question }
import ./slice { slice }

// `lesson` and `seed` set the specimen's first cut, and `moves` has how far the glass has gone for
// each slice since. `report` is none until the drawing has been handed in.
pub type Attempt {
  pub readonly lesson: Lesson,
  pub readonly seed: Int,
  pub readonly moves: List<Distance> = [],
  pub readonly question: Question,
  pub readonly report: Report? = none,
}
  // A report is never kept beside a specimen that it wasn't cut from.
  claim if @report is some(report) {
    identical(report.sections, slice(@question.specimen, @question.plane))
  }

pub fn Attempt.new(lesson: Lesson, seed: Int) -> Attempt {
  claim result.moves.is_empty()

  Attempt { lesson, seed, question: set_question(lesson, seed) }
}

// Sets an attempt again after a reload. It's none if one of the moves doesn't give a fair slice,
// which can happen if another release saved them.
pub fn Attempt.resumed(lesson: Lesson, seed: Int, moves: [Distance]) -> Attempt? {
  claim if result is some(attempt) { attempt.moves[..] == moves }

  var question = set_question(lesson, seed)
  for distance in moves { question = try slice_at(question, distance) }
  Attempt { lesson, seed, moves, question }
}

// It's none until this cut has been marked, and when there's no slice left to set.
pub fn Attempt.at_next_slice(self) -> Attempt? {
  claim (result is none) == (@report is none or find_next_slice(@question) is none)

  // The last move is the one that she's told of.
  claim if result is some(attempt) {
    attempt.report is none
      and attempt.moves.last() is some(distance)
      and attempt.moves == @moves + [distance]
      and find_next_slice(@question)?.distance == distance
      and follows(attempt.question, @question, distance)
  }

  if @report is none { return none }

  next = try find_next_slice(@question)
  Attempt { lesson: @lesson, seed: @seed, moves: @moves + [next.distance], question: next.question }
}

// It's none if a drawing has been handed in already, since the answer has then been seen.
pub fn Attempt.hand_in(edit self, drawing: [Shape]) -> Verdict? {
  claim (result is none) == (old @report is not none)
  claim if result is none { identical(self, old self) }
  claim identical(@question, old @question) and @report is not none
  claim @moves == old @moves
  claim if result is some(verdict) { verdict.has_seen_inside == not @moves.is_empty() }

  if @report is not none { return none }

  report = mark(@question, drawing)
  @report = report
  Verdict { ..Verdict.of(report), has_seen_inside: not @moves.is_empty() }
}
