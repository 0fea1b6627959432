// One turn of the drill: the question that's on show, and the report on it once there is one.
import ./coach { Verdict }
import ./drawing { Shape }
import ./lesson { Lesson }
import ./marking { Report, mark }
import ./question { Question }
import ./series { Distance, follows, next_slice, slice_at }
import ./setter { set_question }
import ./slice { slice }

// `lesson` and `seed` set the specimen's first cut, and `moves` has how far the glass has gone for
// each slice since. `report` is none until the drawing has been handed in.
pub type Turn {
  pub readonly lesson: Lesson,
  pub readonly seed: Int,
  pub readonly moves: List<Distance> = [],
  pub readonly question: Question,
  pub readonly report: Report? = none,
}
  // A report is never kept beside a specimen that it wasn't cut from.
  claim if @report is some(report) {
    identical(report.sections, slice(@question.specimen, @question.plane))
  }

pub fn Turn.new(lesson: Lesson, seed: Int) -> Turn {
  claim result.moves.is_empty()

  Turn { lesson, seed, question: set_question(lesson, seed) }
}

// Sets a turn again after a reload. It's none if one of the moves doesn't give a fair slice, which
// can happen if another release saved them.
pub fn Turn.resumed(lesson: Lesson, seed: Int, moves: [Distance]) -> Turn? {
  claim if result is some(turn) { turn.moves[..] == moves }

  var question = set_question(lesson, seed)
  for distance in moves { question = try slice_at(question, distance) }
  Turn { lesson, seed, moves, question }
}

// It's none until this cut has been marked, and when there's no slice left to set.
pub fn Turn.next_slice(self) -> Turn? {
  claim (result is none) == (@report is none or next_slice(@question) is none)

  // The last move is the one that she's told of.
  claim if result is some(turn) {
    turn.report is none
      and turn.moves.last() is some(distance)
      and turn.moves == @moves + [distance]
      and next_slice(@question)?.distance == distance
      and follows(turn.question, @question, distance)
  }

  if @report is none { return none }

  next = try next_slice(@question)
  Turn { lesson: @lesson, seed: @seed, moves: @moves + [next.distance], question: next.question }
}

// It's none if a drawing has been handed in already, since the answer has then been seen.
pub fn Turn.hand_in(edit self, drawing: [Shape]) -> Verdict? {
  claim (result is none) == (old @report is not none)
  claim if result is none { identical(self, old self) }
  claim identical(@question, old @question) and @report is not none
  claim @moves == old @moves
  claim if result is some(verdict) { verdict.has_seen_inside == not @moves.is_empty() }

  if @report is not none { return none }

  report = mark(@question, drawing)
  @report = report
  Verdict { ..Verdict.of(report), has_seen_inside: not @moves.is_empty() }
}
