// One turn of the drill: the question that's on show, and the report on it once there is one.
import ./coach { Verdict }
import ./drawing { Shape }
import ./lesson { Lesson }
import ./marking { Report, mark }
import ./question { Question }
import ./setter { set_question }
import ./slice { slice }

// `report` is none until the drawing has been handed in.
pub type Turn {
  pub readonly lesson: Lesson,
  pub readonly seed: Int,
  pub readonly question: Question,
  pub readonly report: Report? = none,
}
  // A report is never kept beside a specimen that it wasn't cut from.
  claim if @report is some(report) {
    identical(report.sections, slice(@question.specimen, @question.plane))
  }

pub fn Turn.new(lesson: Lesson, seed: Int) -> Turn {
  Turn { lesson, seed, question: set_question(lesson, seed) }
}

// It's none if a drawing has been handed in already, since the answer has then been seen.
pub fn Turn.hand_in(edit self, drawing: [Shape]) -> Verdict? {
  claim (result is none) == (old @report is not none)
  claim if result is none { identical(self, old self) }
  claim identical(@question, old @question) and @report is not none

  if @report is not none { return none }

  report = mark(@question, drawing)
  @report = report
  Verdict.of(report)
}
