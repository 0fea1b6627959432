import ./coach { Progress, Track }
import ./lesson { Step }
import ./marking { Skill, model_drawing }
import ./record { Cut, Record }
import ./remarks { headline }
import ./samples { circle, summary_of, two_tubes }

test "only the first drawing of an attempt is marked" {
  var attempt = Attempt(Lesson { focus: :branches, step: 0 }, 1)
  right = model_drawing(attempt.question)
  first = attempt.hand_in(right[..1])
  second = attempt.hand_in(right)
  expect first?.branches == :slipped and second is none
  expect attempt.report?.right_count() == 1
}

// A student's progress and record, with an attempt on the two tubes for the lesson that's due.
data Student { progress: Progress, record: Record = Record(), attempt: Attempt }

fn student_at(progress: Progress) -> Student {
  Student {
    progress,
    attempt: Attempt { lesson: progress.lesson(), seed: 0, question: two_tubes() },
  }
}

// Returns the headline, and the lesson that's up next.
fn Student.draw(edit self, drawing: [Shape]) -> (Text, Lesson) {
  @progress.apply_verdict(@attempt.lesson, @attempt.hand_in(drawing) else panic("marked already"))
  @record.add(Cut.of(@attempt.question, drawing))
  (headline(@attempt.report else panic("not marked")), @progress.lesson())
}

fn Student.go_deeper(edit self) {
  @attempt = @attempt.at_next_slice() else panic("no more slices")
}

fn Student.exact(self) -> List<Shape> { model_drawing(@attempt.question) }

test "there's no next slice until the cut is marked, and then it's unmarked itself" {
  var student = student_at(Progress())
  for moves in [[10][..], [10, 10][..]] {
    expect student.attempt.at_next_slice() is none
    _ = student.draw(student.exact())
    student.go_deeper()
    expect student.attempt.moves.map(move => Int(move)) == moves and student.attempt.report is none
  }
}

test "next slices are tallied and recorded, earn no step, and can lose one" {
  (third, fourth) = (Lesson { focus: :sides, step: 2 }, Lesson { focus: :sides, step: 3 })
  var progress = Progress()
  progress.track(:sides).step = 2

  var student = student_at(progress)
  expect student.draw(student.exact()) == ("You saw the slice", fourth)
  student.go_deeper()
  expect student.draw(student.exact()) == ("You saw the slice", fourth)
  student.go_deeper()
  expect student.draw([circle(:artery, 20.0, 20.0), circle(:vein, -25.0, 10.0)])
    == ("Mirrored left to right", third)

  expect (student.progress.cuts_perfect, student.progress.cuts_marked) == (2, 3)
  expect student.progress.track(:sides) == Track { step: 2, times_shown: 2, times_slipped: 1 }
  expect student.record.cuts.map(cut => summary_of(cut.sections)[0])
    == ["artery (-20, 20) 11 by 10", "artery (-25, 20) 11 by 10", "artery (-30, 20) 11 by 10"]
}

test "a flawless next slice earns no level, though its specimen's lesson is still due" {
  first_level = Lesson { focus: none, step: 0 }
  var student = student_at(Progress())
  expect student.draw([circle(:artery, -30.0, 20.0), circle(:vein, 25.0, 30.0)])
    == ("1 of 2 right", first_level)
  student.go_deeper()
  expect student.draw(student.exact()) == ("You saw the slice", first_level)
}

test "an attempt that's resumed is the one that was left" (focus: Skill?, step: Step, seed: u32) {
  set_time_limit(120s)
  var attempt = Attempt(Lesson { focus, step }, seed)
  loop {
    expect Attempt.resumed(attempt.lesson, attempt.seed, attempt.moves) == attempt
    _ = attempt.hand_in([])
    attempt = attempt.at_next_slice() else break
  }
}
