import ./drawing { reoriented }
import ./lesson { Lesson, Step }
import ./marking { Skill, mark, model_drawing }
import ./samples { three_circles, three_tubes }
import ./setter { set_question }

test "the record has the last 30 cuts, newest first" {
  var record = Record()
  for x in 1..=32 {
    record.add(Cut.of(three_tubes(), three_circles((x, 0), (0, 0), (0, 0))))
  }

  expect record.cuts.map(cut => cut.drawing[0].oval.center.x)
    == List.filled_by(30, i => F64(32 - i))
}

test "a cut that's saved and read back is marked as it was" (focus: Skill?, step: Step, seed: u32) {
  set_time_limit(120s)
  question = set_question(Lesson { focus, step }, seed)
  drawing = reoriented(model_drawing(question), :quarter_counterclockwise)
  cut = json.decode<Cut>(json.encode(Cut.of(question, drawing)))
  expect cut.side == question.plane.side() and cut.drawing == drawing
  expect cut.report() == mark(question, drawing)
}
