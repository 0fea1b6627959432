import ./marking { model_drawing }

test "only the first drawing of a turn is marked" {
  var turn = Turn(Lesson { focus: :branches, step: 0 }, 1)
  right = model_drawing(turn.question)
  first = turn.hand_in(right[..1])
  second = turn.hand_in(right)
  expect first?.branches == :slipped and second is none
  expect turn.report?.right_count() == 1
}
