const unclear = Verdict { sides: :unclear, slant: :unclear, branches: :unclear }
const perfect = Verdict { sides: :shown, slant: :shown, branches: :shown, is_perfect: true }

// The lesson that follows each verdict, with its tilt.
fn lessons_after(verdicts: [Verdict]) -> Text {
  var progress = Progress(), lessons = List<Text>()
  for verdict in verdicts {
    progress.apply_verdict(progress.lesson(), verdict)
    lesson = progress.lesson()
    lessons.push("{lesson.focus?.name else "mixed"} {lesson.tilt()}")
  }

  lessons.join(", ")
}

test "mixed practice tilts further after each perfect cut" {
  expect lessons_after([unclear, perfect, perfect, perfect, perfect])
    == "mixed 20, mixed 32, mixed 42, mixed 50, mixed 50"
}

test "a slip leads to four cuts that tilt further, and then back to mixed practice" {
  mirrored = Verdict { ..unclear, sides: :slipped }
  expect lessons_after([perfect, mirrored, perfect, perfect, perfect, perfect])
    == "mixed 32, sides 0, sides 18, sides 36, sides 50, mixed 32"
}

test "the same slip again goes back a step, and an unclear cut stays put" {
  round = Verdict { ..unclear, slant: :slipped }
  expect lessons_after([round, round, perfect, perfect, unclear, round])
    == "slant 42, slant 42, slant 50, slant 57, slant 57, slant 50"
}

test "a second slip waits for the drill that's under way" {
  missed = Verdict { ..unclear, branches: :slipped }
  mirrored = Verdict { ..unclear, sides: :slipped, branches: :shown }
  expect lessons_after([missed, mirrored, perfect, perfect, perfect])
    == "branches 0, branches 18, branches 36, branches 50, sides 0"
}

test "a cut that's no longer due earns no step" {
  var progress = Progress()
  progress.practice(:slant)
  first = progress.lesson()
  progress.apply_verdict(first, perfect)
  progress.apply_verdict(first, perfect)
  expect progress.track(:slant) == Track { step: 1, times_shown: 2 }

  progress.set_aside(:slant)
  expect progress.lesson() == Lesson { focus: none, step: 0 }
}

fn on_a_slice(verdict: Verdict) -> Verdict { Verdict { ..verdict, has_seen_inside: true } }

test "a flawless next slice neither finishes a drill nor raises the level" {
  mirrored = Verdict { ..unclear, sides: :slipped }
  slice = on_a_slice(perfect)
  expect lessons_after([slice, mirrored, slice, perfect, perfect, perfect, slice])
    == "mixed 20, sides 0, sides 0, sides 18, sides 36, sides 50, sides 50"
}

test "a slip on any cut or slice sends the due drill back one step, and any other to its first" {
  var progress = Progress { slant: Track { step: 3 }, branches: Track { step: 2 } }
  slips = Verdict { sides: :slipped, slant: :slipped, branches: :slipped }

  // The specimen was set for a lesson that's no longer due.
  progress.apply_verdict(Lesson { focus: :branches, step: 2 }, each(slips, on_a_slice(slips)))
  expect Skill.all.map(skill => progress.track(skill).step) == [some(0), some(2), some(0)]
  expect progress.lesson() == Lesson { focus: :slant, step: 2 }
}
