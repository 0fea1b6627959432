// The moves that take the whole page from one stage of the drill to the next.
import widgets/dialog
import ../rules/marking { Skill }
import ./session
import ./sketch
import ./viewer

pub live can_cut = session.report is none and not sketch.drawing.is_empty()

pub fn make_the_cut() {
  if not @can_cut { return }

  sketch.let_go()
  session.hand_in(sketch.drawing)
  viewer.face_the_cut()
}

pub fn move_on() {
  if await may_clear_sheet() { next_cut() }
}

pub fn go_to_next_slice() {
  if not session.has_next_slice { return }

  session.set_next_slice()
  start_afresh()
}

pub fn practice(skill: Skill) {
  if not await may_clear_sheet() { return }

  session.practice(skill)
  next_cut()
}

pub fn set_aside(skill: Skill) {
  if not await may_clear_sheet() { return }

  session.set_aside(skill)
  next_cut()
}

// The help has asked about this already.
pub fn start_over() {
  session.forget()
  next_cut()
}

// Undo can't bring a drawing back once its specimen has gone.
fn may_clear_sheet() -> Bool {
  not @can_cut
    or await dialog.confirm(
      "Leave this cut?",
      detail: "Your drawing hasn’t been marked, and will be thrown away.",
      accept: "Leave it",
      decline: "Keep drawing",
      is_destructive: true,
    )
}

fn next_cut() {
  session.set_next_cut()
  start_afresh()
}

fn start_afresh() {
  sketch.start_afresh()
  viewer.start_afresh()
  Window.focus("briefing")
}
