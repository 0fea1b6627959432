// The moves that take the whole page from one stage of the drill to the next.
import ../rules/marking { Skill }
import ./session
import ./sketch
import ./viewer

pub live can_cut = session.report is none and not sketch.drawing.is_empty()

pub fn make_the_cut() {
  if not @can_cut { return }

  sketch.let_go()
  session.hand_in(sketch.drawing)
  viewer.face_the_cut()
}

pub fn next_cut() {
  session.set_next_cut()
  sketch.start_afresh()
  viewer.start_afresh()
  Window.focus("briefing")
}

pub fn practice(skill: Skill) {
  session.practice(skill)
  next_cut()
}

pub fn set_aside(skill: Skill) {
  session.set_aside(skill)
  next_cut()
}

pub fn start_over() {
  session.forget()
  next_cut()
}
