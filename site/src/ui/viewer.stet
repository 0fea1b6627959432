// How the specimen is being looked at.
import ../picture/marks { framed }
import ../rules/camera { Camera, Pose, opening_pose }
import ./session

// A blade that's this far from the plane is clear of any specimen. It stays where it was for the
// first cut, however deep the glass goes.
pub live blade_clear = 90.0 + F64(session.moves.sum(move => Int(move)))

pub var pose = fitted(opening_pose)
pub var blade_height = @blade_clear

pub live camera = Camera(@pose)

pub fn rotate(yaw: F64, pitch: F64) {
  swing_to.stop()
  @pose = if session.report is none {
    fitted(@pose.rocked(yaw, pitch, session.question.plane))
  } else {
    @pose.rotated(yaw, pitch)
  }
}

pub fn move_blade(height: F64) {
  shave_to.stop()
  @blade_height = height
}

// Shaves the viewing side away, and then goes round to look at the face that's left.
pub fn face_the_cut() {
  swing_to(Pose.facing(session.question.plane), if @blade_height > 0.0 { 1100ms } else { 0s })
  shave_to(0.0)
}

pub fn show_whole() {
  swing_to(fitted(opening_pose), 0s)
  shave_to(@blade_clear)
}

pub fn start_afresh() {
  swing_to.stop()
  @pose = fitted(opening_pose)
  move_blade(@blade_clear)
}

// A lesson's cut is always shown at the same scale.
fn fitted(view_from: Pose) -> Pose {
  if session.moves.is_empty() { view_from } else { framed(view_from, session.question.plane) }
}

action swing_to(goal: Pose, delay: Duration) {
  restart if running

  await sleep(delay)
  (start, began) = (@pose, await Window.next_frame())
  while @pose != goal {
    share = eased((await Window.next_frame()) - began)
    @pose = start * (1.0 - share) + goal * share
  }
}

action shave_to(goal: F64) {
  restart if running

  (start, began) = (@blade_height, await Window.next_frame())
  while @blade_height != goal {
    share = eased((await Window.next_frame()) - began)
    @blade_height = start * (1.0 - share) + goal * share
  }
}

// How much of a movement is done after this long. It ends at exactly 1.
fn eased(milliseconds: F64) -> F64 {
  if Window.matches_media("(prefers-reduced-motion: reduce)") { return 1.0 }

  time = min(milliseconds / 1200.0, 1.0)
  time * time * (3.0 - 2.0 * time)
}
