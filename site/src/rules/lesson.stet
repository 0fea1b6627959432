// What a cut is meant to teach, and how hard it is.
import ./marking { Skill }

pub const last_step = 3
pub type Step = Int where 0 <= it <= last_step

// A lesson with no focus is mixed practice, which looks for slips of every kind.
pub data Lesson { focus: Skill?, step: Step }

// How far the plane is tilted, in degrees. A drill on slant can't start level, since its first cut
// already has to be plainly oval.
pub fn Lesson.tilt(self) -> Int {
  tilts = match @focus {
    some(:sides) | some(:branches) => [0, 18, 36, 50]
    some(:slant) => [42, 50, 57, 63]
    none => [20, 32, 42, 50]
  }

  tilts[@step]
}

pub proof fn later_steps_tilt_further(focus: Skill?, step: Step, later: Step) {
  claim if step < later {
    Lesson { focus, step }.tilt() < Lesson { focus, step: later }.tilt()
  }
}
