// What a cut is meant to teach, and how hard it is.
import json { Json }
import ./marking { Skill }

pub const last_step = 3
pub type Step = Int where 0 <= it <= last_step

// A lesson with no focus is mixed practice, which looks for slips of every kind.
pub data Lesson { focus: Skill?, step: Step }
pub Lesson is Json

// How far the plane is tilted, in degrees. A drill on slant can't start level, since its first cut
// already has to be plainly oval.
pub fn Lesson.tilt(self) -> Int {
  tilts = match @focus {
    some(:sides) | some(:branches) => [0, 18, 36, 50]
    some(:slant) => [42, 50, 57, 63]
    none => [20, 32, 42, 50]
  }

  tilts[@step]
}

// A tube may lean with the plane, and undo its tilt. So in a drill on slant, the tube that's cut
// most aslant has to be less than this many degrees from the step's tilt.
const slant_leeway = 3

pub fn Lesson.allows_slant(self, steepest: F64) -> Bool {
  @focus != :slant or F64(@tilt() - slant_leeway) < steepest < F64(@tilt() + slant_leeway)
}

pub proof fn later_steps_tilt_further(focus: Skill?, step: Step, later: Step) {
  claim if step < later {
    Lesson { focus, step }.tilt() < Lesson { focus, step: later }.tilt()
  }
}

// Whichever cuts are set, a later step of the drill on slant has the more slanted tube.
pub proof fn later_steps_slant_further(step: Step, slant: F64, later: Step, later_slant: F64) {
  require step < later
  require Lesson { focus: :slant, step }.allows_slant(slant)
  require Lesson { focus: :slant, step: later }.allows_slant(later_slant)

  claim slant < later_slant
}
