// Chooses each lesson from the slips so far. A slip opens a drill on that skill, which starts at
// its simplest cut and goes on until the student has shown the skill at every tilt.
import json { Json }
import ./lesson { Lesson, Step, last_step }
import ./marking { Outcome, Report, Skill }

// One skill's record. `step` is none unless a drill on it is open.
pub data Track { step: Step? = none, times_shown: Size = 0, times_slipped: Size = 0 }
pub Track is Json

// All that the coach needs to know about a marked drawing. `has_seen_inside` is true of a next
// slice, since an earlier cut has shown her the inside of its specimen.
pub data Verdict {
  sides: Outcome,
  slant: Outcome,
  branches: Outcome,
  is_perfect: Bool = false,
  has_seen_inside: Bool = false,
}

pub type Progress {
  sides: Track = Track {},
  slant: Track = Track {},
  branches: Track = Track {},
  // When several drills are open, this one goes first.
  preferred: Skill = :sides,
  mixed_step: Step = 0,
  pub readonly cuts_marked: Size = 0,
  pub readonly cuts_perfect: Size = 0,
}

pub Progress is Json

pub fn Verdict.of(report: Report) -> Verdict {
  claim every skill: Skill { result.outcome(skill) == report.outcome(skill) }
  claim result.is_perfect == report.is_perfect()

  Verdict {
    sides: report.outcome(:sides),
    slant: report.outcome(:slant),
    branches: report.outcome(:branches),
    is_perfect: report.is_perfect(),
  }
}

fn Verdict.outcome(self, skill: Skill) -> Outcome {
  match skill {
    :sides => @sides
    :slant => @slant
    :branches => @branches
  }
}

pub fn Progress.new() -> Progress { Progress {} }

pub fn Progress.track(self, skill: Skill) -> edit Track {
  match skill {
    :sides => @sides
    :slant => @slant
    :branches => @branches
  }
}

// The lesson that's due.
pub fn Progress.lesson(self) -> Lesson {
  // Mixed practice waits until no drill is open, so a slip is never passed over.
  claim (result.focus is none) == (every skill: Skill { @track(skill).step is none })
  claim if result.focus is some(skill) { @track(skill).step == result.step }
  claim if result.focus is none { result.step == @mixed_step }

  @drill(@preferred)
    else @drill(:sides)
    else @drill(:slant)
    else @drill(:branches)
    else Lesson { focus: none, step: @mixed_step }
}

fn Progress.drill(self, skill: Skill) -> Lesson? {
  Lesson { focus: skill, step: try @track(skill).step }
}

// Takes in the verdict on a cut that was set for `lesson`. That may no longer be the lesson that's
// due, if another tab has moved on, and then the cut earns no step. A next slice earns none either.
// Slips always count as they would on a cut of the lesson that's due.
pub fn Progress.apply_verdict(edit self, lesson: Lesson, verdict: Verdict) {
  spec due = (old self).lesson()
  spec is_own_cut = lesson == due and not verdict.has_seen_inside
  claim every skill: Skill {
    before = (old self).track(skill).step
    after = @track(skill).step
    is_drilled = due.focus == skill
    match verdict.outcome(skill) {
      :slipped => after == some(if is_drilled { max(due.step - 1, 0) } else { 0 })
      :shown if is_drilled and is_own_cut => if lesson.step == last_step {
        after is none
      } else {
        after == some(lesson.step + 1)
      }
      else => after == before
    }
  }

  // Whichever lesson the cut was set for, it costs the drill that's due one step at most.
  claim if due.focus is some(skill) and @track(skill).step is some(step) { step >= due.step - 1 }

  // A drill that's under way isn't interrupted by another.
  claim if due.focus is some(skill) { @track(skill).step is none or @lesson().focus == skill }

  // Mixed practice goes up a level just after a flawless cut of its own.
  spec earns_level = verdict.is_perfect and lesson.focus is none and is_own_cut
  claim @mixed_step == if earns_level { min(lesson.step + 1, 3) } else { old @mixed_step }

  // Whatever those rules say, a next slice never raises the level, or moves up or ends a drill.
  claim if verdict.has_seen_inside {
    @mixed_step == old @mixed_step and every skill: Skill {
      match (old self).track(skill).step {
        some(before) => @track(skill).step is some(after) and after <= before
        none => @track(skill).step is none or @track(skill).step == 0
      }
    }
  }

  // Each card counts its own skill.
  claim every skill: Skill {
    (before, after) = ((old self).track(skill), @track(skill))
    (after.times_shown - before.times_shown, after.times_slipped - before.times_slipped)
      == match verdict.outcome(skill) {
        :shown => (1, 0)
        :slipped => (0, 1)
        :unclear => (0, 0)
      }
  }

  may_earn = lesson == @lesson() and not verdict.has_seen_inside
  drilled = @lesson().focus
  @sides.apply_outcome(verdict.sides, drilled == :sides, may_earn)
  @slant.apply_outcome(verdict.slant, drilled == :slant, may_earn)
  @branches.apply_outcome(verdict.branches, drilled == :branches, may_earn)
  @preferred = drilled else @preferred
  @cuts_marked += 1
  if not verdict.is_perfect { return }

  @cuts_perfect += 1
  if may_earn and lesson.focus is none { @mixed_step = min(@mixed_step + 1, last_step) }
}

fn Track.apply_outcome(edit self, outcome: Outcome, is_drilled: Bool, may_earn: Bool) {
  drilled_step = if is_drilled { @step } else { none }
  match outcome {
    :slipped => {
      @times_slipped += 1
      @step = if drilled_step is some(step) { max(step - 1, 0) } else { 0 }
    }
    :shown => {
      @times_shown += 1
      if may_earn and drilled_step is some(step) { @step = Step.of(step + 1) }
    }
    :unclear => {}
  }
}

// Turns to a drill that the student has asked for. One that's already open keeps its step.
pub fn Progress.practice(edit self, skill: Skill) {
  claim @lesson() == Lesson { focus: skill, step: (old self).track(skill).step else 0 }
  claim every other: Skill { other == skill or @track(other) == (old self).track(other) }

  edit track = @track(skill)
  track.step = track.step else 0
  @preferred = skill
}

pub fn Progress.set_aside(edit self, skill: Skill) {
  claim @track(skill) == Track { ..(old self).track(skill), step: none }
  claim every other: Skill { other == skill or @track(other) == (old self).track(other) }

  @track(skill).step = none
}
