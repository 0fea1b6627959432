// The cut that's being worked on, and the progress that's kept in the browser.
import json { Json }
import storage
import ../rules/coach { Progress, Verdict }
import ../rules/drawing { Shape }
import ../rules/lesson { Lesson }
import ../rules/marking { Report, Skill, mark }
import ../rules/question { Question }
import ../rules/setter { set_question }

// The seed is saved so that a reload brings back the same specimen.
data Saved { progress: Progress = Progress(), seed: Int = 1 }
Saved is Json

live saved = storage.slot("seeing-the-slice", Saved {})

pub live progress = @saved.value.progress

// These are vars, so that progress in another tab can't change the specimen under a drawing.
pub var lesson: Lesson = @progress.lesson()
pub var question: Question = set_question(@lesson, @saved.value.seed)

// This is none until the drawing has been handed in.
pub var report: Report? = none

pub fn hand_in(drawing: [Shape]) {
  if @report is not none { return }

  marked = mark(@question, drawing)
  (set_for, verdict, seed) = (@lesson, Verdict.of(marked), fresh_seed())
  @report = marked

  // The seed moves on now, so a reload can't bring back a cut whose answer has been seen.
  @saved.change(it => {
    it.progress.record(set_for, verdict)
    it.seed = seed
  })
}

pub fn set_next_cut() {
  seed = fresh_seed()
  @saved.change(it => it.seed = seed)
  @lesson = @progress.lesson()
  @question = set_question(@lesson, seed)
  @report = none
}

pub fn practice(skill: Skill) { @saved.change(it => it.progress.practice(skill)) }
pub fn set_aside(skill: Skill) { @saved.change(it => it.progress.set_aside(skill)) }
pub fn forget() { @saved.set(Saved {}) }

fn fresh_seed() -> Int { Random.below(1_000_000_000) }
