// The cut that's being worked on, and the progress that's kept in the browser.
import json { Json }
import storage
import ../rules/coach { Progress }
import ../rules/drawing { Shape }
import ../rules/lesson { Lesson }
import ../rules/marking { Report, Skill }
import ../rules/question { Question }
import ../rules/turn { Turn }

// The seed is saved so that a reload brings back the same specimen.
data Saved { progress: Progress = Progress(), seed: Int = 1 }
Saved is Json

live saved = storage.slot("seeing-the-slice", Saved {})

pub live progress = @saved.value.progress

// This is a var, so that progress in another tab can't change the specimen under a drawing.
var turn = Turn(@progress.lesson(), @saved.value.seed)

pub live lesson: Lesson = @turn.lesson
pub live question: Question = @turn.question
pub live report: Report? = @turn.report

pub fn hand_in(drawing: [Shape]) {
  verdict = @turn.hand_in(drawing) else return
  (set_for, seed) = (@lesson, fresh_seed())

  // The seed moves on now, so a reload can't bring back a cut whose answer has been seen.
  @saved.change(it => {
    it.progress.record(set_for, verdict)
    it.seed = seed
  })
}

pub fn set_next_cut() {
  seed = fresh_seed()
  @saved.change(it => it.seed = seed)
  @turn = Turn(@progress.lesson(), seed)
}

pub fn practice(skill: Skill) { @saved.change(it => it.progress.practice(skill)) }
pub fn set_aside(skill: Skill) { @saved.change(it => it.progress.set_aside(skill)) }
pub fn forget() { @saved.set(Saved {}) }

fn fresh_seed() -> Int { Random.below(1_000_000_000) }
