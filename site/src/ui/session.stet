// The cut that's being worked on, and the progress that's kept in the browser.
import json { Json }
import storage
import ../rules/attempt { Attempt }
import ../rules/coach { Progress }
import ../rules/drawing { Shape }
import ../rules/habits { Count, Entry, entries_of, habits_in }
import ../rules/lesson { Lesson }
import ../rules/marking { Report, Skill }
import ../rules/question { Question }
import ../rules/record { Cut, Record }
import ../rules/series { Distance }

// The seed is saved so that a reload brings back the same specimen.
data Saved { progress: Progress = Progress(), seed: Int = 1 }
Saved is Json

// A drawing that hasn't been handed in, with what it takes to set its cut again.
data Draft { lesson: Lesson, seed: Int, moves: List<Distance> = [], drawing: List<Shape> }
Draft is Json

live saved = storage.slot("seeing-the-slice", Saved {})

// Each tab has its own, since another may have moved on to a different cut.
live draft = storage.slot<Draft?>("seeing-the-slice-draft", none, area: :session)

// This is apart from her progress, so that a record that can't be read doesn't take that with it.
live saved_record = storage.slot("seeing-the-slice-record", Record())

pub live entries: List<Entry> = entries_of(@saved_record.value)
pub live habits: List<Count> = habits_in(@entries)
pub live progress = @saved.value.progress

// This is a var, so that progress in another tab can't change the specimen under a drawing.
var attempt = drafted_attempt() else Attempt(@progress.lesson(), @saved.value.seed)

pub live lesson: Lesson = @attempt.lesson
pub live question: Question = @attempt.question
pub live report: Report? = @attempt.report

// How far the glass has gone for each slice since the specimen's first cut.
pub live moves: List<Distance> = @attempt.moves

live deeper_attempt: Attempt? = @attempt.at_next_slice()
pub live has_next_slice = @deeper_attempt is not none

fn drafted_attempt() -> Attempt? {
  kept = try @draft.value
  Attempt.resumed(kept.lesson, kept.seed, kept.moves)
}

// A drawing isn't brought back without its slice.
pub fn kept_drawing() -> List<Shape> {
  if @draft.value is some(kept) and kept.moves == @moves { kept.drawing } else { [] }
}

// Keeps a drawing for a reload to bring back, until it's been marked or the sheet is blank.
pub fn keep(drawing: [Shape]) {
  if @report is none and not drawing.is_empty() {
    @draft.set(Draft { lesson: @lesson, seed: @attempt.seed, moves: @moves, drawing })
  } else if @draft.value is not none {
    @draft.set(none)
  }
}

pub fn hand_in(drawing: [Shape]) {
  verdict = @attempt.hand_in(drawing) else return
  (set_for, seed, cut) = (@lesson, fresh_seed(), Cut.of(@question, drawing))

  // The seed moves on now, so a reload can't bring back a cut whose answer has been seen.
  @saved.change(it => {
    it.progress.apply_verdict(set_for, verdict)
    it.seed = seed
  })

  @saved_record.change(it => it.add(cut))
}

pub fn set_next_cut() {
  seed = fresh_seed()
  @saved.change(it => it.seed = seed)
  @attempt = Attempt(@progress.lesson(), seed)
}

pub fn set_next_slice() { @attempt = @deeper_attempt else return }

pub fn practice(skill: Skill) { @saved.change(it => it.progress.practice(skill)) }
pub fn set_aside(skill: Skill) { @saved.change(it => it.progress.set_aside(skill)) }

pub fn forget() {
  @saved.set(Saved {})
  @saved_record.set(Record())
}

fn fresh_seed() -> Int { Random.below(1_000_000_000) }
