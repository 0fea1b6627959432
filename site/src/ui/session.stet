// The cut that's being worked on, and the progress that's kept in the browser.
import json { Json }
import storage
import ../rules/coach { Progress }
import ../rules/lesson { Lesson }
import ../rules/question { Question }
import ../rules/setter { set_question }

// The seed is saved so that a reload brings back the same specimen.
data Saved { progress: Progress = Progress(), seed: Int = 1 }
Saved is Json

live saved = storage.slot("seeing-the-slice", Saved {})

pub var lesson: Lesson = @saved.value.progress.lesson()
pub var question: Question = set_question(@lesson, @saved.value.seed)
