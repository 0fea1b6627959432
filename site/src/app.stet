import icons { Icon }
import site
import widgets/dialog
import ./ui/bench { Bench }
import ./ui/help { Help }
import ./ui/keys
import ./ui/lessons { Skills }
import ./ui/session
import ./ui/your_habits { YourHabits }

// As JavaScript, the painter is too slow to follow a drag.
const config = site.Config { base: "./", wasm: ["site/src/picture/paint"] }

view Page() {
  var shows_help = false
  var shows_habits = false

  <main class="light" on.keydown={keys.hear(event)}>
    <header class="masthead">
      <h1>"Seeing the Slice"</h1>
      <p>"Imagine the cut, draw it, and then see the truth."</p>
      <div class="row">
        if session.progress.cuts_marked > 0 {
          <span class="total caption wide-only">
            "{session.progress.cuts_perfect} of {session.progress.cuts_marked.with_noun("cut", "cuts")} flawless"
          </span>
        }
        <button class="ghost small" on.click={@shows_habits = true}>
          <Icon name={icons.history}/>"Your habits"
        </button>
        <button class="ghost small" on.click={@shows_help = true}>
          <Icon name={icons.info}/>"How it works"
        </button>
      </div>
    </header>
    if session.habits.first() is some(habit) {
      <p class="habit">{habit.sentence()}</p>
    }
    <Bench/>
    <Skills/>
    if @shows_help { <Help on.close={@shows_help = false}/> }
    if @shows_habits { <YourHabits on.close={@shows_habits = false}/> }
    <dialog.ConfirmDialog/>
  </main>
}
