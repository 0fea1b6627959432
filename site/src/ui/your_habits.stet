// "Your habits": the habits in her record, its counts, and a picture of each cut.
import fields
import icons { Icon }
import extra/data_table
import widgets/dialog
import ../rules/habits { Count, Entry, Topic, count_of, deed, examples_of }
import ../rules/mistakes { Mistake }
import ../rules/plane { Side }
import ../rules/record { most_cuts }
import ../rules/remarks { headline }
import ./answer { TrueShape }
import ./session
import ./sheet { DrawnOval, Ruling }

table title(mistake: Mistake) -> Str {
  :flips_across    => "Flipping left to right"
  :flips_down      => "Flipping top to bottom"
  :flattens_across => "Flattening left to right"
  :flattens_down   => "Flattening top to bottom"
  :turns           => "Turning"
}

table advice(mistake: Mistake) -> Str {
  :flips_across    => "Put yourself where the eyes are, with the heavy edge at the top, and say which structure is on your left before you draw."
  :flips_down      => "Start with the structure that’s nearest the heavy edge. It goes at the top of your sheet, wherever that edge is in the picture."
  :flattens_across => "Count the squares between two shapes along the heavy edge, and leave as many between them on your sheet."
  :flattens_down   => "The glass looks shallower than it is. Count the squares from the heavy edge to each shape, and go down as many on your sheet."
  :turns           => "Find the edge that’s marked TOP first, and picture the glass with that edge uppermost."
}

pub view YourHabits(on.close) {
  var chosen: Topic? = none

  <dialog.Dialog class="your-habits" aria-label="Your habits" on.close={on.close()}>
    <header class="row">
      <h2 tabindex="-1" autofocus>"Your habits"</h2>
      <button class="ghost small end" on.click={on.close()}><Icon name={icons.x}/>"Close"</button>
    </header>
    if session.habits.is_empty() {
      <p class="no-habit">
        "No habit has shown yet. That’s a mistake that you make in at least four cuts, and in at least a third of those that test it."
      </p>
    } else {
      <ul class="habits">
        for i, habit in session.habits key i {
          <li><b>{habit.sentence()}</b> " {advice(habit.topic.mistake)}"</li>
        }
      </ul>
    }
    <Counts chosen={edit @chosen}/>
    <Cuts chosen={edit @chosen}/>
  </dialog.Dialog>
}

data Row { name: Text, mistake: Mistake }
Row is fields.Fields

view Counts(edit chosen: Topic?) {
  live rows = Mistake.all.map(mistake => Row { name: title(mistake), mistake })
  live columns = [data_table.column("name", "Mistake", sortable: false, cell_class: "wrap")]
    + Side.all.map(side => data_table.column(side.name, "From {side.name}", has_data: false))
  live counts = data_table.table(@rows, row => row.mistake.name, @columns)

  <data_table.Table table={@counts} label="Your mistakes" cards={false}>
    view cell(row, field) {
      if Side.from_name(field) is some(side) {
        <CountCell
          count={count_of(Topic { side, mistake: row.mistake }, session.entries)}
          chosen={edit @chosen}
        />
      } else {
        {row.name}
      }
    }
  </data_table.Table>
  <p class="caption">
    "These cover your last {most_cuts} marked cuts, and each is out of the cuts that tested it. Choose a count to see the cuts with that mistake."
  </p>
}

view CountCell(count: Count, edit chosen: Topic?) {
  live topic = count.topic

  if count.tested == 0 {
    <span class="untested">{count.words()}</span>
  } else {
    <button
      class="small"
      class.made={count.made > 0}
      aria-label="{title(@topic.mistake)}, from {@topic.side.name}: {count.words()}"
      aria-pressed={@chosen == @topic}
      on.click={
        @chosen = if @chosen == @topic { none } else { @topic }
        if @chosen is not none { Window.scroll_into_view("cuts") }
      }
    >
      {count.words()}
    </button>
  }
}

view Cuts(edit chosen: Topic?) {
  live shown = if @chosen is some(topic) {
    examples_of(topic, session.entries)
  } else {
    session.entries
  }

  <section id="cuts" tabindex="-1">
    <div class="row">
      <h3 aria-live="polite">
        if @chosen is some(topic) {
          "Seen from {topic.side.name}, where you {deed(topic.mistake)}"
        } else {
          "Your cuts, newest first"
        }
      </h3>
      if @chosen is not none {
        <button class="link end" on.click={@chosen = none}>"Show all"</button>
      }
    </div>
    if @shown.is_empty() {
      <p class="caption">
        if @chosen is none {
          "Each cut that you make will be here."
        } else {
          "No cut has that mistake."
        }
      </p>
    } else {
      <p class="caption">"The filled shapes are the true slice, and the dashed ones are yours."</p>
      <ol class="cuts">
        for i, entry in @shown key i { <CutCard entry={entry}/> }
      </ol>
    }
  </section>
}

// The top bar is heavier than the sheet's, so that its word can be read at this size.
view CutCard(entry: Entry) {
  <li>
    <svg
      class="sheet"
      viewBox="-52 -62 104 114"
      role="img"
      aria-label="Your drawing over the true slice"
    >
      <Ruling bar={10.0}/>
      for i, section in entry.cut.sections key i { <TrueShape section={section}/> }
      for i, shape in entry.cut.drawing key i { <DrawnOval shape={shape}/> }
    </svg>
    <b class.perfect={entry.report.is_perfect()}>{headline(entry.report)}</b>
    <small>"Seen from {entry.cut.side.name}"</small>
  </li>
}
