// What each lesson is about, and how the student stands on each skill.
import ../rules/coach { Track }
import ../rules/lesson { Lesson, last_step }
import ../rules/marking { Skill }
import ./drill
import ./session

table title(focus: Skill?) -> Str {
  none            => "Mixed practice"
  some(:sides)    => "Left and right"
  some(:slant)    => "Slanted tubes"
  some(:branches) => "Every branch"
}

table advice(focus: Skill?) -> Str {
  none            => "Picture the specimen sliced along the glass. Choose a label, and draw each shape that the eyes would see on the cut face."
  some(:sides)    => "Put yourself where the eyes are, with the heavy edge at the top. Seen from below, left and right change places."
  some(:slant)    => "A tube that’s cut at a slant keeps its width, and stretches the way that it leans. At 60° it’s twice as long as it’s wide."
  some(:branches) => "Follow each vessel from its trunk to every tip. Each limb that goes through the glass leaves a shape, and the others leave none."
}

table slip(skill: Skill) -> Str {
  :sides    => "Mirrored or turned"
  :slant    => "Drawn too round"
  :branches => "One missed"
}

fn position(lesson: Lesson) -> Text {
  noun = if lesson.focus is none { "Level" } else { "Step" }
  "{noun} {lesson.step + 1} of {last_step + 1} · {lesson.tilt()}° tilt"
}

const slice_advice = "It’s the same specimen, and the glass has moved straight away from the eyes. Follow each structure on from the last cut. This slice earns no step or level."

pub view Briefing() {
  if session.moves.last() is some(distance) {
    <Brief
      heading="Next slice"
      detail="{distance} mm deeper than the last cut"
      words={slice_advice}
    />
  } else {
    focus = session.lesson.focus
    <Brief heading={title(focus)} detail={position(session.lesson)} words={advice(focus)}/>
  }
}

view Brief(heading: Str, detail: Str, words: Str) {
  <div class="lesson">
    <hgroup class="briefing">
      <h2 id="briefing" tabindex="-1">{heading}</h2>
      <p>{detail}</p>
    </hgroup>
    <p>{words}</p>
  </div>
}

pub view UpNext() {
  live next = session.progress.lesson()

  <p class="up-next">"Up next: " <b>{title(@next.focus)}</b> <small>{position(@next)}</small></p>
}

pub view Skills() {
  <section class="skills" aria-label="What you flip or flatten">
    for skill in Skill.all {
      <SkillCard skill={skill} track={session.progress.track(skill)}/>
    }
  </section>
}

view SkillCard(skill: Skill, track: Track) {
  live cuts = track.times_shown + track.times_slipped
  live is_current = session.lesson.focus == skill and track.step is not none

  <article class="skill skill-{skill.name}" class.current={@is_current}>
    <div>
      <h3>{title(skill)}</h3>
      <p class="tally">
        if @cuts == 0 {
          "Not tested yet"
        } else {
          "{slip(skill)} in {track.times_slipped} of {@cuts.with_noun("cut", "cuts")}"
        }
      </p>
      if @is_current {
        <button
          class="link"
          aria-label="Set aside: {title(skill)}"
          on.click={await drill.set_aside(skill)}
        >
          "Set aside"
        </button>
      } else {
        <button
          class="link"
          aria-label="Practice: {title(skill)}"
          on.click={await drill.practice(skill)}
        >
          "Practice"
        </button>
      }
    </div>
    <ol class="ladder" aria-label="The drill’s tilts">
      for step in 0..=last_step {
        <Rung
          tilt={Lesson { focus: skill, step }.tilt()}
          is_passed={step < (track.step else 0)}
          is_due={track.step == step}
        />
      }
    </ol>
  </article>
}

view Rung(tilt: Int, is_passed: Bool, is_due: Bool) {
  <li class.passed={is_passed} aria-current={if is_due { "step" } else { "false" }}>
    <svg viewBox="-12 -12 24 24" aria-hidden="true">
      <rect x="-3.5" y="-10" width="7" height="20" rx="1.5"/>
      <path d="M -11 0 H 11" transform="rotate({-tilt})"/>
    </svg>
    "{tilt}°"
  </li>
}
