// The specimen, the cut face and the notes, side by side.
import icons { Icon }
import ../rules/marking { Report }
import ../rules/relationships { Relationship }
import ./answer { AnswerSheet, Feedback }
import ./drill
import ./lessons { Briefing, UpNext }
import ./session
import ./sheet { Sheet }
import ./sketch
import ./stage { BladeControls, Stage }
import ./tools { LabelPicker, ShapeEditor, SheetButtons, StrokeGuide }

pub view Bench() {
  <div class="bench">
    <section aria-label="The specimen">
      <h2>"The specimen"</h2>
      <div class="plate"><Stage/></div>
      if session.report is none {
        <p class="caption">
          "Drag to rock it. The eyes mark the viewing side, and the heavy edge is the top of your sheet."
        </p>
      } else {
        <BladeControls/>
      }
    </section>
    if session.report is some(report) { <Answered report={report}/> } else { <Asking/> }
  </div>
}

view Asking() {
  <CutFace>
    <div class="plate"><Sheet/></div>
    <LabelPicker/>
  </CutFace>
  <section class="notes" aria-label="This cut">
    <Briefing/>
    <div class="row tight"><SheetButtons/></div>
    if sketch.selected_shape is some(shape) { <ShapeEditor shape={shape}/> } else { <StrokeGuide/> }
    <footer>
      <button class="primary" disabled={not drill.can_cut} on.click={drill.make_the_cut()}>
        <Icon name={icons.slice}/>"Make the cut"
      </button>
      <button class="ghost" on.click={await drill.move_on()}>"Skip"</button>
    </footer>
  </section>
}

view Answered(report: Report) {
  var is_put_back = false
  var chosen: Relationship? = none

  <CutFace>
    <div class="plate">
      <AnswerSheet report={report} is_put_back={@is_put_back} chosen={@chosen}/>
    </div>
    <p class="caption">"The filled shapes are the true slice, and the dashed ones are yours."</p>
  </CutFace>
  <section class="notes" aria-label="How you did">
    <Feedback report={report} is_put_back={edit @is_put_back} chosen={edit @chosen}/>
    <footer>
      <UpNext/>
      <button class="primary" on.click={await drill.move_on()}>
        "Next cut"<Icon name={icons.arrow_right}/>
      </button>
      <button disabled={not session.has_next_slice} on.click={drill.go_to_next_slice()}>
        if session.has_next_slice { "Next slice" } else { "No more slices" }
      </button>
    </footer>
  </section>
}

view CutFace(children: view()) {
  <section aria-label="The cut face">
    <h2>"The cut face, " <em>"seen from {session.question.plane.side().name}"</em></h2>
    children()
  </section>
}
