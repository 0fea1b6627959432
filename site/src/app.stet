import site
import ./ui/session
import ./ui/sheet { Sheet }
import ./ui/sketch
import ./ui/stage { Stage }
import ./ui/tools { LabelPicker, ShapeEditor, SheetButtons }

// As JavaScript, the painter is too slow to follow a drag.
const config = site.Config { base: "./", wasm: ["site/src/picture/paint"] }

view Page() {
  <main class="light">
    <header class="masthead">
      <h1>"Seeing the Slice"</h1>
      <p>"Imagine the cut, draw it, and then see the truth."</p>
    </header>
    <div class="bench">
      <section aria-label="The specimen">
        <h2>"The specimen"</h2>
        <div class="plate"><Stage/></div>
      </section>
      <section aria-label="The cut face">
        <h2>"The cut face, " <em>"seen from {session.question.plane.side().name}"</em></h2>
        <div class="plate"><Sheet/></div>
        <LabelPicker/>
      </section>
      <section class="notes" aria-label="Notes">
        <div class="row tight"><SheetButtons/></div>
        if sketch.selected_shape is some(shape) { <ShapeEditor shape={shape}/> }
      </section>
    </div>
  </main>
}
