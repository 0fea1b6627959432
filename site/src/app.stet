import site
import ./ui/bench { Bench }
import ./ui/lessons { Skills }

// As JavaScript, the painter is too slow to follow a drag.
const config = site.Config { base: "./", wasm: ["site/src/picture/paint"] }

view Page() {
  <main class="light">
    <header class="masthead">
      <h1>"Seeing the Slice"</h1>
      <p>"Imagine the cut, draw it, and then see the truth."</p>
    </header>
    <Bench/>
    <Skills/>
  </main>
}
