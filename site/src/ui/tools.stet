// The controls that go with the sheet while the student is drawing.
import icons { Icon }
import ../rules/drawing { Shape }
import ../rules/gesture { narrowest, widest }
import ./session
import ./sketch

pub view LabelPicker() {
  <div class="labels" role="group" aria-label="Label for the next shape">
    for tissue in session.question.specimen.tissues() {
      <button
        class="tissue-{tissue.name}"
        aria-pressed={tissue == sketch.label}
        on.click={sketch.choose_label(tissue)}
      >
        <span class="swatch"></span>
        {tissue.label}
      </button>
    }
  </div>
}

pub view SheetButtons() {
  <button class="ghost small" on.click={add_circle()}>
    <Icon name={icons.circle_plus}/>"Add a shape"
  </button>
  <button class="ghost small end" disabled={not sketch.can_undo} on.click={sketch.step_back()}>
    <Icon name={icons.undo_2}/>"Undo"
  </button>
  <button class="ghost small" disabled={not sketch.can_redo} on.click={sketch.step_forward()}>
    <Icon name={icons.redo_2}/>"Redo"
  </button>
}

// The sheet gets the focus, so that the arrow keys move the new shape.
pub fn add_circle() {
  sketch.add_circle()
  Window.focus("sheet")
}

pub view StrokeGuide() {
  <ul class="guide">
    <Hint path="M 30 6 C 16 1 2 12 5 20 C 9 29 36 21 36 11 C 36 6 30 3 22 7">
      "A loop settles into an oval."
    </Hint>
    <Hint path="M 6 23 Q 20 16 34 5">"A line makes an oval along it."</Hint>
    <Hint path="M 20 14 h 0.5 M 20 5 a 9 9 0 1 0 0.01 0">"A tap places a circle."</Hint>
    <Hint path="M 5 14 H 35 M 10 9 l -5 5 l 5 5 M 30 9 l 5 5 l -5 5">
      "Drag a shape to move it, or its handles to stretch and turn it."
    </Hint>
  </ul>
}

view Hint(path: Str, children: view()) {
  <li><svg viewBox="0 0 40 28" aria-hidden="true"><path d={path}/></svg> children()</li>
}

pub view ShapeEditor(shape: Shape) {
  <div class="editor" role="group" aria-label="Selected shape">
    <div class="row">
      <select
        aria-label="Label of the selected shape"
        value={shape.tissue}
        on.change={sketch.adjust_selected((edit it) => it.tissue = value)}
      >
        for tissue in session.question.specimen.tissues() {
          <option value={tissue.name}>{tissue.label}</option>
        }
      </select>
      <button class="ghost small end" on.click={sketch.remove_selected()}>
        <Icon name={icons.eraser}/>"Erase"
      </button>
    </div>
    <Slider
      name="Length"
      amount={shape.oval.length}
      least={narrowest}
      most={widest}
      unit=" mm"
      on.slide={sketch.adjust_selected((edit it) => it.oval.length = value)}
    />
    <Slider
      name="Width"
      amount={shape.oval.width}
      least={narrowest}
      most={widest}
      unit=" mm"
      on.slide={sketch.adjust_selected((edit it) => it.oval.width = value)}
    />
    <Slider
      name="Angle"
      amount={shape.oval.angle}
      least={0.0}
      most={179.0}
      unit="°"
      on.slide={sketch.adjust_selected((edit it) => it.oval.angle = value)}
    />
  </div>
}

view Slider(name: Str, amount: F64, least: F64, most: F64, unit: Str, on.slide: F64) {
  <div class="slider">
    <span>{name}</span>
    <input
      type="range"
      aria-label={name}
      min={least}
      max={most}
      value={amount.round()}
      on.input={on.slide(value)}
    />
    <output>"{amount.to_fixed(0)}{unit}"</output>
  </div>
}
