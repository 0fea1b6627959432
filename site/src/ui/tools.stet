// The controls that go with the sheet while the student is drawing.
import icons { Icon }
import ../rules/drawing { Shape }
import ../rules/gesture { narrowest, widest }
import ./session
import ./sketch

pub view LabelPicker() {
  <div class="labels" role="group" aria-label="Label for the next shape">
    for tissue in session.question.specimen.tissues() {
      <button
        class="tissue-{tissue.name}"
        aria-pressed={tissue == sketch.label}
        on.click={sketch.choose_label(tissue)}
      >
        <span class="swatch"></span>
        {tissue.label}
      </button>
    }
  </div>
}

pub view SheetButtons() {
  <button class="ghost small" on.click={add_circle()}>
    <Icon name={icons.circle_plus}/>"Add a shape"
  </button>
  <button class="ghost small end" disabled={not sketch.can_undo} on.click={sketch.step_back()}>
    <Icon name={icons.undo_2}/>"Undo"
  </button>
  <button class="ghost small" disabled={not sketch.can_redo} on.click={sketch.step_forward()}>
    <Icon name={icons.redo_2}/>"Redo"
  </button>
}

// The sheet gets the focus, so that the arrow keys move the new shape.
pub fn add_circle() {
  sketch.add_circle()
  Window.focus("sheet")
}

pub view ShapeEditor(shape: Shape) {
  <div class="editor" role="group" aria-label="Selected shape">
    <div class="row">
      <select
        aria-label="Label of the selected shape"
        value={shape.tissue}
        on.change={sketch.adjust_selected((edit it) => it.tissue = value)}
      >
        for tissue in session.question.specimen.tissues() {
          <option value={tissue.name}>{tissue.label}</option>
        }
      </select>
      <button class="ghost small end" on.click={sketch.remove_selected()}>
        <Icon name={icons.eraser}/>"Erase"
      </button>
    </div>
    <Slider
      name="Length"
      amount={shape.oval.length}
      least={narrowest}
      most={widest}
      unit=" mm"
      on.slide={sketch.adjust_selected((edit it) => it.oval.length = value)}
    />
    <Slider
      name="Width"
      amount={shape.oval.width}
      least={narrowest}
      most={widest}
      unit=" mm"
      on.slide={sketch.adjust_selected((edit it) => it.oval.width = value)}
    />
    <Slider
      name="Angle"
      amount={shape.oval.angle}
      least={0.0}
      most={179.0}
      unit="°"
      on.slide={sketch.adjust_selected((edit it) => it.oval.angle = value)}
    />
  </div>
}

view Slider(name: Str, amount: F64, least: F64, most: F64, unit: Str, on.slide: F64) {
  <label class="slider">
    <span>{name}</span>
    <input
      type="range"
      aria-label={name}
      min={least}
      max={most}
      value={amount.round()}
      on.input={on.slide(value)}
    />
    <output>"{amount.to_fixed(0)}{unit}"</output>
  </label>
}
