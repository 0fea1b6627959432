// The drawing that the student is making.
import vectors { vec2 }
import extra/undo
import ../rules/drawing { Shape }
import ../rules/gesture { Gesture, on_sheet, oval_from_stroke }
import ../rules/oval { Oval }
import ../rules/space { Spot }
import ../rules/specimen { Tissue }
import ./session

// A gesture belongs to the pointer that began it, so a resting palm can't take it over.
data Press { pointer: Int, gesture: Gesture }

pub var drawing: List<Shape> = session.kept_drawing()
pub var selected: Int? = none
var undo_history = undo.History<List<Shape>>.new()
var press: Press? = none
var chosen_label: Tissue? = none

// The shape that the last change adjusted, if it was an adjustment.
var adjusted: Int? = none

// The label that the next shape will get.
pub live label: Tissue = @chosen_label else session.question.specimen.tissues()[0]

pub live shown: List<Shape> = @press?.gesture.preview(@drawing) else @drawing
pub live selected_shape: Shape? = @selected.map(index => @shown[index])
pub live stroke: List<Spot> = if @press?.gesture is some(:stroke(spots)) { spots } else { [] }
pub live can_undo = @undo_history.can_undo()
pub live can_redo = @undo_history.can_redo()

task keep_for_a_reload {
  restart on @drawing, session.report

  session.keep(@drawing)
}

pub fn press_at(pointer: Int, spot: Spot) {
  if @press is some(press) and press.pointer != pointer { return }

  gesture = Gesture(@drawing, @selected, spot)
  @selected = if gesture is :drag(index, _, _, _) { index } else { none }
  @press = Press { pointer, gesture }
}

pub fn move_to(pointer: Int, spot: Spot) {
  if edit @press is some(press) and press.pointer == pointer { press.gesture.move_to(spot) }
}

pub fn release(pointer: Int) {
  if @press?.pointer != pointer { return }
  if @stroke.is_empty() { change_to(@shown) } else { add(oval_from_stroke(@stroke)) }
}

pub fn cancel(pointer: Int) {
  if @press?.pointer == pointer { @press = none }
}

pub fn choose_label(tissue: Tissue) {
  @chosen_label = tissue
  @selected = none
}

pub fn add_circle() { add(oval_from_stroke([vec2(0.0, 0.0)])) }

fn add(oval: Oval) {
  change_to(@drawing + [Shape { tissue: @label, oval }])
  @selected = @drawing.size - 1
}

pub fn select_next() {
  if @drawing.is_empty() { return }
  @selected = ((@selected else -1) + 1) % @drawing.size
}

// A run of adjustments to one shape is undone as one step, since a slider makes dozens.
pub fn adjust_selected(adjust: fn(edit Shape)) {
  index = @selected else return
  @press = none
  var shapes = @drawing
  adjust(edit shapes[index])
  shapes[index].oval = on_sheet(shapes[index].oval)
  if @adjusted == index {
    @drawing = shapes
  } else if shapes != @drawing {
    change_to(shapes)
    @adjusted = index
  }
}

pub fn remove_selected() {
  index = @selected else return
  @selected = none
  change_to(@drawing[..index] + @drawing[index + 1..])
}

// Every change ends the gesture, which may be holding a shape that's no longer there.
fn change_to(take shapes: List<Shape>) {
  @press = none
  @adjusted = none
  if shapes != @drawing { @undo_history.record(replace(edit @drawing, shapes)) }
}

pub fn step_back() {
  let_go()
  @undo_history.undo(edit @drawing)
}

pub fn step_forward() {
  let_go()
  @undo_history.redo(edit @drawing)
}

pub fn let_go() {
  @press = none
  @adjusted = none
  @selected = none
}

pub fn start_afresh() {
  let_go()
  @drawing = []
  @undo_history.clear()
  @chosen_label = none
}
