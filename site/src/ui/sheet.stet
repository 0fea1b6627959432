// The cut face, as a sheet to draw on. Its units are the face's own millimeters.
import vectors { vec2 }
import ../picture/paint { grid_spacing }
import ../rules/drawing { Shape }
import ../rules/gesture { handles_of }
import ../rules/plane { half_face }
import ../rules/space { Spot }
import ./sketch

// The sheet has a margin, for the bar that marks its top edge.
const half_sheet = 56.0
pub const view_box = "{-half_sheet} {-half_sheet} {2.0 * half_sheet} {2.0 * half_sheet}"

const nudge_distance = 2.0

pub view Sheet() {
  <svg
    id="sheet"
    class="sheet drawable"
    viewBox={view_box}
    role="application"
    aria-label="Your drawing. The arrow keys move the selected shape."
    tabindex="0"
    on.pointerdown={if event.button == 0 { sketch.press_at(event.id, spot_of(event)) }}
    on.pointermove={sketch.move_to(event.id, spot_of(event))}
    on.pointerup={sketch.release(event.id)}
    on.pointercancel={sketch.cancel(event.id)}
    on.keydown.left.prevent={nudge(-1.0, 0.0)}
    on.keydown.right.prevent={nudge(1.0, 0.0)}
    on.keydown.up.prevent={nudge(0.0, -1.0)}
    on.keydown.down.prevent={nudge(0.0, 1.0)}
  >
    <Ruling/>
    if sketch.shown.is_empty() and sketch.stroke.is_empty() {
      <text class="invitation" y="-13">"Sketch a loop for each shape,"</text>
      <text class="invitation" y="-7">"or tap to place a round one."</text>
    }
    for i, shape in sketch.shown key i {
      <DrawnOval shape={shape}/>
      <text class="shape-label" x={shape.oval.center.x} y={shape.oval.center.y}>
        {shape.tissue.label}
      </text>
    }
    if sketch.selected_shape is some(shape) {
      for i, handle in handles_of(shape.oval) key i {
        <circle
          class="handle grip-{handle.grip.name}"
          cx={handle.spot.x}
          cy={handle.spot.y}
          r="1.4"
        />
      }
    }
    <polyline class="stroke tissue-{sketch.label.name}" points={points_of(sketch.stroke)}/>
  </svg>
}

// The same grid, frame and top bar as the plane has in the picture.
pub view Ruling(bar: F64 = 4.0) {
  <rect
    class="face"
    x={-half_face}
    y={-half_face}
    width={2.0 * half_face}
    height={2.0 * half_face}
  />
  for line in -1..=1 {
    at = F64(line) * grid_spacing
    <path class="rule" d="M {at} {-half_face} V {half_face} M {-half_face} {at} H {half_face}"/>
  }
  <rect class="top-bar" x={-half_face} y={-half_face - bar} width={2.0 * half_face} height={bar}/>
  <text class="top-word" y={-half_face - bar / 2.0}>"TOP"</text>
}

pub view DrawnOval(shape: Shape) {
  live oval = shape.oval

  <ellipse
    class="drawn tissue-{shape.tissue.name}"
    rx={@oval.length / 2.0}
    ry={@oval.width / 2.0}
    transform="translate({@oval.center.x} {@oval.center.y}) rotate({@oval.angle})"
  />
}

pub fn points_of(spots: [Spot]) -> Text {
  spots.map(spot => "{spot.x.to_fixed(2)},{spot.y.to_fixed(2)}").join(" ")
}

fn spot_of(event: PointerEvent) -> Spot {
  vec2(event.x / event.width - 0.5, event.y / event.height - 0.5) * (2.0 * half_sheet)
}

fn nudge(x: F64, y: F64) {
  sketch.adjust_selected((edit shape) => shape.oval.center += vec2(x, y) * nudge_distance)
}
