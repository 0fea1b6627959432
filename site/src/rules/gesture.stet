// What a press, a drag and a release on the sheet do to a drawing. The drawing itself stays as it
// was until the release, so a gesture that's interrupted leaves no trace.
import vectors { vec2 }
import ./drawing { Shape }
import ./oval { Oval }
import ./plane { half_face }
import ./space { Spot, angle_of, heading }

pub const narrowest = 3.0
pub const widest = 80.0

// A tap makes a circle that's about as wide as most tubes are.
const usual_width = 11.0

// A line's oval is this much of its length across, up to the usual width.
const line_width_share = 0.6

// Handles stand this far outside the outline, and can be grabbed from this far away.
const handle_reach = 3.0

// One grip sets an oval's length and turns it, and the other sets its width.
pub type Grip = whole | length | width

pub data Handle { grip: Grip, spot: Spot }

pub type Gesture = stroke(List<Spot>) | drag(index: Int, grip: Grip, from: Spot, to: Spot)

pub fn handles_of(oval: Oval) -> List<Handle> {
  along = heading(oval.angle) * (oval.length / 2.0 + handle_reach)
  across = heading(oval.angle + 90.0) * (oval.width / 2.0 + handle_reach)
  [
    Handle { grip: :length, spot: oval.center + along },
    Handle { grip: :length, spot: oval.center - along },
    Handle { grip: :width, spot: oval.center + across },
    Handle { grip: :width, spot: oval.center - across },
  ]
}

// A press takes a handle of the selected shape, or else the smallest shape that's under it, so that
// a large one can't bury another. On bare paper it starts a stroke.
pub fn Gesture.new(drawing: [Shape], selected: Int?, spot: Spot) -> Gesture {
  if selected is some(index) {
    for handle in handles_of(drawing[index].oval) {
      if (handle.spot - spot).length() <= handle_reach {
        return :drag(index, handle.grip, spot, spot)
      }
    }
  }

  under = List.filled_by(drawing.size, i => i).filter(i => drawing[i].oval.contains(spot))
  smallest = under.min_by(i => drawing[i].oval.size()) else return :stroke([spot])
  :drag(smallest, :whole, spot, spot)
}

pub fn Gesture.move_to(edit self, spot: Spot) {
  match edit self {
    :stroke(spots) => spots.push(spot)
    :drag(_, _, _, to) => to = spot
  }
}

// The drawing as it looks partway through the gesture.
pub fn Gesture.preview(self, drawing: [Shape]) -> List<Shape> {
  var shapes: List<Shape> = drawing
  if self is :drag(index, grip, from, to) and from != to {
    shapes[index].oval = on_sheet(dragged(drawing[index].oval, grip, from, to))
  }

  shapes
}

fn dragged(oval: Oval, grip: Grip, from: Spot, to: Spot) -> Oval {
  (before, after) = (from - oval.center, to - oval.center)
  growth = 2.0 * (after.length() - before.length())
  match grip {
    :whole => Oval { ..oval, center: oval.center + to - from }
    :length => Oval {
      ..oval,
      length: oval.length + growth,
      angle: oval.angle + angle_of(after) - angle_of(before),
    }
    :width => Oval { ..oval, width: oval.width + growth }
  }
}

// A tap makes a circle, a loop makes the oval that's most like it, and a line makes an oval along
// it.
pub fn oval_from_stroke(spots: [Spot]) -> Oval {
  require not spots.is_empty()

  start = spots[0]
  extent = (spots.max_by(spot => (spot - start).length()) else start) - start
  if extent.length() < narrowest {
    return on_sheet(Oval { center: start, length: usual_width, width: usual_width })
  }

  if loop_in(spots) is some(laps) and Oval.fitted_to(laps) is some(oval) { return on_sheet(oval) }

  width = min(extent.length() * line_width_share, usual_width)
  on_sheet(Oval {
    center: start + extent / 2.0,
    length: extent.length(),
    width,
    angle: angle_of(extent),
  })
}

// A stroke's laps without its loose ends, since a pen seldom lifts just where it began.
fn loop_in(spots: [Spot]) -> List<Spot>? { until_closed((try until_closed(spots)).reversed()) }

// A stroke as far as where it best closes. It's none for a line, whose pen is always about as far
// from its start as the box around it is across.
fn until_closed(spots: [Spot]) -> List<Spot>? {
  var low = spots[0], high = spots[0], closes_at = 0, farthest_back = 0.0
  for i, spot in spots {
    low = low.min(spot)
    high = high.max(spot)
    back = (high - low).length() - (spot - spots[0]).length()
    if back > farthest_back {
      closes_at = i
      farthest_back = back
    }
  }

  if farthest_back > (high - low).length() * 0.2 { spots[..=closes_at] } else { none }
}

// Keeps an oval where it can be seen and picked up again.
pub fn on_sheet(oval: Oval) -> Oval {
  Oval {
    center: vec2(
      oval.center.x.clamp(-half_face, half_face),
      oval.center.y.clamp(-half_face, half_face),
    ),
    length: oval.length.clamp(narrowest, widest),
    width: oval.width.clamp(narrowest, widest),
    angle: oval.angle.floor_mod(180.0),
  }
}
