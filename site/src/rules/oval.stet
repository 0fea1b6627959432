// An ellipse on the cut face. Drawn shapes are ovals, and true ones are compared as ovals.
import json { Json }
import vectors { vec2 }
import ./space { Spot, angle_of, heading }

// `length` is the whole way across, along the line that is `angle` degrees clockwise from the
// right, and `width` is the whole way across that line. Either may be the greater.
pub data Oval { center: Spot, length: F64, width: F64, angle: F64 = 0.0 }
pub Oval is Json

// The longest way across over the shortest, which is 1 for a circle.
pub fn Oval.elongation(self) -> F64 { max(@length, @width) / min(@length, @width) }

// The diameter of a circle with the same area.
pub fn Oval.size(self) -> F64 { (@length * @width).sqrt() }

// The angle between two ovals' longest lines, from 0 to 90 degrees.
pub fn Oval.turn_from(self, other: Oval) -> F64 {
  turn = (@long_angle() - other.long_angle()).floor_mod(180.0)
  min(turn, 180.0 - turn)
}

fn Oval.long_angle(self) -> F64 {
  if @length >= @width { @angle } else { @angle + 90.0 }
}

pub fn Oval.contains(self, spot: Spot) -> Bool {
  offset = (spot - @center).rotate(heading(-@angle))
  vec2(offset.x / @length, offset.y / @width).length() <= 0.5
}

// The oval that has the same center and spread as the area inside an outline, which may run either
// way round. It's none if the outline encloses less than a square millimeter.
pub fn Oval.fitted_to(outline: [Spot]) -> Oval? {
  var area = 0.0, sum = vec2(0.0, 0.0), squares = vec2(0.0, 0.0), products = 0.0
  for i, a in outline {
    // These are the integrals over the triangle that one edge makes with the origin.
    b = outline[(i + 1) % outline.size]
    triangle = a.cross(b) / 2.0
    area += triangle
    sum += (a + b) * (triangle / 3.0)
    squares += (a * a + a * b + b * b) * (triangle / 6.0)
    products += (a.x * a.y + b.x * b.y + (a.x + b.x) * (a.y + b.y)) * triangle / 12.0
  }

  if area.abs() < 1.0 { return none }
  center = sum / area
  with_spread(center, squares / area - center * center, products / area - center.x * center.y)
}

// An ellipse is four standard deviations across, each way.
fn with_spread(center: Spot, variance: Spot, covariance: F64) -> Oval? {
  mean = (variance.x + variance.y) / 2.0
  lean = vec2((variance.x - variance.y) / 2.0, covariance)
  if mean <= lean.length() { return none }

  Oval {
    center,
    length: 4.0 * (mean + lean.length()).sqrt(),
    width: 4.0 * (mean - lean.length()).sqrt(),
    angle: angle_of(lean) / 2.0,
  }
}
