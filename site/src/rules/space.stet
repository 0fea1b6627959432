// Points and directions. Every length in the program is in millimeters.
import vectors { Vec2, Vec3, vec2, vec3 }

// A point or a direction around the specimen, which stands upright along y.
pub type Point = Vec3<F64>

// A point on the cut face, measured from its middle. As in SVG, x runs right and y runs down.
pub type Spot = Vec2<F64>

pub const upright: Point = vec3(0.0, 1.0, 0.0)

// The direction on the cut face that is this far clockwise from the right.
pub fn heading(degrees: F64) -> Spot {
  vec2(degrees.to_radians().cos(), degrees.to_radians().sin())
}

pub fn angle_of(direction: Spot) -> F64 { direction.y.atan2(direction.x).to_degrees() }

// The level direction that is this far counterclockwise from x, as seen from above.
pub fn compass(degrees: F64) -> Point { rotate(vec3(1.0, 0.0, 0.0), upright, degrees) }

// Turns a point counterclockwise, as seen from the tip of an axis of length 1.
pub fn rotate(point: Point, axis: Point, degrees: F64) -> Point {
  turn = heading(degrees)
  point * turn.x + axis.cross(point) * turn.y + axis * (axis.dot(point) * (1.0 - turn.x))
}

expect (compass(90.0) - vec3(0.0, 0.0, -1.0)).length() < 1e-9
