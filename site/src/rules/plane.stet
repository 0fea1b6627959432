// The cutting plane, and the side that its face is seen from.
import json { Json }
import vectors { vec2 }
import ./space { Point, Spot, compass, rotate, upright }

// The cut face is a square that reaches this far each way from its middle.
pub const half_face = 50.0

pub type Side = above | below
pub Side is Json

// `right` and `top` are the directions that someone on the viewing side would call so. The picture,
// its marks and the slice all take the viewing side from these two, so they can't disagree.
pub data Plane { center: Point, right: Point, top: Point }

// Makes a plane that starts level, is spun about the upright, and is then tilted about the level
// line that points to `hinge`. The angles are in degrees.
pub fn Plane.new(
  side: Side,
  tilt: F64 = 0.0,
  hinge: F64 = 0.0,
  spin: F64 = 0.0,
  height: F64 = 0.0,
) -> Plane {
  right = rotate(compass(spin), compass(hinge), tilt)
  top = rotate(compass(spin + 90.0), compass(hinge), tilt)
  Plane { center: upright * height, right: if side == :above { right } else { right * -1.0 }, top }
}

// The direction from the plane to whoever is looking at the cut face.
pub fn Plane.toward_viewer(self) -> Point { @right.cross(@top) }

// The plane after it has moved straight away from the viewer.
pub fn Plane.deeper(self, distance: F64) -> Plane {
  Plane { ..self, center: @center - @toward_viewer() * distance }
}

pub fn Plane.side(self) -> Side {
  if @toward_viewer().y >= 0.0 { :above } else { :below }
}

// How far the plane is from level, in degrees.
pub fn Plane.tilt(self) -> F64 { @slant_of(upright) }

// How far a direction of length 1 is from meeting the plane squarely, in degrees.
pub fn Plane.slant_of(self, direction: Point) -> F64 {
  min(direction.dot(@toward_viewer()).abs(), 1.0).acos().to_degrees()
}

// A point's distance from the plane, which is positive on the viewing side.
pub fn Plane.height_of(self, point: Point) -> F64 { (point - @center).dot(@toward_viewer()) }

pub fn Plane.point_at(self, spot: Spot) -> Point { @center + @right * spot.x - @top * spot.y }

pub fn Plane.spot_of(self, point: Point) -> Spot {
  vec2((point - @center).dot(@right), -(point - @center).dot(@top))
}
