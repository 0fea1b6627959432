// Where the specimen is seen from. There's no perspective, so sizes can be read off the picture.
import vectors { vec2, vec3 }
import ./plane { Plane }
import ./solid { Ray }
import ./space { Point, Spot, compass, rotate, upright }

// The angles are in degrees. The picture is a square that reaches `half_width` each way from
// `target`.
pub data Pose { yaw: F64, pitch: F64, roll: F64, half_width: F64, target: Point }
pub Pose is vector

pub const opening_pose = Pose {
  yaw: 0.0,
  pitch: 26.0,
  roll: 0.0,
  half_width: 80.0,
  target: vec3(0.0, 0.0, 0.0),
}

// A camera that faces a plane more squarely than this shows the slice almost as it is.
pub const nearly_square = 0.88

// The pose on a plane's viewing side, in which the cut face lies just as it does on the sheet.
pub fn Pose.facing(plane: Plane) -> Pose {
  toward = plane.toward_viewer()
  pitch = toward.y.atan2(toward.xz().length()).to_degrees()

  // From straight above or below, any yaw would do, so take the one that needs no roll.
  front = if toward.xz().length() < 1e-6 { plane.right.cross(upright) } else { toward }
  yaw = front.x.atan2(front.z).to_degrees()
  level = Camera(Pose { ..opening_pose, yaw, pitch })
  roll = plane.right.dot(level.up).atan2(plane.right.dot(level.right)).to_degrees()
  Pose { yaw, pitch, roll, half_width: 62.0, target: plane.center }
}

pub fn Pose.rotated(self, yaw: F64, pitch: F64) -> Pose {
  Pose {
    ..self,
    yaw: (@yaw + yaw + 180.0).floor_mod(360.0) - 180.0,
    pitch: (@pitch + pitch).clamp(-90.0, 90.0),
  }
}

// Until the cut is made, the specimen can only be rocked enough to show its depth. A move is
// refused if it would give the answer away, by going round the plane or looking squarely at it.
pub fn Pose.rocked(self, yaw: F64, pitch: F64, plane: Plane) -> Pose {
  spec before = Camera(self).facing(plane)
  spec after = Camera(result).facing(plane)
  claim identical(result, self) or 0.15 <= after * before.sign() <= 0.88

  pose = Pose {
    ..self,
    yaw: (@yaw + yaw).clamp(-45.0, 45.0),
    pitch: (@pitch + pitch).clamp(12.0, 45.0),
  }

  facing = Camera(pose).facing(plane) * Camera(self).facing(plane).sign()
  if 0.15 <= facing <= nearly_square { pose } else { self }
}

pub data Camera { target: Point, right: Point, up: Point, toward: Point, half_width: F64 }

pub fn Camera.new(pose: Pose) -> Camera {
  level_right = compass(pose.yaw)
  toward = rotate(compass(pose.yaw - 90.0), level_right, -pose.pitch)
  right = rotate(level_right, toward, pose.roll)
  Camera {
    target: pose.target,
    right,
    up: toward.cross(right),
    toward,
    half_width: pose.half_width,
  }
}

// Where a point is in the picture, from -1 to 1 each way, with y running down.
pub fn Camera.project(self, point: Point) -> Spot {
  vec2((point - @target).dot(@right), -(point - @target).dot(@up)) / @half_width
}

// The line of sight through a place in the picture.
pub fn Camera.ray(self, place: Spot) -> Ray {
  Ray {
    origin: @target + (@right * place.x - @up * place.y) * @half_width,
    direction: @toward * -1.0,
  }
}

// How squarely the camera sees a plane: 1 from its viewing side, 0 edge on, and -1 from behind.
pub fn Camera.facing(self, plane: Plane) -> F64 { @toward.dot(plane.toward_viewer()) }
