import ./plane { Side }

test "at first, what's right is right, and what's high or far is up" {
  camera = Camera(opening_pose)
  expect (camera.project(vec3(40.0, 0.0, 0.0)) - vec2(0.5, 0.0)).length() < 1e-9
  expect camera.project(upright).y < 0.0 and camera.project(vec3(0.0, 0.0, -1.0)).y < 0.0
  expect camera.facing(Plane(:above)) > 0.0 > camera.facing(Plane(:below))
}

test "facing a plane shows its face as the sheet does, however deep it has gone" (
  side: Side,
  tilt: u8,
  hinge: u8,
  spin: i8,
  depth: u8,
) {
  first = Plane(side, tilt: F64(tilt / 4), hinge: F64(hinge) * 2.0, spin: F64(spin), height: 7.0)
  for plane in [first, first.deeper(F64(depth))] {
    camera = Camera(Pose.facing(plane))
    spot = vec2(31.0, -12.0)
    expect (camera.project(plane.point_at(spot)) * camera.half_width - spot).length() < 1e-4
  }
}

test "rocking stops short of looking squarely at the glass, or along it" {
  toward = Plane(:above, tilt: 25.0)
  expect opening_pose.rocked(0.0, 10.0, toward).pitch == 36.0
  expect opening_pose.rocked(0.0, 11.0, toward) == opening_pose

  away = Plane(:below, tilt: -10.0)
  expect opening_pose.rocked(0.0, -7.0, away).pitch == 19.0
  expect opening_pose.rocked(0.0, -8.0, away) == opening_pose
}
