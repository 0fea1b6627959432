import vectors { vec3 }

test "seen from below, left and right change places and the top stays" {
  far_right = vec3(20.0, 0.0, -10.0)
  expect (Plane(:above).spot_of(far_right) - vec2(20.0, -10.0)).length() < 1e-9
  expect (Plane(:below).spot_of(far_right) - vec2(-20.0, -10.0)).length() < 1e-9
}

test "heights are positive on the viewing side" {
  expect Plane(:above, height: 2.0).height_of(upright * 7.0).is_near(5.0, 1e-9)
  expect Plane(:below, height: 2.0).height_of(upright * 7.0).is_near(-5.0, 1e-9)
}

test "a plane has the side and the tilt that it was made with" (
  side: Side,
  tilt: u8,
  hinge: u8,
  spin: u8,
) {
  plane = Plane(side, tilt: F64(tilt) / 3.0, hinge: F64(hinge) * 2.0, spin: F64(spin) * 2.0)
  expect plane.side() == side
  expect plane.tilt().is_near(F64(tilt) / 3.0, 1e-4)
  expect (plane.spot_of(plane.point_at(vec2(3.0, -8.0))) - vec2(3.0, -8.0)).length() < 1e-9
}
