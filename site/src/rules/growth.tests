import random
import vectors { vec3 }
import ./samples { column, egg }

test "each branch starts on an earlier tube, and is no thicker" (seed: u32) {
  var rng = random.new(seed)
  tubes = grow_vessel(edit rng, :artery, 3, 1.0).tubes
  expect tubes.map(tube => tube.is_branch) == [false, true, true, true]
  for i in 1..tubes.size {
    expect tubes[..i].any(
      parent => parent.path.has(tubes[i].path[0]) and parent.radius >= tubes[i].radius
    )
  }
}

test "a mass's axes are at right angles, longest first" (seed: u32) {
  var rng = random.new(seed)
  mass = grow_mass(edit rng, :node, upright).masses[0]
  expect mass.long.dot(mass.wide).abs()
      + mass.long.dot(mass.deep).abs()
      + mass.wide.dot(mass.deep).abs()
    < 1e-9
  expect mass.long.length() > mass.wide.length() > mass.deep.length()
}

test "a mass reaches as far as the farthest point of its surface" (seed: u32, tilt: u8) {
  var rng = random.new(seed)
  mass = grow_mass(edit rng, :gland, upright).masses[0]
  direction = rotate(upright, compass(30.0), F64(tilt))
  var farthest = 0.0
  for around in 0..360 by 5 {
    for down in 0..=180 by 5 {
      on_ball = rotate(upright, compass(F64(around)), F64(down))
      on_mass = mass.long * on_ball.x + mass.wide * on_ball.y + mass.deep * on_ball.z
      farthest = max(farthest, on_mass.dot(direction))
    }
  }

  expect (mass.reach(direction) - farthest).abs() < 0.1
}

test "structures need room" {
  artery = column(:artery, 0.0, 0.0, 5.0)
  expect has_room(Specimen { tubes: [artery, column(:vein, 12.1, 0.0, 5.0)] })
  expect not has_room(Specimen { tubes: [artery, column(:vein, 11.9, 0.0, 5.0)] })
  expect has_room(Specimen { tubes: [artery], masses: [egg(vec3(35.0, 0.0, 0.0))] })
  expect not has_room(Specimen { tubes: [artery], masses: [egg(vec3(24.0, 0.0, 0.0))] })
  expect not has_room(Specimen { masses: [egg(upright), egg(vec3(39.0, 0.0, 0.0))] })
}
