import random
import vectors { vec3 }
import ./samples { column, egg }

test "each branch starts on an earlier tube, and is no thicker" (seed: u32) {
  var rng = random.new(seed)
  tubes = grow_vessel(edit rng, :artery, 3, 1.0).tubes
  expect tubes.map(tube => tube.is_branch) == [false, true, true, true]
  for i in 1..tubes.size {
    expect tubes[..i].any(
      parent => parent.path.has(tubes[i].path[0]) and parent.radius >= tubes[i].radius
    )
  }
}

test "a mass's axes are at right angles, longest first" (seed: u32) {
  var rng = random.new(seed)
  mass = grow_mass(edit rng, :node, upright).masses[0]
  expect mass.long.dot(mass.wide).abs()
      + mass.long.dot(mass.deep).abs()
      + mass.wide.dot(mass.deep).abs()
    < 1e-9
  expect mass.long.length() > mass.wide.length() > mass.deep.length()
}

test "structures need room" {
  artery = column(:artery, 0.0, 0.0, 5.0)
  expect has_room(Specimen { tubes: [artery, column(:vein, 12.1, 0.0, 5.0)] })
  expect not has_room(Specimen { tubes: [artery, column(:vein, 11.9, 0.0, 5.0)] })
  expect has_room(Specimen { tubes: [artery], masses: [egg(vec3(35.0, 0.0, 0.0))] })
  expect not has_room(Specimen { tubes: [artery], masses: [egg(vec3(24.0, 0.0, 0.0))] })
  expect not has_room(Specimen { masses: [egg(upright), egg(vec3(39.0, 0.0, 0.0))] })
}
