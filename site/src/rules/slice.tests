import vectors { vec3 }
import ./samples { arch, column, egg }

fn measured(specimen: Specimen, plane: Plane) -> List<Text> {
  slice(specimen, plane).map(section => {
    oval = section.oval
    (x, y) = (oval.center.x.round().to_int_clamped(), oval.center.y.round().to_int_clamped())
    "{section.tissue.name} at {x}, {y}: {oval.length.to_fixed(1)} by {oval.width.to_fixed(1)}"
  })
}

test "a square cut of a tube is a circle, on the other hand from below" {
  specimen = Specimen { tubes: [column(:artery, 20.0, -10.0, 5.0)] }
  expect measured(specimen, Plane(:above)) == ["artery at 20, -10: 10.0 by 10.0"]
  expect measured(specimen, Plane(:below)) == ["artery at -20, -10: 10.0 by 10.0"]
}

test "a cut at 60 degrees is twice as long as it's wide, across the hinge" {
  specimen = Specimen { tubes: [column(:vein, 20.0, -10.0, 5.0)] }
  plane = Plane(:above, tilt: 60.0)
  expect measured(specimen, plane) == ["vein at 20, -20: 20.0 by 10.0"]

  section = slice(specimen, plane)[0]
  expect section.oval.angle.abs().is_near(90.0, 0.01)
  expect section.source is :tube(slant, false) and slant.is_near(60.0, 0.01)
}

test "a tube that arches back is cut twice" {
  expect measured(arch(), Plane(:above))
    == ["duct at -15, 0: 8.5 by 8.0", "duct at 15, 0: 8.5 by 8.0"]
  expect measured(arch(), Plane(:above, height: 50.0)) == []
}

test "a mass's cut shrinks away from its middle" {
  specimen = Specimen { masses: [egg(vec3(5.0, 0.0, 8.0))] }
  expect measured(specimen, Plane(:above)) == ["gland at 5, 8: 40.0 by 30.0"]
  expect measured(specimen, Plane(:above, height: 6.0)) == ["gland at 5, 8: 32.0 by 24.0"]
  expect measured(specimen, Plane(:above, height: 11.0)) == []
}
