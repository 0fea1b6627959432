import vectors { vec3 }
import ./samples { column, egg }

fn is_set(specimen: Specimen, height: F64 = 0.0) -> Bool {
  Question.of(specimen, Plane(:above, height: height)) is not none
}

test "a grazing cut isn't set" {
  gland = Specimen { masses: [egg(vec3(0.0, 0.0, 0.0))] }
  expect is_set(gland) and not is_set(gland, height: 9.0)
}

test "shapes keep apart" {
  artery = column(:artery, 0.0, 0.0, 5.0)
  expect is_set(Specimen { tubes: [artery, column(:vein, 13.1, 0.0, 5.0)] })
  expect not is_set(Specimen { tubes: [artery, column(:vein, 12.9, 0.0, 5.0)] })
  expect not is_set(Specimen { tubes: [artery], masses: [egg(vec3(0.0, 0.0, 0.0))] })
}

test "shapes keep inside the face" {
  expect is_set(Specimen { tubes: [column(:duct, 0.0, -41.9, 5.0)] })
  expect not is_set(Specimen { tubes: [column(:duct, 0.0, -42.1, 5.0)] })
}
