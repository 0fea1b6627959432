import vectors { vec3 }
import ./samples { arch, column, egg }

fn is_clean_at(specimen: Specimen, height: F64) -> Bool {
  is_clean_cut(specimen, Plane(:above, height: height))
}

test "a mass is cut well inside, or missed by 3 mm" {
  gland = Specimen { masses: [egg(vec3(0.0, 0.0, 0.0))] }
  expect [0.0, 6.9, -6.9, 13.1, -13.1].all(height => is_clean_at(gland, height))
  expect not [7.1, -7.1, 10.0, 12.9, -12.9].any(height => is_clean_at(gland, height))
}

test "a tube's end is never nicked" {
  tube = Specimen { tubes: [column(:vein, 0.0, 0.0, 5.0)] }
  expect [0.0, 51.9, 68.1, -68.1].all(height => is_clean_at(tube, height))
  expect not [52.1, 60.0, 67.9, -59.0].any(height => is_clean_at(tube, height))
}

test "a tube is never cut nearly along its length" {
  tube = Specimen { tubes: [column(:vein, 0.0, 0.0, 5.0)] }
  expect is_clean_cut(tube, Plane(:above, tilt: 69.0))
  expect not is_clean_cut(tube, Plane(:above, tilt: 70.0))
}

test "the top of an arch is never skimmed" {
  expect is_clean_at(arch(), 32.9) and is_clean_at(arch(), 47.1)
  expect not [33.1, 40.0, 46.9].any(height => is_clean_at(arch(), height))
}

// The tube's radius is 4, and its points are `stride` apart on the level.
fn is_clean_through(heights: [F64], stride: F64 = 5.0) -> Bool {
  path = List.filled_by(heights.size, i => vec3(F64(i) * stride, heights[i], 0.0))
  is_clean_at(Specimen { tubes: [Tube { tissue: :duct, path, radius: 4.0 }] }, 0.0)
}

test "a tube never levels off or wavers near the plane" {
  expect is_clean_through([-20.0, -5.0, 5.0, 20.0])
  expect is_clean_through([-20.0, -7.1, -7.1, -20.0])
  expect not is_clean_through([-20.0, -5.0, -5.0, -20.0])
  expect not is_clean_through([20.0, 5.0, 5.0, 20.0])
  expect not is_clean_through([-20.0, -5.0, -5.0, 20.0])
  expect not is_clean_through([-20.0, 3.0, -3.0, 20.0])
}

test "a long piece can't skim the plane between two points that are clear of it" {
  expect is_clean_through([-8.0, 8.0], stride: 42.0)
  expect not is_clean_through([-8.0, 8.0], stride: 44.0)
}
