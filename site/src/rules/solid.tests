import vectors { vec3 }
import ./plain_solid { tissue_at }
import ./samples { column, egg, straight }

fn extent(specimen: Specimen, origin: Point, direction: Point) -> Text {
  spans = parts_of(specimen).filter_map(part => part.span(Ray { origin, direction }))
  enter = spans.map(span => span.enter).min() else return "missed"
  leave = spans.map(span => span.leave).max() else return "missed"
  "{enter.to_fixed(1)} to {leave.to_fixed(1)}"
}

test "a ray crosses a tube along a chord" {
  tube = Specimen { tubes: [column(:artery, 10.0, 0.0, 5.0)] }
  expect extent(tube, vec3(0.0, 1.0, 3.0), vec3(1.0, 0.0, 0.0)) == "6.0 to 14.0"
  expect extent(tube, vec3(0.0, 1.0, 5.1), vec3(1.0, 0.0, 0.0)) == "missed"
}

test "a tube's free ends are flat" {
  tube = Specimen { tubes: [column(:artery, 0.0, 0.0, 8.0)] }
  expect extent(tube, vec3(1.0, 0.0, 0.0), vec3(0.0, 1.0, 0.0)) == "-60.0 to 60.0"
  expect extent(tube, vec3(0.0, 61.0, 0.0), vec3(1.0, 0.0, 0.0)) == "missed"
}

test "a ray crosses a mass by its axes" {
  gland = Specimen { masses: [egg(vec3(5.0, 0.0, 0.0))] }
  expect extent(gland, vec3(0.0, 6.0, 0.0), vec3(1.0, 0.0, 0.0)) == "-11.0 to 21.0"
  expect extent(gland, vec3(5.0, 0.0, 0.0), vec3(0.0, 0.0, 1.0)) == "-15.0 to 15.0"
}

test "a span holds just the points that are inside" (from: (i8, i8, i8), toward: (i8, i8, i8)) {
  specimen = Specimen {
    tubes: [straight(:vein, vec3(-50.0, -70.0, 9.0), vec3(50.0, 70.0, -4.0), 6.1)],
    masses: [egg(vec3(14.3, -9.1, 3.7))],
  }

  direction = vec3(F64(toward.0), F64(toward.1), F64(toward.2)).normalize() else return
  ray = Ray { origin: vec3(F64(from.0), F64(from.1), F64(from.2)) / 9.0, direction }
  spans = parts_of(specimen).filter_map(part => part.span(ray))
  for step in -30..=30 {
    is_spanned = spans.any(span => span.enter <= F64(step) <= span.leave)
    expect is_spanned == (tissue_at(specimen, ray.at(F64(step))) is not none)
  }
}
