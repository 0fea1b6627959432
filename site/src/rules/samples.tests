// Simple solids whose slices can be worked out by hand, and a plain model of what is inside one.
import vectors { vec2, vec3 }
import ./drawing { Shape }
import ./oval { Oval }
import ./slice { Section }
import ./space { Point, Spot }
import ./specimen { Mass, Specimen, Tissue, Tube }

pub fn straight(tissue: Tissue, from: Point, to: Point, radius: F64) -> Tube {
  Tube { tissue, path: List.filled_by(21, i => from.mix(to, F64(i) / 20.0)), radius }
}

// An upright tube, 120 long.
pub fn column(tissue: Tissue, x: F64, z: F64, radius: F64) -> Tube {
  straight(tissue, vec3(x, -60.0, z), vec3(x, 60.0, z), radius)
}

// A gland that reaches 20 along x, 10 along y and 15 along z.
pub fn egg(center: Point) -> Mass {
  Mass {
    tissue: :gland,
    center,
    long: vec3(20.0, 0.0, 0.0),
    wide: vec3(0.0, 10.0, 0.0),
    deep: vec3(0.0, 0.0, 15.0),
  }
}

pub fn circle(tissue: Tissue, x: F64, y: F64, across: F64 = 10.0) -> Shape {
  Shape { tissue, oval: Oval { center: vec2(x, y), length: across, width: across } }
}

// A true shape that wasn't cut from anything, and so has no outline.
pub fn section_like(shape: Shape) -> Section {
  Section { tissue: shape.tissue, source: :mass, outline: [], oval: shape.oval }
}

// The tissue at a point, found by distances alone. It leaves the ends of tubes round.
pub fn tissue_at(specimen: Specimen, point: Point) -> Tissue? {
  for tube in specimen.tubes {
    for i in 1..tube.path.size {
      (from, step) = (tube.path[i - 1], tube.path[i] - tube.path[i - 1])
      along = ((point - from).dot(step) / step.dot(step)).clamp(0.0, 1.0)
      if (from + step * along - point).length() <= tube.radius { return tube.tissue }
    }
  }

  for mass in specimen.masses {
    shares = [mass.long, mass.wide, mass.deep].map(
      axis => ((point - mass.center).dot(axis) / axis.dot(axis)).powi(2)
    )
    if shares[0] + shares[1] + shares[2] <= 1.0 { return mass.tissue }
  }

  none
}

// This is the even-odd rule.
pub fn is_inside(outline: [Spot], spot: Spot) -> Bool {
  var crossings = 0
  for i, a in outline {
    b = outline[(i + 1) % outline.size]
    if (a.y > spot.y) != (b.y > spot.y)
        and spot.x < a.x + (b.x - a.x) * (spot.y - a.y) / (b.y - a.y) {
      crossings += 1
    }
  }

  crossings % 2 == 1
}
