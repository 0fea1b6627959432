// A slow, plain model of what's inside a solid or an outline, which uses no rays.
import ./space { Point, Spot }
import ./specimen { Specimen, Tissue }

// The tissue at a point, found by distances alone. It leaves the ends of tubes round.
pub fn tissue_at(specimen: Specimen, point: Point) -> Tissue? {
  for tube in specimen.tubes {
    for i in 1..tube.path.size {
      (from, step) = (tube.path[i - 1], tube.path[i] - tube.path[i - 1])
      along = ((point - from).dot(step) / step.dot(step)).clamp(0.0, 1.0)
      if (from + step * along - point).length() <= tube.radius { return tube.tissue }
    }
  }

  for mass in specimen.masses {
    shares = [mass.long, mass.wide, mass.deep].map(
      axis => ((point - mass.center).dot(axis) / axis.dot(axis)).powi(2)
    )
    if shares[0] + shares[1] + shares[2] <= 1.0 { return mass.tissue }
  }

  none
}

// This is the even-odd rule.
pub fn is_inside(outline: [Spot], spot: Spot) -> Bool {
  var crossings = 0
  for i, a in outline {
    b = outline[(i + 1) % outline.size]
    if (a.y > spot.y) != (b.y > spot.y)
        and spot.x < a.x + (b.x - a.x) * (spot.y - a.y) / (b.y - a.y) {
      crossings += 1
    }
  }

  crossings % 2 == 1
}
