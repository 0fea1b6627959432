// Invents vessels and masses at random. Nothing here knows whether they make a fair question.
import random { Rng }
import ./space { Point, compass, rotate, upright }
import ./specimen { Mass, Specimen, Tissue, Tube }

// A trunk reaches this far above and below the middle of the specimen.
const half_height = 56.0

const rod_length = 5.0

// Structures that aren't joined keep this far apart.
const elbow_room = 2.0

pub fn between(edit rng: Rng, low: F64, high: F64) -> F64 { low + (high - low) * rng.float() }

// A trunk that runs the height of the specimen, and then its branches. With a `bend` of 0 the trunk
// is straight and upright, and with 1 it leans and winds.
pub fn grow_vessel(edit rng: Rng, tissue: Tissue, branches: Int, bend: F64) -> Specimen {
  middle = sideways(edit rng, 38.0)
  flow = upright * if rng.chance(0.7) { 1.0 } else { -1.0 }
  reach = flow * half_height + sideways(edit rng, 20.0 * bend)
  path = curve(
    middle - reach,
    middle - reach / 3.0 + sideways(edit rng, 26.0 * bend),
    middle + reach / 3.0 + sideways(edit rng, 26.0 * bend),
    middle + reach,
  )

  var tubes: List<Tube> = [Tube { tissue, path, radius: between(edit rng, 5.0, 8.0) }]
  for _ in 0..branches {
    parent = if rng.chance(0.6) { 0 } else { rng.below(tubes.size) }
    tubes.push(grow_branch(edit rng, tubes[parent], flow))
  }

  Specimen { tubes }
}

// A branch sets off at an angle to its parent, and then curves back toward the flow.
fn grow_branch(edit rng: Rng, parent: Tube, flow: Point) -> Tube {
  at = rng.between(2, parent.path.size * 3 / 5)
  root = parent.path[at]
  outward = compass(between(edit rng, 0.0, 360.0))
  rise = max(half_height * between(edit rng, 0.7, 1.0) - root.dot(flow), 25.0)
  tip = root + flow * rise + outward * between(edit rng, 24.0, 42.0)
  path = curve(
    root,
    root + parent.direction_at(at) * (rise / 5.0) + outward * 14.0,
    tip - flow * (rise / 2.5) - outward * 4.0 + sideways(edit rng, rise / 8.0),
    tip,
  )

  radius = max(parent.radius * between(edit rng, 0.62, 0.8), 3.4)
  Tube { tissue: parent.tissue, path, radius, is_branch: true }
}

pub fn grow_mass(edit rng: Rng, tissue: Tissue, center: Point) -> Specimen {
  size = if tissue == :gland { between(edit rng, 13.0, 17.0) } else { between(edit rng, 9.0, 11.5) }
  wide = compass(between(edit rng, 0.0, 360.0))
  long = rotate(upright, wide, between(edit rng, -60.0, 60.0))
  mass = Mass {
    tissue,
    center,
    long: long * (size * between(edit rng, 1.3, 1.7)),
    wide: wide * size,
    deep: long.cross(wide) * (size * between(edit rng, 0.75, 0.95)),
  }

  Specimen { masses: [mass] }
}

// Whether nothing in the specimen runs into anything else, except where a branch leaves its parent.
pub fn has_room(specimen: Specimen) -> Bool {
  for i, tube in specimen.tubes {
    if specimen.tubes[..i].any(older => tubes_touch(older, tube)) { return false }
    if specimen.masses.any(mass => tube.path.any(point => mass_touches(mass, point, tube.radius))) {
      return false
    }
  }

  for i, mass in specimen.masses {
    if specimen.masses[..i].any(older => mass_touches(older, mass.center, mass.long.length())) {
      return false
    }
  }

  true
}

fn tubes_touch(older: Tube, newer: Tube) -> Bool {
  // A branch has its first 25 mm in which to get clear of its own vessel.
  from = if older.tissue == newer.tissue { min(5, newer.path.size) } else { 0 }
  apart = older.radius + newer.radius + elbow_room
  newer.path[from..].any(point => older.path.any(other => (point - other).length() < apart))
}

// This errs toward saying that a ball touches, since it measures by the mass's shortest axis.
fn mass_touches(mass: Mass, center: Point, radius: F64) -> Bool {
  (mass.in_own_axes(center - mass.center).length() - 1.0) * mass.deep.length() < radius + elbow_room
}

// A level offset, anywhere in a disc.
fn sideways(edit rng: Rng, farthest: F64) -> Point {
  direction = compass(between(edit rng, 0.0, 360.0))
  direction * (farthest * rng.float().sqrt())
}

// Points along a cubic Bézier curve.
fn curve(a: Point, b: Point, c: Point, d: Point) -> List<Point> {
  rods = ((d - a).length() / rod_length).to_int_clamped(10, 30)
  List.filled_by(rods + 1, i => {
    t = F64(i) / F64(rods)
    middle = b.mix(c, t)
    a.mix(b, t).mix(middle, t).mix(middle.mix(c.mix(d, t), t), t)
  })
}
