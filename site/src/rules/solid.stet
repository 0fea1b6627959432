// The specimen as convex parts that a ray can be sent through. The picture and the true slice are
// both made by `Part.span`, so there is only one account of where the solid is.
import ./space { Point }
import ./specimen { Mass, Specimen, Tissue, Tube }

// A whole line, whose direction has length 1. Distances behind its origin are negative.
pub data Ray { origin: Point, direction: Point }

// The distances along a ray at which it goes into something and comes out again.
pub data Span { enter: F64, leave: F64 }

// A flat cut that removes everything on its `outward` side.
pub data Trim { point: Point, outward: Point }

// One straight piece of a tube, with round ends. It knows which way the tube runs at each of them,
// so that a row of rods can be shaded as one smooth curve.
pub data Rod {
  tissue: Tissue,
  start: Point,
  end: Point,
  radius: F64,
  start_direction: Point,
  end_direction: Point,
  trim: Trim?,
}

pub type Part = rod(Rod) | mass(Mass)

pub fn Ray.at(self, distance: F64) -> Point { @origin + @direction * distance }

pub fn parts_of(specimen: Specimen) -> List<Part> {
  specimen.tubes.flat_map(rods_of) + specimen.masses.map(mass => Part.mass(mass))
}

pub fn rods_of(tube: Tube) -> List<Part> {
  List.filled_by(max(tube.path.size - 1, 0), i => Part.rod(Rod {
    tissue: tube.tissue,
    start: tube.path[i],
    end: tube.path[i + 1],
    radius: tube.radius,
    start_direction: tube.direction_at(i),
    end_direction: tube.direction_at(i + 1),
    trim: trim_for(tube, i),
  }))
}

// Every rod that is near enough to bulge past a free end of its tube is trimmed there.
fn trim_for(tube: Tube, rod: Int) -> Trim? {
  last = tube.path.size - 1
  if (tube.path[last] - tube.path[rod + 1]).length() <= tube.radius {
    return Trim { point: tube.path[last], outward: tube.direction_at(last) }
  }

  if tube.is_branch or (tube.path[0] - tube.path[rod]).length() > tube.radius { return none }
  Trim { point: tube.path[0], outward: tube.direction_at(0) * -1.0 }
}

pub fn Part.tissue(self) -> Tissue {
  match self {
    :rod(rod) => rod.tissue
    :mass(mass) => mass.tissue
  }
}

// Where the ray is inside the part, or none if it misses.
pub fn Part.span(self, ray: Ray) -> Span? {
  match self {
    :rod(rod) => rod.span(ray)
    :mass(mass) =>
      within(mass.in_own_axes(ray.origin - mass.center), mass.in_own_axes(ray.direction), 1.0)
  }
}

// What a flat cut leaves of a span.
pub fn Span.trimmed(self, ray: Ray, trim: Trim) -> Span? {
  height = (ray.origin - trim.point).dot(trim.outward)
  climb = ray.direction.dot(trim.outward)
  if climb == 0.0 {
    return if height <= 0.0 { self } else { none }
  }

  crossing = -height / climb
  enter = if climb < 0.0 { max(@enter, crossing) } else { @enter }
  leave = if climb > 0.0 { min(@leave, crossing) } else { @leave }
  if enter <= leave { Span { enter, leave } } else { none }
}

// The point of the rod's center line that is nearest to `point`.
pub fn Rod.nearest(self, point: Point) -> Point {
  @start.mix(@end, @fraction_along(point).clamp(0.0, 1.0))
}

fn Rod.fraction_along(self, point: Point) -> F64 {
  (point - @start).dot(@end - @start) / (@end - @start).length_squared()
}

// A rod is the trail of a moving ball. The ray goes in through the ball that is nearest to where it
// would enter an endless cylinder, and likewise on the way out.
fn Rod.span(self, ray: Ray) -> Span? {
  (way_in, way_out) = try @balls_met_by(ray)
  first = try within(ray.origin - way_in, ray.direction, @radius)
  last = try within(ray.origin - way_out, ray.direction, @radius)
  whole = Span { enter: min(first.enter, last.enter), leave: max(first.leave, last.leave) }
  if @trim is some(trim) { whole.trimmed(ray, trim) } else { whole }
}

fn Rod.balls_met_by(self, ray: Ray) -> (Point, Point)? {
  axis = (@end - @start) / (@end - @start).length()
  drift = ray.direction.cross(axis)
  if drift.length_squared() < 1e-12 { return (@start, @end) }

  cylinder = try within((ray.origin - @start).cross(axis), drift, @radius)
  (@nearest(ray.at(cylinder.enter)), @nearest(ray.at(cylinder.leave)))
}

// The values of t for which `offset + step * t` is no longer than `radius`.
fn within(offset: Point, step: Point, radius: F64) -> Span? {
  middle = -offset.dot(step) / step.length_squared()
  room = radius * radius - (offset + step * middle).length_squared()
  if room < 0.0 { return none }

  half = (room / step.length_squared()).sqrt()
  Span { enter: middle - half, leave: middle + half }
}
