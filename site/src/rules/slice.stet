// The true slice: the shapes that a plane makes in a specimen, as seen from its viewing side.
import json { Json }
import ./oval { Oval }
import ./plane { Plane }
import ./solid { Part, Ray, rods_of }
import ./space { Point, Spot, heading }
import ./specimen { Mass, Specimen, Tissue, Tube }

const outline_points = 120

// What a shape was cut from. `slant` is how many degrees the tube is from meeting the plane
// squarely.
pub type Source = tube(slant: F64, is_branch: Bool) | mass
pub Source is Json

// One shape on the cut face. `oval` is the nearest ellipse to its outline.
pub data Section { tissue: Tissue, source: Source, outline: List<Spot>, oval: Oval }
pub Section is Json

// The outline, made larger or smaller about its center.
pub fn Section.outline_scaled(self, scale: F64) -> List<Spot> {
  @outline.map(spot => @oval.center.mix(spot, scale))
}

// Once a vessel has forked, each of its limbs counts as a branch.
pub fn Section.is_limb_among(self, sections: [Section]) -> Bool {
  sections.any(other => other.tissue == @tissue and other.source is :tube(_, true))
}

// There's one shape for each time that a tube passes through the plane, and one for each mass that
// the plane cuts. That's the whole slice only if the cut is clean, as graze.stet defines it.
pub fn slice(specimen: Specimen, plane: Plane) -> List<Section> {
  specimen.tubes.flat_map(tube => tube_sections(tube, plane))
    + specimen.masses.filter_map(mass => mass_section(mass, plane))
}

fn tube_sections(tube: Tube, plane: Plane) -> List<Section> {
  var sections = List<Section>()
  for i in 1..tube.path.size {
    (start, end) = (tube.path[i - 1], tube.path[i])
    (before, after) = (plane.height_of(start), plane.height_of(end))
    if (before < 0.0) == (after < 0.0) { continue }

    outline =
      trace_outline(rods_near(tube, plane), plane, start.mix(end, before / (before - after)))
    source = Source.tube(plane.slant_of((end - start).normalize_or_zero()), tube.is_branch)
    if section_of(tube.tissue, source, outline) is some(section) { sections.push(section) }
  }

  sections
}

// A ray along the plane can only meet these. Leaving out the rest makes a slice much quicker, and
// the search for a specimen takes hundreds of slices.
fn rods_near(tube: Tube, plane: Plane) -> List<Part> {
  rods_of(tube).filter(part => {
    :rod(rod) = part else panic("a tube has only rods")
    (before, after) = (plane.height_of(rod.start), plane.height_of(rod.end))
    min(before, after) <= rod.radius and max(before, after) >= -rod.radius
  })
}

fn mass_section(mass: Mass, plane: Plane) -> Section? {
  normal = plane.toward_viewer()
  (height, reach) = (plane.height_of(mass.center), mass.reach(normal))
  if height.abs() >= reach { return none }

  // Parallel cuts have their middles on the line from the center to the mass's highest point.
  middle = mass.center - mass.to_summit(normal) * (height / reach)
  section_of(mass.tissue, :mass, trace_outline([Part.mass(mass)], plane, middle))
}

fn section_of(tissue: Tissue, source: Source, outline: [Spot]) -> Section? {
  Section { tissue, source, outline, oval: try Oval.fitted_to(outline) }
}

// Sends rays along the plane from a point that's inside the parts, and notes where each gets out.
fn trace_outline(parts: [Part], plane: Plane, inside: Point) -> List<Spot> {
  List.filled_by(outline_points, i => {
    direction = plane.point_at(heading(360.0 * F64(i) / F64(outline_points))) - plane.center
    ray = Ray { origin: inside, direction }
    plane.spot_of(ray.at(way_out(parts, ray)))
  })
}

fn way_out(parts: [Part], ray: Ray) -> F64 {
  var distance = 0.0
  for span in parts.filter_map(part => part.span(ray)).sorted_by(span => span.enter) {
    if span.enter <= distance { distance = max(distance, span.leave) }
  }

  distance
}
