// A cut that barely grazes a structure can't be judged by eye, so it's never set. A cut is clean if
// it plainly misses each structure, or plainly goes through it.
import ./plane { Plane }
import ./specimen { Mass, Specimen, Tube }

// A miss has to be by this much.
const clearance = 3.0

// A cut through a mass may be this far from its center, as a share of the way to its surface.
const farthest_cut = 0.7

// Near the plane, a tube has to climb this much for each millimeter of its length. That's a slant
// of about 70 degrees at most.
const least_climb = 0.35

pub fn is_clean_cut(specimen: Specimen, plane: Plane) -> Bool {
  specimen.tubes.all(tube => cuts_tube_cleanly(tube, plane))
    and specimen.masses.all(mass => cuts_mass_cleanly(mass, plane))
}

fn cuts_mass_cleanly(mass: Mass, plane: Plane) -> Bool {
  distance = plane.height_of(mass.center).abs()
  reach = mass.reach(plane.toward_viewer())
  distance <= reach * farthest_cut or distance >= reach + clearance
}

fn cuts_tube_cleanly(tube: Tube, plane: Plane) -> Bool {
  heights = tube.path.map(point => plane.height_of(point))
  near = tube.radius + clearance
  if not passes_through(heights, near) { return false }

  for i in 1..heights.size {
    (before, after) = (heights[i - 1], heights[i])
    is_clear = min(before, after) >= near or max(before, after) <= -near
    is_steep = (after - before).abs() >= (tube.path[i] - tube.path[i - 1]).length() * least_climb
    if not is_clear and not is_steep { return false }
  }

  true
}

// Whether a path with these heights keeps on rising, or keeps on falling, wherever it's near 0.
fn passes_through(heights: [F64], near: F64) -> Bool {
  for i, height in heights {
    if height.abs() >= near { continue }
    if i == 0 or i == heights.size - 1 { return false }

    (before, after) = (heights[i - 1], heights[i + 1])
    if not (before < height < after or before > height > after) { return false }
  }

  true
}

// The rest says what a student must never be shown, with its own numbers.

// No tube ends within 3 mm of the plane, or comes that near only to level off or turn back.
pub proof fn no_tube_is_grazed(specimen: Specimen, plane: Plane, which: Int, at: Int) {
  require is_clean_cut(specimen, plane)
  require 0 <= which < specimen.tubes.size and 0 <= at < specimen.tubes[which].path.size

  spec path = specimen.tubes[which].path
  spec height = plane.height_of(path[at])
  claim if height.abs() < specimen.tubes[which].radius + 3.0 {
    0 < at < path.size - 1
      and (plane.height_of(path[at - 1]) < height < plane.height_of(path[at + 1])
        or plane.height_of(path[at - 1]) > height > plane.height_of(path[at + 1]))
  }
}

// No tube skims the plane between two of its points. A straight piece of it either stays 3 mm clear
// on one side, or climbs 0.35 mm for each millimeter of its length.
pub proof fn no_tube_is_skimmed(specimen: Specimen, plane: Plane, which: Int, at: Int) {
  require is_clean_cut(specimen, plane)
  require 0 <= which < specimen.tubes.size and 0 < at < specimen.tubes[which].path.size

  spec tube = specimen.tubes[which]
  spec from = plane.height_of(tube.path[at - 1])
  spec to = plane.height_of(tube.path[at])
  spec clear = tube.radius + 3.0
  claim (from >= clear and to >= clear)
    or (from <= -clear and to <= -clear)
    or (to - from).abs() >= (tube.path[at] - tube.path[at - 1]).length() * 0.35
}

// No mass is missed by less than 3 mm, or cut in the last 30% of the way out from its center.
pub proof fn no_mass_is_grazed(specimen: Specimen, plane: Plane) {
  require is_clean_cut(specimen, plane)

  claim every mass in specimen.masses {
    reach = mass.reach(plane.toward_viewer())
    not (reach * 0.7 < plane.height_of(mass.center).abs() < reach + 3.0)
  }
}
