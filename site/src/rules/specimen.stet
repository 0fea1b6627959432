// An invented specimen, which is made of tubes and rounded masses.
import json { Json }
import vectors { vec3 }
import ./space { Point }

// The labels. A specimen has at most one structure of each tissue, though a vessel may branch.
pub table Tissue | label: Str | is_hollow: Bool {
  artery         | "Artery"   | true
  vein           | "Vein"     | true
  duct           | "Duct"     | true
  gland          | "Gland"    | false
  node           | "Node"     | false
}

pub Tissue is Json

// A tube is all that lies within `radius` of its path, trimmed flat at each free end. A branch's
// path starts inside the tube that it leaves.
pub data Tube { tissue: Tissue, path: List<Point>, radius: F64, is_branch: Bool = false }

// A mass is an ellipsoid. Its three axes are at right angles, and each reaches from the center to
// the surface.
pub data Mass { tissue: Tissue, center: Point, long: Point, wide: Point, deep: Point }

pub data Specimen { tubes: List<Tube> = [], masses: List<Mass> = [] }

pub fn Specimen.joined(self, other: Specimen) -> Specimen {
  Specimen { tubes: (copy @tubes) + other.tubes, masses: (copy @masses) + other.masses }
}

// The tissues that are in the specimen, whether or not a cut meets them.
pub fn Specimen.tissues(self) -> List<Tissue> {
  Tissue.all.filter(
    tissue => @tubes.any(tube => tube.tissue == tissue)
      or @masses.any(mass => mass.tissue == tissue)
  )
}

// The way that the tube runs at one point of its path.
pub fn Tube.direction_at(self, index: Int) -> Point {
  (@path[min(index + 1, @path.size - 1)] - @path[max(index - 1, 0)]).normalize_or_zero()
}

// Measures an offset in the mass's own axes, in which the mass is a ball of radius 1.
pub fn Mass.in_own_axes(self, offset: Point) -> Point {
  vec3(
    offset.dot(@long) / @long.length_squared(),
    offset.dot(@wide) / @wide.length_squared(),
    offset.dot(@deep) / @deep.length_squared(),
  )
}

// How far the mass reaches from its center, along a direction of length 1.
pub fn Mass.reach(self, direction: Point) -> F64 {
  vec3(direction.dot(@long), direction.dot(@wide), direction.dot(@deep)).length()
}

// The offset from the center to the point that reaches that far.
pub fn Mass.to_summit(self, direction: Point) -> Point {
  (@long * @long.dot(direction) + @wide * @wide.dot(direction) + @deep * @deep.dot(direction))
    / @reach(direction)
}
