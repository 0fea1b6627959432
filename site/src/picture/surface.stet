// What the solid is like at a point where a ray has met it.
import ../rules/solid { Part, Rod, Trim }
import ../rules/space { Point }
import ../rules/specimen { Mass, Tissue }
import ./scene { Scene }

// Engravers show form by lines that run round it. These are about this far apart.
const contour_spacing = 1.6

// On skin, `contour` goes up by 1 from each of those lines to the next. On a flat cut, `outness`
// runs from 0 in the middle of the structure to 1 at its skin.
pub type Surface = skin(normal: Point, contour: F64) | cut(normal: Point, outness: F64)

pub fn surface_at(scene: Scene, part: Part, point: Point) -> Surface {
  if lies_on(scene.blade, point) {
    return :cut(scene.blade.outward, outness(scene, part.tissue(), point))
  }

  match part {
    :rod(rod) if rod.trim is some(trim) and lies_on(trim, point) =>
      :cut(trim.outward, (point - trim.point).length() / rod.radius)
    :rod(rod) => rod_skin(rod, point)
    :mass(mass) => mass_skin(mass, point)
  }
}

fn lies_on(trim: Trim, point: Point) -> Bool { (point - trim.point).dot(trim.outward).abs() < 1e-6 }

// Measuring between the miters at the rod's two ends makes the shading run on into the next rod.
fn rod_skin(rod: Rod, point: Point) -> Surface {
  past_start = (point - rod.start).dot(rod.start_direction)
  before_end = (rod.end - point).dot(rod.end_direction)
  along = past_start / (past_start + before_end)
  lines = ((rod.end - rod.start).length() / contour_spacing).round()
  outward = point - rod.start.mix(rod.end, along)
  :skin(outward / outward.length(), along * lines)
}

fn mass_skin(mass: Mass, point: Point) -> Surface {
  own = mass.in_own_axes(point - mass.center)
  outward = mass.long * (own.x / mass.long.length_squared())
    + mass.wide * (own.y / mass.wide.length_squared())
    + mass.deep * (own.z / mass.deep.length_squared())
  :skin(outward / outward.length(), own.x * mass.long.length() / contour_spacing)
}

fn outness(scene: Scene, tissue: Tissue, point: Point) -> F64 {
  var least = 1.0
  for part in scene.parts {
    if part.tissue() != tissue { continue }
    least = min(least, match part {
      :rod(rod) => (point - rod.nearest(point)).length() / rod.radius
      :mass(mass) => mass.in_own_axes(point - mass.center).length()
    })
  }

  least
}
