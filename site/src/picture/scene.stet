// Finds the part of the solid that each pixel of a square picture shows.
import vectors { vec2 }
import ../rules/camera { Camera }
import ../rules/plane { Plane }
import ../rules/question { Question }
import ../rules/solid { Part, Ray, Trim, parts_of }
import ../rules/space { Spot }

// `blade` removes all that's on the viewing side of it, and `size` is the picture's width in
// pixels.
pub data Scene { parts: List<Part>, plane: Plane, blade: Trim, camera: Camera, size: Int }

// For each pixel, row by row, the nearest part and how far along the pixel's ray it is. Where
// there's no part, the depth is infinite.
pub data Depths { parts: List<u16>, depths: List<F64> }

// The blade is parallel to the plane, so a `blade_height` of 0 lays the cut face bare.
pub fn Scene.new(question: Question, camera: Camera, blade_height: F64, size: Int) -> Scene {
  plane = question.plane
  blade = Trim {
    point: plane.center + plane.toward_viewer() * blade_height,
    outward: plane.toward_viewer(),
  }

  Scene { parts: parts_of(question.specimen), plane, blade, camera, size }
}

pub fn Scene.pixel_width(self) -> F64 { 2.0 * @camera.half_width / F64(@size) }

pub fn Scene.ray(self, x: Int, y: Int) -> Ray {
  @camera.ray(vec2(F64(x) + 0.5, F64(y) + 0.5) * (2.0 / F64(@size)) - vec2(1.0, 1.0))
}

pub fn Scene.depths(self) -> Depths {
  var parts = List.filled(@size * @size, u16(0))
  var depths = List.filled(@size * @size, F64.infinity())
  for index, part in @parts {
    (low, high) = @bounds(part)
    for y in @pixel_at(low.y)..=@pixel_at(high.y) {
      for x in @pixel_at(low.x)..=@pixel_at(high.x) {
        ray = @ray(x, y)
        whole = part.span(ray) else continue
        span = whole.trimmed(ray, @blade) else continue
        if span.enter < depths[y * @size + x] {
          depths[y * @size + x] = span.enter
          parts[y * @size + x] = u16(index)
        }
      }
    }
  }

  Depths { parts, depths }
}

// The corners of a box in the picture that holds all of a part.
fn Scene.bounds(self, part: Part) -> (Spot, Spot) {
  (from, to, reach) = match part {
    :rod(rod) => (rod.start, rod.end, vec2(rod.radius, rod.radius))
    :mass(mass) =>
      (mass.center, mass.center, vec2(mass.reach(@camera.right), mass.reach(@camera.up)))
  }

  (a, b) = (@camera.project(from), @camera.project(to))
  (a.min(b) - reach / @camera.half_width, a.max(b) + reach / @camera.half_width)
}

fn Scene.pixel_at(self, place: F64) -> Int {
  ((place + 1.0) / 2.0 * F64(@size)).to_int_clamped(0, @size - 1)
}
