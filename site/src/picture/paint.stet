// Paints a scene as a hand-colored engraving, with the cutting plane as a sheet of ruled glass.
import vectors { Vec3, Vec4, vec3, vec4 }
import ../rules/camera { Camera }
import ../rules/plane { half_face }
import ../rules/solid { Part, Ray }
import ../rules/space { Point }
import ../rules/specimen { Tissue }
import ./scene { Scene }
import ./surface { surface_at }

// The sheet that the student draws on is ruled the same way.
pub const grid_spacing = 25.0

// A cut tube's dark opening takes up this much of its width. It's only for looks.
pub const lumen_share = 0.68

// Red, green and blue, from 0 to 255.
type Color = Vec3<F64>

// A color that's multiplied by its opacity, and then that opacity, from 0 to 1.
type Wash = Vec4<F64>

const ink: Color = vec3(44.0, 30.0, 28.0)
const paper: Color = vec3(253.0, 248.0, 236.0)
const glass: Color = vec3(190.0, 222.0, 218.0)
const frame: Color = vec3(20.0, 92.0, 92.0)
const clear: Wash = vec4(0.0, 0.0, 0.0, 0.0)

// style.css gives the labels the same colors.
table color_of(tissue: Tissue) -> Color {
  :artery => vec3(208.0, 62.0, 54.0)
  :vein   => vec3(66.0, 112.0, 190.0)
  :duct   => vec3(104.0, 154.0, 66.0)
  :gland  => vec3(230.0, 168.0, 64.0)
  :node   => vec3(160.0, 104.0, 176.0)
}

// The picture's pixels, row by row, as red, green, blue and opacity.
export fn paint(scene: Scene) -> List<u8> {
  seen = scene.depths()
  var pixels = List.filled(scene.size * scene.size * 4, u8(0))
  for y in 0..scene.size {
    for x in 0..scene.size {
      at = y * scene.size + x
      (ray, depth) = (scene.ray(x, y), seen.depths[at])
      solid = if not depth.is_finite() {
        clear
      } else if is_edge(seen.depths, scene.size, x, y) {
        wash(ink, 1.0)
      } else {
        wash(solid_color(scene, scene.parts[seen.parts[at]], ray.at(depth)), 1.0)
      }

      pane = glass_before(scene, ray, depth)
      put(edit pixels, at * 4, pane + solid * (1.0 - pane.w))
    }
  }

  pixels
}

fn wash(color: Color, opacity: F64) -> Wash { Vec4.of(color * opacity, opacity) }

fn put(edit pixels: [u8], at: Int, color: Wash) {
  if color.w == 0.0 { return }
  pixels[at] = byte(color.x / color.w)
  pixels[at + 1] = byte(color.y / color.w)
  pixels[at + 2] = byte(color.z / color.w)
  pixels[at + 3] = byte(color.w * 255.0)
}

fn byte(level: F64) -> u8 { u8((level + 0.5).to_int_clamped(0, 255)) }

// A pixel is on an outline if one beside it is much farther away.
fn is_edge(depths: [F64], size: Int, x: Int, y: Int) -> Bool {
  pen = 1 + size / 800
  if min(x, y) < pen or max(x, y) >= size - pen { return false }

  at = y * size + x
  farthest = max(
    max(depths[at - pen], depths[at + pen]),
    max(depths[at - pen * size], depths[at + pen * size]),
  )
  farthest - depths[at] > 3.0
}

fn solid_color(scene: Scene, part: Part, point: Point) -> Color {
  tissue = part.tissue()
  match surface_at(scene, part, point) {
    :cut(normal, outness) =>
      cut_color(tissue, outness).mix(ink, 0.25 * (1.0 - light_on(normal, scene.camera)))
    :skin(_, _) if scene.plane.height_of(point).abs() < 0.3 => paper
    :skin(normal, contour) => {
      color = skin_color(color_of(tissue), light_on(normal, scene.camera), contour)

      // What's farther away is paler, as it is in a landscape.
      color.mix(paper, ((10.0 - point.dot(scene.camera.toward)) / 300.0).clamp(0.0, 0.25))
    }
  }
}

// From 0 to 1. By the custom of anatomical plates, the light comes from the upper left.
fn light_on(normal: Point, camera: Camera) -> F64 {
  lit = normal.dot(camera.up) * 0.5
    + normal.dot(camera.toward) * 0.68
    - normal.dot(camera.right) * 0.53
  ((lit + 0.25) / 1.25).clamp(0.0, 1.0)
}

fn skin_color(color: Color, light: F64, contour: F64) -> Color {
  shaded = color.mix(ink, 0.36 * (1.0 - light)).mix(paper, 0.5 * light.powi(5))

  // The engraved lines swell in the shadows, and thin out in the light.
  from_line = (contour - contour.floor() - 0.5).abs()
  line = ((0.3 - 0.26 * light - from_line) * 6.0 + 0.3).clamp(0.0, 1.0)
  shaded.mix(ink, 0.38 * line)
}

fn cut_color(tissue: Tissue, outness: F64) -> Color {
  color = color_of(tissue)
  if not tissue.is_hollow { return color.mix(paper, 0.55 - 0.3 * outness.powi(6)) }
  if outness < lumen_share { color.mix(ink, 0.55) } else { color.mix(paper, 0.5) }
}

// The glass that's in front of whatever the ray meets at `depth`. Its top edge has a heavy bar.
fn glass_before(scene: Scene, ray: Ray, depth: F64) -> Wash {
  distance = scene.plane.height_of(ray.origin) / scene.camera.facing(scene.plane)
  if not (distance < depth - 1e-6) { return clear }

  spot = scene.plane.spot_of(ray.at(distance))
  if spot.x.abs() <= half_face and -half_face - 2.5 <= spot.y <= -half_face {
    return wash(frame, 1.0)
  }

  if not (spot.max_abs_component() <= half_face) { return clear }
  if spot.max_abs_component() > half_face - 0.6 { return wash(frame, 0.9) }

  from_rule = min(from_grid(spot.x), from_grid(spot.y))
  rule = (1.0 - from_rule / (0.15 + 1.5 * scene.pixel_width())).clamp(0.0, 1.0)
  wash(glass.mix(frame, 0.6 * rule), 0.42 + 0.15 * rule)
}

fn from_grid(place: F64) -> F64 {
  (place - (place / grid_spacing + 0.5).floor() * grid_spacing).abs()
}
