// Places the marks that are drawn over the picture. Here it runs from -100 to 100 each way.
import vectors { vec2 }
import ../rules/camera { Camera, nearly_square }
import ../rules/plane { Plane, half_face }
import ../rules/question { Question }
import ../rules/solid { Part, parts_of }
import ../rules/space { Point, Spot }
import ../rules/specimen { Mass, Tissue }

// An arrow that runs from an eye on the viewing side, squarely to the plane.
pub data Sight { eye: Spot, foot: Spot }

// A structure's name, and where to write it.
pub data Tag { key tissue: Tissue, place: Spot }

const eye_height = 26.0

pub fn place_of(point: Point, camera: Camera) -> Spot { camera.project(point) * 100.0 }

// The arrows stand on the two corners that are farthest out to the sides, clear of the specimen.
// There are none if they'd point nearly along the line of sight.
pub fn sights(plane: Plane, camera: Camera) -> List<Sight> {
  if camera.facing(plane).abs() > nearly_square { return [] }

  corners = [vec2(1.0, 1.0), vec2(1.0, -1.0), vec2(-1.0, 1.0), vec2(-1.0, -1.0)]
  all = corners.map(corner => sight_to(plane.point_at(corner * half_face), plane, camera))
  across = all.sorted_by(sight => sight.foot.cross(sight.eye - sight.foot))
  [across[0], across[3]]
}

// An arrow slides in from its corner if its eye would be out of the picture.
fn sight_to(corner: Point, plane: Plane, camera: Camera) -> Sight {
  rise = plane.toward_viewer() * eye_height
  feet = List.filled_by(25, i => corner.mix(plane.center, F64(i) / 50.0))
  foot =
    feet.first_where(foot => place_of(foot + rise, camera).max_abs_component() < 91.0) else corner
  Sight { eye: place_of(foot + rise, camera), foot: place_of(foot, camera) }
}

// An SVG transform from the cut face to the picture. From behind the plane it mirrors what's
// written.
pub fn face_transform(plane: Plane, camera: Camera) -> Text {
  middle = place_of(plane.center, camera)
  right = place_of(plane.point_at(vec2(1.0, 0.0)), camera) - middle
  down = place_of(plane.point_at(vec2(0.0, 1.0)), camera) - middle
  "matrix({right.x} {right.y} {down.x} {down.y} {middle.x} {middle.y})"
}

// Each name is written on a part of its structure that's in view, away from the other names.
pub fn tags(question: Question, camera: Camera) -> List<Tag> {
  parts = parts_of(question.specimen)
  var placed = List<Tag>()
  for tissue in question.specimen.tissues() {
    clear_point = tag_points(question, tissue).first_where(point => {
      room_at(place_of(point, camera), placed) > 1.0 and tissue_seen(parts, point, camera) == tissue
    })

    // A structure may be mostly hidden, but some of its rim always shows in the opening picture.
    point = clear_point
      else rim_points(question, tissue)
        .filter(point => tissue_seen(parts, point, camera) == tissue)
        .max_by(point => room_at(place_of(point, camera), placed))
      else continue
    placed.push(Tag { tissue, place: place_of(point, camera) })
  }

  placed
}

// How many tags' breadths a place is from the nearest tag.
fn room_at(place: Spot, placed: [Tag]) -> F64 {
  gaps = placed.map(tag => ((tag.place - place) / vec2(22.0, 10.0)).max_abs_component())
  gaps.min() else F64.infinity()
}

// These are just inside the line where a structure meets the plane.
fn rim_points(question: Question, tissue: Tissue) -> List<Point> {
  sections = question.answer().filter(section => section.tissue == tissue)
  spots = sections.flat_map(section => section.outline_scaled(0.98))
  spots.map(spot => question.plane.point_at(spot))
}

// The best places come first. They're far from the plane, where a name hides nothing that matters.
fn tag_points(question: Question, tissue: Tissue) -> List<Point> {
  upward = question.plane.toward_viewer() * question.plane.toward_viewer().y.sign()
  tubes = question.specimen.tubes.filter(tube => tube.tissue == tissue)
  masses = question.specimen.masses.filter(mass => mass.tissue == tissue)
  points = tubes.flat_map(tube => tube.path[3..tube.path.size - 3]) + masses.flat_map(points_within)
  points.sorted_by(point => -point.dot(upward))
}

fn points_within(mass: Mass) -> List<Point> {
  [mass.long, mass.wide, mass.deep].flat_map(
    axis => [0.6, -0.6].map(share => mass.center + axis * share)
  )
}

fn tissue_seen(parts: [Part], point: Point, camera: Camera) -> Tissue? {
  ray = camera.ray(camera.project(point))
  parts.min_by(part => part.span(ray)?.enter else F64.infinity())?.tissue()
}
