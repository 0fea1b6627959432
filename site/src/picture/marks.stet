// Places the marks that are drawn over the picture. Here it runs from -100 to 100 each way.
import vectors { vec2 }
import ../rules/camera { Camera, Pose, nearly_square, opening_pose }
import ../rules/plane { Plane, half_face }
import ../rules/question { Question }
import ../rules/slice { Section }
import ../rules/solid { Part, parts_of }
import ../rules/space { Point, Spot, heading }
import ../rules/specimen { Mass, Tissue }

// An arrow that runs from an eye on the viewing side, squarely to the plane.
pub data Sight { eye: Spot, foot: Spot }

// A structure's name is written at `place`, and points to `anchor`, where the structure is in view.
// They're the same unless the name has had to stand aside.
pub data Tag { key tissue: Tissue, anchor: Spot, place: Spot }

pub const tag_size: Spot = vec2(19.0, 7.6)

// The words TOP lie in the plane, just outside its top edge, so these are in millimeters. There's
// one this far each way along the edge, and each fits a box that's this far out.
pub const top_spread = 34.0
pub const top_height = half_face + 7.0
pub const top_size: Spot = vec2(22.0, 8.0)

const eye_height = 26.0

pub fn place_of(point: Point, camera: Camera) -> Spot { camera.project(point) * 100.0 }

// Pulls the picture back, if it has to, until the glass and each place for a TOP are 1 mm inside
// it. A deep slice's glass may not fit otherwise.
pub fn framed(pose: Pose, plane: Plane) -> Pose {
  camera = Camera(Pose { ..pose, half_width: 1.0 })
  top_corner = vec2(top_spread, -top_height) + top_size * vec2(0.5, -0.5)
  var half_width = opening_pose.half_width
  for corner in [vec2(half_face, half_face), vec2(half_face, -half_face), top_corner] {
    for x in [-corner.x, corner.x] {
      reach = camera.project(plane.point_at(vec2(x, corner.y))).max_abs_component()
      half_width = max(half_width, reach + 1.0)
    }
  }

  Pose { ..pose, half_width }
}

// The arrows stand on the two corners that are farthest out to the sides, clear of the specimen.
// There are none if they'd point nearly along the line of sight.
pub fn sights(plane: Plane, camera: Camera) -> List<Sight> {
  if camera.facing(plane).abs() > nearly_square { return [] }

  corners = [vec2(1.0, 1.0), vec2(1.0, -1.0), vec2(-1.0, 1.0), vec2(-1.0, -1.0)]
  all = corners.map(corner => sight_to(plane.point_at(corner * half_face), plane, camera))
  across = all.sorted_by(sight => sight.foot.cross(sight.eye - sight.foot))
  [across[0], across[3]]
}

// An arrow slides in from its corner if its eye would be out of the picture.
fn sight_to(corner: Point, plane: Plane, camera: Camera) -> Sight {
  rise = plane.toward_viewer() * eye_height
  feet = List.filled_by(25, i => corner.mix(plane.center, F64(i) / 50.0))
  foot =
    feet.first_where(foot => place_of(foot + rise, camera).max_abs_component() < 91.0) else corner
  Sight { eye: place_of(foot + rise, camera), foot: place_of(foot, camera) }
}

// An SVG transform from the cut face to the picture. From behind the plane it mirrors what's
// written.
pub fn face_transform(plane: Plane, camera: Camera) -> Text {
  middle = place_of(plane.center, camera)
  right = place_of(plane.point_at(vec2(1.0, 0.0)), camera) - middle
  down = place_of(plane.point_at(vec2(0.0, 1.0)), camera) - middle
  "matrix({right.x} {right.y} {down.x} {down.y} {middle.x} {middle.y})"
}

// How far along the top edge to write the TOP that goes over everything else. It takes one of the
// usual two places unless it would cover less between them.
pub fn clearest_top(question: Question, camera: Camera) -> F64 {
  (parts, arrows) = (parts_of(question.specimen), sights(question.plane, camera))
  choices = [-top_spread, top_spread, 0.0, -11.0, 11.0]
  choices.min_by(along => clutter(top_places(along, question.plane, camera), arrows, parts, camera))
    else panic("there are choices")
}

// What's against a word's being in these places, worst first. An eye reaches 7 from its middle, and
// a head 2.8 from its shaft, and a little is added for the gaps between the places.
fn clutter(
  places: [Spot],
  arrows: [Sight],
  parts: [Part],
  camera: Camera,
) -> (Bool, Bool, Bool, Int) {
  is_cut_off = places.any(place => place.max_abs_component() > 100.0)
  is_on_eye = places.any(place => arrows.any(sight => (place - sight.eye).length() < 8.0))
  is_on_shaft = places.any(place => arrows.any(sight => sight.distance_to(place) < 4.0))
  rays = places.map(place => camera.ray(place / 100.0))
  (
    is_cut_off,
    is_on_eye,
    is_on_shaft,
    rays.count(ray => parts.any(part => part.span(ray) is not none)),
  )
}

// A grid of places in the picture, over the whole of one word's box.
fn top_places(along: F64, plane: Plane, camera: Camera) -> List<Spot> {
  List.filled_by(21, i => {
    offset = vec2(F64(i / 3 - 3) / 6.0, F64(i % 3 - 1) / 2.0) * top_size
    place_of(plane.point_at(vec2(along, -top_height) + offset), camera)
  })
}

fn Sight.distance_to(self, place: Spot) -> F64 {
  gaze = @foot - @eye
  share = ((place - @eye).dot(gaze) / gaze.length_squared()).clamp(0.0, 1.0)
  (place - @eye.mix(@foot, share)).length()
}

// Each name is written on a part of its structure that's in view, or else beside one. It keeps off
// the other names, off the TOP that's at `top`, and off the lines where the plane meets the
// specimen, which are what's asked for.
pub fn tags(question: Question, camera: Camera, top: F64?) -> List<Tag> {
  (parts, sections) = (parts_of(question.specimen), question.answer())
  rims = sections.flat_map(
    section => section.outline.map(spot => place_of(question.plane.point_at(spot), camera))
  )
  taken = rims + if top is some(along) { top_places(along, question.plane, camera) } else { [] }

  var placed = List<Tag>()
  for tissue in question.specimen.tissues() {
    points = tag_points(question, tissue)
    clear_point = points.first_where(
      point => is_clear(place_of(point, camera), taken, placed)
        and tissue_seen(parts, point, camera) == tissue
    )

    // A structure may be mostly hidden, but some of its rim always shows in the opening picture.
    // If a next slice misses it, it has no rim, and any of its edges will do.
    rim = rim_points(sections, question.plane, tissue)
    fringe = if rim.is_empty() { edge_points(parts, tissue, camera) } else { rim }
    point = clear_point
      else (points + fringe).first_where(point => tissue_seen(parts, point, camera) == tissue)
      else continue
    anchor = place_of(point, camera)
    place = places_near(anchor).first_where(place => is_clear(place, taken, placed)) else continue
    placed.push(Tag { tissue, anchor, place })
  }

  placed
}

// Whether a name that's written here is in the picture, and a little clear of all else.
fn is_clear(place: Spot, taken: [Spot], placed: [Tag]) -> Bool {
  room = tag_size + vec2(3.0, 2.4)
  (place.abs() + room / 2.0).max_abs_component() < 100.0
    and placed.all(tag => ((tag.place - place) / room).max_abs_component() > 1.0)
    and taken.all(spot => ((spot - place) / room).max_abs_component() > 0.5)
}

// The anchor itself, and then ever wider rings around it.
fn places_near(anchor: Spot) -> List<Spot> {
  [anchor][..] + List.filled_by(72, i => {
    anchor + heading(F64(i) * 30.0) * vec2(17.0, 11.0) * (1.0 + F64(i / 12) / 2.0)
  })
}

// These are just inside the line where a structure meets the plane.
fn rim_points(sections: [Section], plane: Plane, tissue: Tissue) -> List<Point> {
  own = sections.filter(section => section.tissue == tissue)
  own.flat_map(section => section.outline_scaled(0.98)).map(spot => plane.point_at(spot))
}

// These are just inside the outline of each part of a structure, as the camera sees it.
fn edge_points(parts: [Part], tissue: Tissue, camera: Camera) -> List<Point> {
  parts.filter(part => part.tissue() == tissue).flat_map(part => List.filled_by(24, i => {
    way = heading(F64(i) * 15.0)
    outward = camera.right * way.x + camera.up * way.y
    match part {
      :rod(rod) => rod.start + outward * (rod.radius * 0.98)
      :mass(mass) => mass.center + mass.to_summit(outward) * 0.98
    }
  }))
}

// The best places come first. They're far from the plane, where a name hides nothing that matters.
fn tag_points(question: Question, tissue: Tissue) -> List<Point> {
  upward = question.plane.toward_viewer() * question.plane.toward_viewer().y.sign()
  tubes = question.specimen.tubes.filter(tube => tube.tissue == tissue)
  masses = question.specimen.masses.filter(mass => mass.tissue == tissue)
  points = tubes.flat_map(tube => tube.path[3..tube.path.size - 3]) + masses.flat_map(points_within)
  points.sorted_by(point => -point.dot(upward))
}

fn points_within(mass: Mass) -> List<Point> {
  [mass.long, mass.wide, mass.deep].flat_map(
    axis => [0.6, -0.6].map(share => mass.center + axis * share)
  )
}

fn tissue_seen(parts: [Part], point: Point, camera: Camera) -> Tissue? {
  ray = camera.ray(camera.project(point))
  parts.min_by(part => part.span(ray)?.enter else F64.infinity())?.tissue()
}
