// Sets a question for a lesson. It picks the plane first, and then grows structures until they
// make a cut that's fair and that tests the lesson's skill.
import random { Rng }
import vectors { vec2 }
import ./camera { Camera, opening_pose }
import ./flaws { place_tolerance, roughly_placed }
import ./growth { between, grow_mass, grow_vessel, has_room }
import ./lesson { Lesson }
import ./marking { Skill, mark, model_drawing }
import ./plane { Plane, Side }
import ./question { Question }
import ./slice { Section, slice }
import ./solid { Part, Ray, parts_of }
import ./specimen { Specimen, Tissue }

// These say how squarely the opening picture faces the plane, from 0 for edge on to 1. It mustn't
// be nearly edge on, or so square that the slice could be copied.
const least_facing = 0.42
const most_facing = 0.78

// A plane that's tilted by more degrees than this is harder to read, so more of it has to show.
const steep_tilt = 30
const least_steep_facing = 0.56

// The plane's side edges have to go this far across the picture for each millimeter of their
// length. If they were upright there, it would look like a wall.
const least_edge_lean = 0.25

// `vessels` has the number of branches on each, and `bend` is as for `grow_vessel`.
data Recipe { vessels: List<Int>, masses: Int = 0, bend: F64 = 1.0 }

table recipe_for(focus: Skill?, step: Int) -> Recipe {
  some(:sides)    | 0 => Recipe { vessels: [0, 0], bend: 0.0 }
  some(:sides)    | 1 => Recipe { vessels: [0, 0], masses: 1, bend: 0.5 }
  some(:sides)    | 2 => Recipe { vessels: [1, 0], masses: 1 }
  some(:sides)    | _ => Recipe { vessels: [1, 0, 0], masses: 1 }
  some(:slant)    | 0 => Recipe { vessels: [0], bend: 0.0 }
  some(:slant)    | 1 => Recipe { vessels: [0, 0], bend: 0.4 }
  some(:slant)    | 2 => Recipe { vessels: [0, 0], masses: 1 }
  some(:slant)    | _ => Recipe { vessels: [1, 0], masses: 1 }
  some(:branches) | 0 => Recipe { vessels: [1], bend: 0.4 }
  some(:branches) | 1 => Recipe { vessels: [2] }
  some(:branches) | 2 => Recipe { vessels: [2, 1] }
  some(:branches) | _ => Recipe { vessels: [3, 2] }
  none            | 0 => Recipe { vessels: [1, 0], masses: 1 }
  none            | 1 => Recipe { vessels: [2, 1], masses: 1 }
  none            | 2 => Recipe { vessels: [2, 1, 0], masses: 1 }
  none            | _ => Recipe { vessels: [2, 1, 1], masses: 2 }
}

// The same lesson and seed always give the same question.
pub fn set_question(lesson: Lesson, seed: Int) -> Question {
  claim lesson.allows_slant(steepest_slant(result))
    and catches_mirror(result.answer())
    and tests_skill(result, lesson.focus else :sides)

  var rng = random.new(seed)
  for _ in 0..10_000 {
    plane = choose_plane(edit rng, lesson) else continue
    specimen = grow_specimen(edit rng, recipe_for(lesson.focus, lesson.step), plane) else continue
    question = Question.of(specimen, plane) else continue
    if not lesson.allows_slant(steepest_slant(question)) { continue }
    if not catches_mirror(question.answer()) { continue }
    if tests_skill(question, skill_to_test(lesson)) { return question }
  }

  panic("no question fits the lesson")
}

// Mixed practice has no skill of its own. Its cuts needn't have a slanted tube or a branch, but
// like every lesson's they have to catch a mirror, so they're tested on sides.
fn skill_to_test(lesson: Lesson) -> Skill { lesson.focus else :sides }

// It's none if the plane would be hard to read in the opening picture, or would give the slice
// away.
fn choose_plane(edit rng: Rng, lesson: Lesson) -> Plane? {
  side = choose_side(edit rng, lesson)
  hinge = between(edit rng, -110.0, 110.0)
  spin = between(edit rng, -35.0, 35.0)
  height = between(edit rng, -6.0, 6.0)
  plane = Plane(side, tilt: F64(lesson.tilt()), hinge: hinge, spin: spin, height: height)
  if plane.top.x.abs() < least_edge_lean { return none }

  // The camera always starts over the plane, so a view from below is always from its far side.
  facing = Camera(opening_pose).facing(plane) * if side == :above { 1.0 } else { -1.0 }
  least = if lesson.tilt() > steep_tilt { least_steep_facing } else { least_facing }
  if least <= facing <= most_facing { plane } else { none }
}

// One cut of the drill on sides is seen from above, so that flipping everything doesn't pass it.
fn choose_side(edit rng: Rng, lesson: Lesson) -> Side {
  is_below = match lesson.focus {
    some(:sides) => lesson.step != 2
    some(_) => false
    none => lesson.step == 1 or (lesson.step > 1 and rng.chance(0.5))
  }

  if is_below { :below } else { :above }
}

fn grow_specimen(edit rng: Rng, recipe: Recipe, plane: Plane) -> Specimen? {
  var specimen = Specimen {}
  for i, tissue in rng.sample([Tissue.artery, :vein, :duct], recipe.vessels.size) {
    // Some branches miss the plane, so counting the tips doesn't give the number of shapes.
    branches = recipe.vessels[i]
    least_shapes = if i == 0 { 1 + (branches + 1) / 2 } else { 1 }
    specimen = try extended(
      specimen,
      plane,
      least_shapes,
      () => grow_vessel(edit rng, tissue, branches, recipe.bend),
    )
  }

  for tissue in [Tissue.gland, :node][..recipe.masses] {
    specimen = try extended(specimen, plane, 1, () => grow_mass_near(edit rng, tissue, plane))
  }

  specimen
}

fn grow_mass_near(edit rng: Rng, tissue: Tissue, plane: Plane) -> Specimen {
  x = between(edit rng, -34.0, 34.0)
  y = between(edit rng, -34.0, 34.0)
  center = plane.point_at(vec2(x, y)) + plane.toward_viewer() * between(edit rng, -9.0, 9.0)
  grow_mass(edit rng, tissue, center)
}

// Adds the first structure from `grow` that keeps the cut fair, or gives up if none does soon.
fn extended(
  specimen: Specimen,
  plane: Plane,
  least_shapes: Int,
  grow: fn() -> Specimen,
) -> Specimen? {
  for _ in 0..60 {
    structure = grow()
    whole = specimen.joined(structure)

    if not is_in_frame(structure) or not has_room(whole) { continue }

    question = Question.of(whole, plane) else continue
    if slice(structure, plane).size >= least_shapes and is_in_sight(question) { return whole }
  }

  none
}

// A specimen that's inside this ball stays in the picture however it's turned.
fn is_in_frame(structure: Specimen) -> Bool {
  structure.tubes.all(
    tube => tube.path.all(point => point.length() + tube.radius < opening_pose.half_width)
  )
}

// Whether every place where the plane meets the specimen can be seen in the opening pose.
pub fn is_in_sight(question: Question) -> Bool {
  parts = parts_of(question.specimen)
  question.answer().all(section => share_in_sight(section, question.plane, parts) >= 0.25)
}

// A structure hides the far half of its own outline, so this is about 0.5 at best.
fn share_in_sight(section: Section, plane: Plane, parts: [Part]) -> F64 {
  direction = Camera(opening_pose).toward
  rim = section.outline_scaled(1.02)
  just_outside = List.filled_by(rim.size / 6, i => rim[i * 6])
  in_sight = just_outside.count(spot => {
    ray = Ray { origin: plane.point_at(spot), direction }
    not parts.any(part => part.span(ray) is some(span) and span.leave > 0.0)
  })

  F64(in_sight) / F64(just_outside.size)
}

// The greatest slant at which a tube is cut, or 0 if none is.
fn steepest_slant(question: Question) -> F64 {
  var steepest = 0.0
  for section in question.answer() {
    if section.source is :tube(slant, _) { steepest = max(steepest, slant) }
  }

  steepest
}

// One shape is never called mirrored, so it may be anywhere.
fn catches_mirror(sections: [Section]) -> Bool { sections.size == 1 or is_lopsided(sections) }

// Whether every drawing that's inside the tolerances can be told from its mirror image. That takes
// two shapes whose mirror images aren't right, and one of them out of place, even if they're drawn
// as far off as a right shape can be.
fn is_lopsided(sections: [Section]) -> Bool {
  count_images_beyond(place_tolerance + place_tolerance, sections) >= 2
    and count_images_beyond(roughly_placed + place_tolerance, sections) >= 1
}

// How many true shapes have a mirror image that's farther than this from each with their label.
fn count_images_beyond(distance: F64, sections: [Section]) -> Int {
  sections.count(section => {
    image = section.oval.center * vec2(-1.0, 1.0)
    sections.all(
      other => other.tissue != section.tissue or (other.oval.center - image).length() > distance
    )
  })
}

// A right answer has to show the skill.
fn tests_skill(question: Question, skill: Skill) -> Bool {
  mark(question, model_drawing(question)).outcome(skill) == :shown
}
