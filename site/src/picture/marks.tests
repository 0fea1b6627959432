import ../rules/lesson { Lesson, Step }
import ../rules/marking { Skill }
import ../rules/plane { Side }
import ../rules/samples { column, question_of, series_of, two_tubes }
import ../rules/setter { set_question }
import ../rules/specimen { Specimen }

fn tags_before_cut(question: Question, camera: Camera) -> List<Tag> {
  tags(question, camera, clearest_top(question, camera))
}

test "the eyes are on the viewing side" {
  side = each(Side.above, Side.below)
  arrows = sights(Plane(side, tilt: 20.0), Camera(opening_pose))
  expect arrows.size == 2 and arrows[0].foot.x * arrows[1].foot.x < 0.0
  expect arrows.all(sight => (sight.eye.y < sight.foot.y) == (side == :above))
}

test "a name is never written on a structure that hides its own" {
  tubes = [column(:artery, 0.0, 10.0, 8.0), column(:vein, 0.0, -10.0, 5.0)]
  question = question_of(Specimen { tubes })
  in_line = Pose { ..opening_pose, pitch: 0.0 }
  expect tags(question, Camera(in_line), none).map(tag => tag.tissue) == [:artery]

  from_the_right = tags(question, Camera(Pose { ..in_line, yaw: 90.0 }), none)
  expect from_the_right.map(tag => (tag.tissue, tag.place.x.sign()))
    == [(:artery, -1.0), (:vein, 1.0)]
}

test "however it's rocked, both eyes are in the picture and the camera keeps its side" (
  focus: Skill?,
  step: Step,
  seed: u32,
  turns: List<(i8, i8)>,
) {
  set_time_limit(120s)
  plane = set_question(Lesson { focus, step }, seed).plane
  var pose = opening_pose
  for (yaw, pitch) in [(i8(0), i8(0))] + turns {
    pose = pose.rocked(F64(yaw) / 4.0, F64(pitch) / 4.0, plane)
    expect sights(plane, Camera(pose)).count(sight => sight.eye.max_abs_component() < 93.0) == 2
    expect (Camera(pose).facing(plane) > 0.0) == (plane.side() == :above)
    expect 0.15 <= Camera(pose).facing(plane).abs() <= 0.88
  }
}

test "however it's rocked, no name covers a line where the glass meets the specimen" (
  focus: Skill?,
  step: Step,
  seed: u32,
  yaw: i8,
  pitch: i8,
) {
  set_time_limit(120s)
  question = set_question(Lesson { focus, step }, seed)
  spots = question.answer().flat_map(section => section.outline)
  rim = spots.map(spot => question.plane.point_at(spot))
  rocked = opening_pose.rocked(F64(yaw) / 3.0, F64(pitch) / 8.0, question.plane)
  for camera in [Camera(opening_pose), Camera(rocked)] {
    for tag in tags_before_cut(question, camera) {
      // A name is 19 wide and 7.6 high.
      gaps = rim.map(point => place_of(point, camera) - tag.place)
      expect gaps.all(gap => gap.x.abs() > 9.5 or gap.y.abs() > 3.8)
      expect tag.place.x.abs() < 100.0 - 9.5 and tag.place.y.abs() < 100.0 - 3.8
    }
  }
}

test "every structure is named in the opening picture" (focus: Skill?, step: Step, seed: u32) {
  set_time_limit(120s)
  question = set_question(Lesson { focus, step }, seed)
  expect tags_before_cut(question, Camera(opening_pose)).map(tag => tag.tissue)
    == question.specimen.tissues()
}

test "a gland that's mostly hidden is still named" {
  question = set_question(Lesson { focus: :slant, step: 2 }, 1164)
  parts = parts_of(question.specimen)
  expect tag_points(question, :gland)
    .all(point => tissue_seen(parts, point, Camera(opening_pose)) != :gland)
  expect tags_before_cut(question, Camera(opening_pose)).map(tag => tag.tissue)
    == [:artery, :duct, :gland]
}

test "the raised TOP takes a usual place if that's clear, and otherwise stands between them" {
  columns = [-34.0, 34.0][..each(0..=2)]
  tubes = columns.map(x => column(:artery, x, -30.0, 5.0))
  question = question_of(Specimen { tubes })
  expect clearest_top(question, Camera(opening_pose)) == [-34.0, 34.0, 0.0][columns.size]
}

fn check_raised_top(question: Question, camera: Camera) {
  along = clearest_top(question, camera)

  // Its box is 22 mm by 8, from 3 mm outside the top edge.
  spots = List.filled_by(23 * 9, i => vec2(along + F64(i / 9 - 11), -53.0 - F64(i % 9)))
  box = spots.map(spot => place_of(question.plane.point_at(spot), camera))
  expect box.all(place => place.max_abs_component() <= 100.0)
  for tag in tags(question, camera, along) {
    gaps = box.map(place => place - tag.place)
    expect gaps.all(gap => gap.x.abs() > 9.5 or gap.y.abs() > 3.8)
  }

  // Where the top edge is seen nearly end on, a shaft can run across all of it.
  is_end_on = question.plane.right.cross(camera.toward).length() < 0.5
  for sight in sights(question.plane, camera) {
    shaft = List.filled_by(21, i => sight.eye.mix(sight.foot, F64(i) / 20.0))
    expect box.all(place => (place - sight.eye).length() > 7.0)
    expect is_end_on or box.all(place => shaft.all(point => (place - point).length() > 2.8))
  }
}

test "however it's rocked, the raised TOP is in the picture, and covers no name or eye" (
  focus: Skill?,
  step: Step,
  seed: u32,
) {
  set_time_limit(120s)
  question = set_question(Lesson { focus, step }, seed)
  for yaw in -45..=45 by 15 {
    for pitch in [-14.0, -7.0, 0.0, 19.0] {
      check_raised_top(question, Camera(opening_pose.rocked(F64(yaw), pitch, question.plane)))
    }
  }
}

test "a raised TOP that has to cover some of an arrow spares its eye" {
  question = set_question(Lesson { focus: :branches, step: 1 }, 0)
  check_raised_top(question, Camera(opening_pose.rocked(45.0, 0.0, question.plane)))
}

test "the picture isn't pulled back for a glass that fits" {
  for question in series_of(two_tubes(each(Side.above, Side.below))) {
    expect framed(opening_pose, question.plane) == opening_pose
  }
}

fn check_next_slice(question: Question) {
  plane = question.plane
  expect tags_before_cut(question, Camera(framed(opening_pose, plane))).map(tag => tag.tissue)
    == question.specimen.tissues()

  rim = question.answer().flat_map(section => section.outline).map(spot => plane.point_at(spot))
  for yaw in -45..=45 by 15 {
    for pitch in [-14.0, 0.0, 19.0] {
      camera = Camera(framed(opening_pose.rocked(F64(yaw), pitch, plane), plane))
      check_raised_top(question, camera)
      expect sights(plane, camera).count(
        sight => sight.eye.max_abs_component() < 93.0 and sight.foot.max_abs_component() < 100.0
      ) == 2
      for tag in tags_before_cut(question, camera) {
        gaps = rim.map(point => place_of(point, camera) - tag.place)
        expect gaps.all(gap => gap.x.abs() > 9.5 or gap.y.abs() > 3.8)
      }
    }
  }
}

test "a next slice has its names, eyes and TOP, as a lesson's cut does" (
  focus: Skill?,
  step: Step,
  seed: u32,
) {
  set_time_limit(240s)
  for question in series_of(set_question(Lesson { focus, step }, seed))[1..] {
    check_next_slice(question)
  }
}

test "a deep slice's TOP isn't cut off, or pushed onto an eye" {
  (focus, step, seed, depth) = each((Skill.sides, 1, 466, 5), (Skill.slant, 0, 177, 4))
  question = series_of(set_question(Lesson { focus, step }, seed))[depth]
  expect framed(opening_pose.rocked(30.0, 0.0, question.plane), question.plane).half_width > 80.0
  check_next_slice(question)
}

test "a mostly hidden structure is still named when the next slice misses it" {
  question = series_of(set_question(Lesson { focus: none, step: 1 }, 3))[2]
  parts = parts_of(question.specimen)
  expect question.answer().all(section => section.tissue != :gland)
  expect tag_points(question, :gland)
    .all(point => tissue_seen(parts, point, Camera(opening_pose)) != :gland)
  check_next_slice(question)
}
