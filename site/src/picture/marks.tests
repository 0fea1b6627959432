import ../rules/camera { Pose, opening_pose }
import ../rules/lesson { Lesson, Step }
import ../rules/marking { Skill }
import ../rules/setter { set_question }
import ../rules/specimen { Specimen }
import ../rules/plane { Side }
import ../rules/samples { column }

test "the eyes are on the viewing side" {
  side = each(Side.above, Side.below)
  arrows = sights(Plane(side, tilt: 20.0), Camera(opening_pose))
  expect arrows.size == 2 and arrows[0].foot.x * arrows[1].foot.x < 0.0
  expect arrows.all(sight => (sight.eye.y < sight.foot.y) == (side == :above))
}

test "a name is never written on a structure that hides its own" {
  tubes = [column(:artery, 0.0, 10.0, 8.0), column(:vein, 0.0, -10.0, 5.0)]
  question = Question.of(Specimen { tubes }, Plane(:above)) else panic("not set")
  in_line = Pose { ..opening_pose, pitch: 0.0 }
  expect tags(question, Camera(in_line)).map(tag => tag.tissue) == [:artery]

  from_the_right = tags(question, Camera(Pose { ..in_line, yaw: 90.0 }))
  expect from_the_right.map(tag => (tag.tissue, tag.place.x.sign()))
    == [(:artery, -1.0), (:vein, 1.0)]
}

test "however it's rocked, both eyes are in the picture and the camera keeps its side" (
  focus: Skill?,
  step: Step,
  seed: u32,
  turns: List<(i8, i8)>,
) {
  set_time_limit(120s)
  plane = set_question(Lesson { focus, step }, seed).plane
  var pose = opening_pose
  for (yaw, pitch) in [(i8(0), i8(0))] + turns {
    pose = pose.rocked(F64(yaw) / 4.0, F64(pitch) / 4.0, plane)
    expect sights(plane, Camera(pose)).count(sight => sight.eye.max_abs_component() < 93.0) == 2
    expect (Camera(pose).facing(plane) > 0.0) == (plane.side() == :above)
    expect 0.15 <= Camera(pose).facing(plane).abs() <= 0.88
  }
}

test "however it's rocked, no name covers a line where the glass meets the specimen" (
  focus: Skill?,
  step: Step,
  seed: u32,
  yaw: i8,
  pitch: i8,
) {
  set_time_limit(120s)
  question = set_question(Lesson { focus, step }, seed)
  spots = question.answer().flat_map(section => section.outline)
  rim = spots.map(spot => question.plane.point_at(spot))
  rocked = opening_pose.rocked(F64(yaw) / 3.0, F64(pitch) / 8.0, question.plane)
  for camera in [Camera(opening_pose), Camera(rocked)] {
    for tag in tags(question, camera) {
      // A name is 19 wide and 7.6 high.
      gaps = rim.map(point => place_of(point, camera) - tag.place)
      expect gaps.all(gap => gap.x.abs() > 9.5 or gap.y.abs() > 3.8)
      expect tag.place.x.abs() < 100.0 - 9.5 and tag.place.y.abs() < 100.0 - 3.8
    }
  }
}

test "every structure is named in the opening picture" (focus: Skill?, step: Step, seed: u32) {
  set_time_limit(120s)
  question = set_question(Lesson { focus, step }, seed)
  expect tags(question, Camera(opening_pose)).map(tag => tag.tissue) == question.specimen.tissues()
}

test "a gland that's mostly hidden is still named" {
  question = set_question(Lesson { focus: :slant, step: 2 }, 1164)
  parts = parts_of(question.specimen)
  expect tag_points(question, :gland)
    .all(point => tissue_seen(parts, point, Camera(opening_pose)) != :gland)
  expect tags(question, Camera(opening_pose)).map(tag => tag.tissue) == [:artery, :duct, :gland]
}
