import math { pi }
import ../rules/camera { Pose }
import ../rules/lesson { Lesson, Step }
import ../rules/marking { Skill }
import ../rules/setter { set_question }
import ../rules/specimen { Tissue }

test "the cut face that's pictured is the answer" (focus: Skill?, step: Step, seed: u32) {
  set_time_limit(240s)
  question = set_question(Lesson { focus, step }, seed)
  scene = Scene(question, Camera(Pose.facing(question.plane)), 0.0, 200)
  seen = scene.depths()
  for tissue in Tissue.all {
    // The camera is level with the plane, so the cut face is at a depth of 0.
    var pictured = List<Spot>()
    for at, depth in seen.depths {
      if depth.abs() < 1e-4 and scene.parts[seen.parts[at]].tissue() == tissue {
        pictured.push(vec2(F64(at % 200) - 99.5, F64(at / 200) - 99.5) * scene.pixel_width())
      }
    }

    ovals =
      question.answer().filter(section => section.tissue == tissue).map(section => section.oval)
    area = ovals.sum(oval => oval.length * oval.width * pi / 4.0) / scene.pixel_width().powi(2)
    covered = pictured.count(spot => ovals.any(oval => oval.contains(spot)))
    expect F64(pictured.size).is_near(area, area * 0.05)
    expect F64(covered).is_near(area, area * 0.1)
  }
}
