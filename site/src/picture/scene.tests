import ../rules/camera { Pose }
import ../rules/lesson { Lesson, Step }
import ../rules/marking { Skill }
import ../rules/plain_solid { is_inside }
import ../rules/samples { series_of }
import ../rules/setter { set_question }

test "the cut face that's pictured is the answer, pixel for pixel" (
  focus: Skill?,
  step: Step,
  seed: u32,
) {
  set_time_limit(240s)
  for question in series_of(set_question(Lesson { focus, step }, seed)) { check_face(question) }
}

fn check_face(question: Question) {
  sections = question.answer()
  scene = Scene(question, Camera(Pose.facing(question.plane)), 0.0, 60)
  seen = scene.depths()
  for at, depth in seen.depths {
    spot = vec2(F64(at % 60) - 29.5, F64(at / 60) - 29.5) * scene.pixel_width()

    // The camera's rays start in the plane, so the cut face is at a depth of 0.
    if depth.abs() > 1e-9 {
      expect not sections.any(
        section => is_inside(section.outline, spot.mix(section.oval.center, -0.01))
      )
    } else {
      under = sections.first_where(
        section => is_inside(section.outline, spot.mix(section.oval.center, 0.01))
      )
      expect under?.tissue == scene.parts[seen.parts[at]].tissue()
    }
  }
}
