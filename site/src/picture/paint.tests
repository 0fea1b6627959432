import ../rules/camera { opening_pose }
import ../rules/samples { column, question_of }
import ../rules/specimen { Specimen }

// The pixel of the opening picture that a point falls in.
fn pixel_over(point: Point) -> List<u8> {
  tubes = [
    column(:artery, -30.0, 30.0, 6.0), column(:vein, -30.0, 10.0, 6.0),
    column(:vein, 30.0, 0.0, 6.0),
  ]
  question = question_of(Specimen { tubes })
  camera = Camera(opening_pose)
  place = camera.project(point) * 176.0
  at = ((place.y + 176.0).to_int_clamped() * 352 + (place.x + 176.0).to_int_clamped()) * 4
  paint(Scene(question, camera, 100.0, 352))[at..at + 4]
}

test "each tube has its color, and the nearer hides the farther" {
  artery = pixel_over(vec3(-30.0, 45.0, 30.0))
  expect artery[0] > artery[2] and artery[3] == 255
  vein = pixel_over(vec3(30.0, 45.0, 0.0))
  expect vein[2] > vein[0] and vein[3] == 255
}

test "the glass is see-through, with a bar along its top edge alone" {
  expect 0 < pixel_over(vec3(10.0, 0.0, 10.0))[3] < 128
  expect pixel_over(vec3(10.0, 0.0, -51.2)) == [20, 92, 92, 255]
  expect pixel_over(vec3(10.0, 0.0, 51.2)) == [0, 0, 0, 0]
}
