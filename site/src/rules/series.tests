import vectors { vec2, vec3 }
import ./lesson { Lesson, Step }
import ./marking { Skill }
import ./plane { Plane }
import ./samples { ball, column, question_of, series_of, straight, summary_of, two_tubes }
import ./setter { set_question }
import ./specimen { Specimen }

fn after(last: Question) -> NextSlice { find_next_slice(last) else panic("no more slices") }

test "the glass goes down 10 mm at a time, until the tubes run out" {
  second = after(two_tubes())
  third = after(second.question)
  expect second.distance == 10 and third.distance == 10
  expect summary_of(second.question.answer())
    == ["artery (-25, 20) 11 by 10", "vein (25, 10) 10 by 10"]
  expect summary_of(third.question.answer())
    == ["artery (-20, 20) 11 by 10", "vein (25, 10) 10 by 10"]
  expect series_of(two_tubes()).map(question => question.plane.center.y)
    == [0.0, -10.0, -20.0, -30.0]
}

test "seen from below, the next slice is higher, and is still seen from below" {
  first = two_tubes(:below)
  next = after(first).question
  expect summary_of(first.answer()) == ["artery (30, 20) 11 by 10", "vein (-25, 10) 10 by 10"]
  expect next.plane.side() == :below and next.plane.center.y.is_near(10.0, 1e-9)
  expect summary_of(next.answer()) == ["artery (35, 20) 11 by 10", "vein (-25, 10) 10 by 10"]
}

fn with_gland_at(height: F64, radius: F64 = 15.0) -> Question {
  two_tubes(masses: [ball(vec3(0.0, height, -25.0), radius)])
}

test "a gland that's below the glass grows, and one that's above it is left behind" {
  (below, above) = (with_gland_at(-9.0), with_gland_at(9.0))
  expect [below, above].all(first => summary_of(first.answer())[2] == "gland (0, -25) 24 by 24")
  expect summary_of(after(below).question.answer())[2] == "gland (0, -25) 30 by 30"
  expect summary_of(after(above).question.answer())
    == ["artery (-25, 20) 11 by 10", "vein (25, 10) 10 by 10"]
}

test "a slice with no shape isn't set" {
  gland = Specimen { masses: [ball(vec3(0.0, 8.0, 0.0), 12.0)] }
  expect find_next_slice(question_of(gland)) is none
}

test "the glass stops short of a graze or goes past it, whichever is nearer to 10 mm" {
  // A gland of radius 15 is grazed from 10.5 mm to 18 mm past its center.
  expect [1.2, 4.2, 5.2, 7.2].map(height => after(with_gland_at(height)).distance) == [9, 6, 13, 11]

  // One of radius 9 is grazed from 6.3 mm to 12 mm past it, so 7 mm and 13 mm would both do.
  expect after(with_gland_at(-0.8, radius: 9.0)).distance == 7
}

test "the glass moves as little as 5 mm and as much as 25, but no less and no more" {
  // A tube's end is grazed from within 8 mm.
  distances = [13.5, 12.5].map(length => {
    tubes = [straight(:vein, vec3(0.0, 40.0, 0.0), vec3(0.0, -length, 0.0), 5.0)]
    find_next_slice(question_of(Specimen { tubes }))?.distance
  })

  expect distances == [some(5), none]

  // This gland is grazed until the glass is within 8.4 mm of its center.
  to_gland = [33.0, 34.0].map(depth => {
    masses = [ball(vec3(0.0, -depth, 0.0), 12.0)]
    find_next_slice(question_of(Specimen { masses }))?.distance
  })

  expect to_gland == [some(25), none]
}

test "a slice isn't set where a shape's place is hidden" {
  // The vein passes behind the artery, 10 mm below the first glass.
  vein = straight(:vein, vec3(-50.0, 30.0, -10.0), vec3(50.0, -50.0, -10.0), 4.0)
  specimen = Specimen { tubes: [column(:artery, 0.0, 10.0, 10.0), vein] }
  first = question_of(specimen)
  hidden = question_of(specimen, plane: Plane(:above, height: -10.0))
  expect not is_in_sight(hidden)
  expect after(first).distance > 15 and is_in_sight(after(first).question)
}

test "in any lesson, each slice is straight behind the last, by the distance that's given" (
  focus: Skill?,
  step: Step,
  seed: u32,
) {
  set_time_limit(120s)
  for last in series_of(set_question(Lesson { focus, step }, seed)) {
    next = find_next_slice(last) else break
    expect next.question.specimen == last.specimen and not next.question.answer().is_empty()
    for spot in [vec2(0.0, 0.0), vec2(50.0, 0.0), vec2(0.0, -50.0)] {
      point = next.question.plane.point_at(spot)
      expect last.plane.height_of(point).is_near(-F64(next.distance), 1e-9)
      expect (last.plane.spot_of(point) - spot).length() < 1e-9
    }
  }
}
