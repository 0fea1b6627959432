import ./drawing { reoriented }
import ./lesson { Step }
import ./plain_solid { is_inside, tissue_at }
import ./samples { circle, column, question_of, section_like, series_of, with_round_outlines }

test "every lesson gets a cut at its tilt, which a right drawing passes" (
  focus: Skill?,
  step: Step,
  seed: u32,
) {
  set_time_limit(120s)
  lesson = Lesson { focus, step }
  question = set_question(lesson, seed)
  expect question.plane.tilt().is_near(F64(lesson.tilt()), 0.001)

  report = mark(question, model_drawing(question))
  expect report.is_perfect()
  if focus is some(skill) { expect report.outcome(skill) == :shown }
}

test "every specimen fits the picture, with room for each structure and its cuts in sight" (
  focus: Skill?,
  step: Step,
  seed: u32,
) {
  set_time_limit(120s)
  question = set_question(Lesson { focus, step }, seed)
  expect has_room(question.specimen) and is_in_sight(question)
  for tube in question.specimen.tubes {
    expect tube.path.all(point => point.length() + tube.radius < 80.0)
  }
}

test "each drill's cuts catch the slip that they're about" (skill: Skill, step: Step, seed: u32) {
  set_time_limit(120s)
  question = set_question(Lesson { focus: skill, step }, seed)
  right = model_drawing(question)
  wrong = match skill {
    :sides => reoriented(right, :sideways)
    :slant => with_round_outlines(right)
    :branches => right.filter(shape => shape != right[1])
  }

  expect mark(question, wrong).outcome(skill) == :slipped
}

test "the slice is all of the solid that's in the plane, and no more" (
  focus: Skill?,
  step: Step,
  seed: u32,
) {
  set_time_limit(240s)
  for question in series_of(set_question(Lesson { focus, step }, seed)) { check_slice(question) }
}

fn check_slice(question: Question) {
  sections = question.answer()
  for x in -60..=60 by 3 {
    for y in -60..=60 by 3 {
      spot = vec2(F64(x), F64(y))
      sliced = sections.first_where(section => is_inside(section.outline, spot))?.tissue
      if sliced == tissue_at(question.specimen, question.plane.point_at(spot)) { continue }

      // An outline is made of chords, so it may fall short of the surface by a hair.
      expect sliced is none
      expect sections.any(
        section => is_inside(section.outline, spot.mix(section.oval.center, 0.01))
      )
    }
  }
}

// This doesn't go by graze.stet's formulas. A graze is what a slightly misjudged plane would
// change. This counts crossings and not separate outlines, since two limbs of a fork can join
// within 2 mm, as at level 4 with seed 87.
test "tubes and masses cross the glass in as many places when it's moved 2 mm either way" (
  focus: Skill?,
  step: Step,
  seed: u32,
) {
  set_time_limit(120s)
  for question in series_of(set_question(Lesson { focus, step }, seed)) {
    plane = question.plane
    for shift in [-2.0, 2.0] {
      moved = Plane { ..plane, center: plane.center + plane.toward_viewer() * shift }
      expect slice(question.specimen, moved).map(section => section.tissue)
        == question.answer().map(section => section.tissue)
    }
  }
}

test "the drill on slant cuts a tube at each step's tilt, and stretches it so" (
  step: Step,
  seed: u32,
) {
  set_time_limit(120s)
  tilt = [42.0, 50.0, 57.0, 63.0][step]
  var steepest = 0.0, longest = 1.0
  for section in set_question(Lesson { focus: :slant, step }, seed).answer() {
    :tube(slant, _) = section.source else continue
    steepest = max(steepest, slant)
    longest = max(longest, section.oval.elongation())
  }

  expect steepest.is_near(tilt, 3.0)

  // This is the slant that the outline shows. It differs a little where the tube bends.
  expect (1.0 / longest).acos().to_degrees().is_near(tilt, 6.0)
}

test "each drill starts simple" (seed: u32) {
  set_time_limit(120s)
  first = Skill.all.map(skill => set_question(Lesson { focus: skill, step: 0 }, seed).specimen)
  expect first.map(specimen => (specimen.tubes.size, specimen.masses.size))
    == [(2, 0), (1, 0), (2, 0)]
}

test "the drill on sides looks from both" {
  sides = [0, 1, 2, 3].map(step => set_question(Lesson { focus: :sides, step }, 5).plane.side())
  expect sides == [:below, :below, :above, :below]
}

test "a layout that a right drawing could leave unclear isn't set" {
  tubes = [column(:artery, 9.0, -30.0, 5.0), column(:vein, -9.0, 30.0, 5.0)]
  question = question_of(Specimen { tubes })
  on_the_midline = mark(question, [circle(:artery, 0.0, -30.0), circle(:vein, 0.0, 30.0)])
  expect on_the_midline.is_perfect() and on_the_midline.outcome(:sides) == :unclear
  expect not catches_mirror(question.answer())
}

test "a lopsided layout has a shape whose mirror image is over 25 mm from any with its label" {
  expect is_lopsided([circle(:artery, 12.6, 30.0), circle(:vein, -12.6, 30.0)].map(section_like))
  expect not is_lopsided(
    [circle(:artery, 12.4, 30.0), circle(:vein, -12.4, 30.0)].map(section_like)
  )
  expect not is_lopsided([circle(:vein, 30.0, 0.0), circle(:vein, -30.0, 24.0)].map(section_like))
}

test "a lopsided layout has a second shape whose mirror image is over 20 mm from any" {
  expect is_lopsided([circle(:artery, 40.0, 30.0), circle(:vein, 10.1, 0.0)].map(section_like))
  expect not is_lopsided([circle(:artery, 40.0, 30.0), circle(:vein, 9.9, 0.0)].map(section_like))
}

test "a mirrored drawing isn't flawless at the first step on branches" {
  question = set_question(Lesson { focus: :branches, step: 0 }, each(1, 26))
  expect mark(question, reoriented(model_drawing(question), :sideways)).reorientation == :sideways
}

test "a tube isn't added where another would hide its cut" {
  front = Specimen { tubes: [column(:artery, 0.0, 10.0, 8.0)] }
  hidden = Specimen { tubes: [column(:vein, 0.0, -10.0, 5.0)] }
  aside = Specimen { tubes: [column(:vein, 15.0, -10.0, 5.0)] }
  expect extended(front, Plane(:above), 1, () => hidden) is none
  expect extended(front, Plane(:above), 1, () => aside) is not none
}
