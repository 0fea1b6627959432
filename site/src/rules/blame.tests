// She's told of the mistakes that she made and of no others, and is sent to the drills for them.
import vectors { vec3 }
import ./coach { Progress, Verdict }
import ./drawing { Shape }
import ./marking { Skill, mark }
import ./remarks { headline, remarks, score }
import ./samples {
  circle, column, ellipse, forked_artery, question_of, straight, three_circles, three_tubes,
}
import ./specimen { Specimen, Tube }

// What she reads, and then how each open drill stands, after the first step of a drill.
fn told(tubes: [Tube], drill: Skill, drawing: [Shape]) -> (List<Text>, List<Text>) {
  report = mark(question_of(Specimen { tubes }), drawing)
  var progress = Progress()
  progress.practice(drill)
  progress.apply_verdict(progress.lesson(), Verdict.of(report))
  drills = Skill.all.filter_map(skill => {
    track = progress.track(skill)
    "{skill.name} at step {(try track.step) + 1}, {track.times_slipped} slipped"
  })

  ([headline(report)] + remarks(report).map(remark => remark.words), drills)
}

// A vein whose cut is `length` from top to bottom, and `width` across.
fn leaning_vein(x: F64, y: F64, length: F64, width: F64) -> Tube {
  reach = vec3(0.0, width, (length * length - width * width).sqrt()) * (60.0 / length)
  straight(:vein, vec3(x, 0.0, y) - reach, vec3(x, 0.0, y) + reach, width / 2.0)
}

const trunk = circle(:artery, 21.0, 2.0, across: 11.0)

fn limb(x: F64, y: F64) -> Shape { circle(:artery, x, y, across: 8.0) }

const no_slip: List<Text> = ["branches at step 1, 0 slipped"]

test "an exact trunk is well seen, though its branch is drawn beyond it" {
  expect told(forked_artery, :branches, [trunk, limb(12.0, -5.0)])
    == (["1 of 2 right", "Well seen.", "Yours is 19 mm out, too far left."], no_slip)
}

test "an exact slanted trunk isn't too round, though its round branch is drawn on it" {
  branch = Tube { ..column(:vein, 11.0, 22.0, 3.5), is_branch: true }
  drawing = [ellipse(:vein, 23.0, 14.0, 16.0, 10.0), circle(:vein, 24.0, 8.0, across: 7.0)]
  expect told([leaning_vein(23.0, 14.0, 16.0, 10.0), branch], :branches, drawing)
    == (["1 of 2 right", "Well seen.", "Yours is 19 mm out, too far up."], no_slip)
}

test "one misplaced shape isn't a mirror, though mirroring would bring it into place" {
  expect told(forked_artery, :branches, [trunk, limb(31.0, 20.0)])
    == (["1 of 2 right", "Well seen.", "Yours is 29 mm out, too far down."], no_slip)
}

test "two shapes that are exact but mirrored are called so" {
  drawing = [circle(:artery, -21.0, 2.0, across: 11.0), limb(-31.0, -9.0)]
  expect told(forked_artery, :branches, drawing)
    == (
      ["Mirrored left to right", "Well seen.", "Well seen."],
      ["sides at step 1, 1 slipped", "branches at step 2, 0 slipped"],
    )
}

test "a trunk and branch that are turned halfway round aren't missed" {
  drawing = [circle(:artery, -21.0, -2.0, across: 11.0), limb(-31.0, 9.0)]
  expect told(forked_artery, :branches, drawing)
    == (
      ["Turned halfway round", "Well seen.", "Well seen."],
      ["sides at step 1, 1 slipped", "branches at step 2, 0 slipped"],
    )
}

test "a quarter turn is named by the way that she turned it, and is a slip on sides alone" {
  (drawing, name) = each(
    (three_circles((20, -30), (10, 20), (-30, 10)), "Turned a quarter clockwise"),
    (three_circles((-20, 30), (-10, -20), (30, -10)), "Turned a quarter counterclockwise"),
  )
  report = mark(three_tubes(), drawing)
  expect score(report) == "3 of 3 right" and not report.is_perfect()
  expect told(three_tubes().specimen.tubes, :branches, drawing)
    == (
      [name, "Well seen.", "Well seen.", "Well seen."],
      ["sides at step 1, 1 slipped", "branches at step 1, 0 slipped"],
    )
}

test "a branch that's drawn 29 mm out is only misplaced" {
  expect told(forked_artery, :branches, [trunk, limb(31.0, -38.0)])
    == (["1 of 2 right", "Well seen.", "Yours is 29 mm out, too far up."], no_slip)
}

test "a stray shape doesn't stand for a branch that was left out" {
  stray = each(limb(31.0, -40.0), limb(-30.0, 35.0))
  (words, drills) = told(forked_artery, :branches, [trunk, stray])
  expect drills == ["branches at step 1, 1 slipped"]
  expect words == [
    "1 of 2 right, and 1 extra",
    "Well seen.",
    "Missed. The plane meets the artery in 2 places.",
    "The plane doesn't meet the artery here.",
  ]
}

test "a shape too many is put down to their number" {
  drawing = [trunk, limb(31.0, -9.0), limb(-30.0, 35.0)]
  expect told(forked_artery, :branches, drawing).0[3]
    == "The plane meets the artery in just 2 places."
}

test "a second shape on the trunk isn't told that there's no artery there" {
  far_branch = Tube { ..column(:artery, -20.0, 2.0, 4.0), is_branch: true }
  expect told([forked_artery[0], far_branch], :branches, [trunk, limb(22.0, 3.0)]).0[3]
    == "Another of your shapes already stands for the artery here."
}

const slanted_vein: List<Tube> = [leaning_vein(7.0, -1.0, 17.0, 12.0)]

test "a slanted tube has to be about its true size to earn a step, but a wrong size is no slip" {
  expect told(slanted_vein, :slant, [ellipse(:vein, 7.0, -1.0, 68.0, 48.0)])
    == (["0 of 1 right", "Too large."], ["slant at step 1, 0 slipped"])
  expect told(slanted_vein, :slant, [ellipse(:vein, 7.0, -1.0, 23.0, 17.0)])
    == (["You saw the slice", "Well seen."], ["slant at step 2, 0 slipped"])
}

fn remark_on_vein(shape: Shape) -> Text { told(slanted_vein, :slant, [shape]).0[1] }

test "a shape that's just outside a tolerance isn't given a figure inside it" {
  expect remark_on_vein(ellipse(:vein, -3.3, -1.0, 17.0, 12.0))
    == "Yours is 11 mm out, too far left."
  expect remark_on_vein(ellipse(:vein, 7.0, -1.0, 17.0, 12.0, angle: 120.3))
    == "Your oval is turned 31° from the true one."
}

test "a vessel with no branch is matched from afar" {
  expect remark_on_vein(ellipse(:vein, -33.0, -1.0, 17.0, 12.0))
    == "Yours is 40 mm out, too far left."
}
