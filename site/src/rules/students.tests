// Generated cuts, drawn as inexactly as README.md's tolerances allow, or with one kind of mistake.
import random { Rng }
import vectors { vec2 }
import ./drawing { Reorientation, Shape, reoriented }
import ./flaws { flaws_of }
import ./gesture { oval_from_stroke }
import ./growth { between }
import ./lesson { Lesson, Step }
import ./marking { Report, Skill, mark, mark_against, model_drawing }
import ./matching { match_shapes }
import ./oval { Oval }
import ./plain_fit
import ./question { Question }
import ./relationships { worst_relationships }
import ./samples { random_offset, series_of, slid, with_round_outlines }
import ./setter { set_question }
import ./slice { Section }
import ./space { heading }
import ./specimen { Tissue }

// Half of these are at one end or the other, where a mistake in the marking is likeliest to show.
fn leaning_to_ends(edit rng: Rng, low: F64, high: F64) -> F64 {
  low + (high - low) * between(edit rng, -0.5, 1.5).clamp(0.0, 1.0)
}

fn roughly(edit rng: Rng, section: Section) -> Shape {
  truth = section.oval
  true_stretch = truth.length / truth.width
  (least_stretch, most_turn) = if true_stretch < 1.3 {
    (1.0, 90.0)
  } else {
    (1.0 + (true_stretch - 1.0) * 0.41, 29.9)
  }

  stretch = leaning_to_ends(edit rng, least_stretch, true_stretch * 1.49)
  size = (truth.length * truth.width).sqrt() * leaning_to_ends(edit rng, 0.67, 1.49)
  center = truth.center + random_offset(edit rng, 0.0, 9.9, leaning_to_ends)
  angle = truth.angle + leaning_to_ends(edit rng, -most_turn, most_turn)
  Shape {
    tissue: section.tissue,
    oval: Oval { center, length: size * stretch.sqrt(), width: size / stretch.sqrt(), angle },
  }
}

// Forty drawings that are all right, each with its shapes in an order of its own.
fn rough_drawings(question: Question, seed: Int) -> List<List<Shape>> {
  var rng = random.new(seed)
  sections = question.answer()
  List.filled_by(40, _ => {
    var drawing = sections.map(section => roughly(edit rng, section))
    rng.shuffle(edit drawing)
    drawing
  })
}

// Right drawings whose mirror images are as near to right as they can be. Each shape leans toward
// the mirror image of one with its label, and each takes a turn at leaning toward each of those.
fn misleading_drawings(question: Question) -> List<List<Shape>> {
  exact = model_drawing(question)
  List.filled_by(exact.size, turn => exact.map(shape => {
    images = reoriented(exact.filter(other => other.tissue == shape.tissue), :sideways)
    ways = images.map(image => image.oval.center - shape.oval.center).sorted_by(way => way.length())
    way = ways[turn % ways.size]
    center = shape.oval.center + way.normalize_or_zero() * min(way.length(), 9.99)
    Shape { ..shape, oval: Oval { ..shape.oval, center } }
  }))
}

// Every shape but the first is left as it is. That one slides by up to 45 mm.
fn with_a_stray(edit rng: Rng, drawing: [Shape]) -> List<Shape> {
  slide = random_offset(edit rng, 0.0, 45.0, between)
  oval = Oval { ..drawing[0].oval, center: drawing[0].oval.center + slide }
  drawing[1..] + [Shape { ..drawing[0], oval }]
}

// How far out the least exact of her right shapes is, as she drew them.
fn farthest_right(drawing: [Shape], sections: [Section]) -> F64 {
  var farthest = 0.0
  for at, partner in match_shapes(sections, drawing) {
    shape = drawing[partner else continue]
    if flaws_of(shape, sections[at]).is_empty() {
      farthest = max(farthest, (shape.oval.center - sections[at].oval.center).length())
    }
  }

  farthest
}

// Each structure gets another's label, or its own by chance.
fn with_labels_mixed(edit rng: Rng, drawing: [Shape]) -> List<Shape> {
  labels = Tissue.all.filter(tissue => drawing.any(shape => shape.tissue == tissue))
  mixed = rng.sample(labels, labels.size)
  drawing.map(shape => Shape {
    ..shape,
    tissue: mixed[labels.find(shape.tissue) else panic("no label")],
  })
}

fn slips_in(report: Report) -> List<Skill> {
  Skill.all.filter(skill => report.outcome(skill) == :slipped)
}

test "a drawing that's inside the tolerances is flawless, and passes" (
  focus: Skill?,
  step: Step,
  seed: u32,
) {
  set_time_limit(120s)
  question = set_question(Lesson { focus, step }, seed)
  for drawing in rough_drawings(question, seed) {
    report = mark(question, drawing)
    expect report.is_perfect()
    expect slips_in(report) == [] and worst_relationships(report) == []
    expect report.outcome(focus else :sides) == :shown
  }
}

test "one stray shape is no mirror, and never costs her the others, unless a slide fits better" (
  focus: Skill?,
  step: Step,
  seed: u32,
) {
  set_time_limit(120s)
  var rng = random.new(seed)
  question = set_question(Lesson { focus, step }, seed)
  sections = question.answer()
  for rough in rough_drawings(question, seed) {
    drawing = with_a_stray(edit rng, rough)
    report = mark(question, drawing)
    expect report.reorientation is none
    expect report.right_count() >= drawing.size - 1
      or plain_fit.has_slid(drawing, sections, within: farthest_right(drawing, sections))
  }
}

test "one stray shape never costs her the others if they're exact" (
  focus: Skill?,
  step: Step,
  seed: u32,
) {
  set_time_limit(120s)
  var rng = random.new(seed)
  question = set_question(Lesson { focus, step }, seed)
  sections = question.answer()
  var exact = model_drawing(question)
  for _ in 0..100 {
    rng.shuffle(edit exact)
    expect mark_against(sections, with_a_stray(edit rng, exact)).right_count() >= exact.size - 1
  }
}

test "in any lesson, a right drawing of two shapes or more that's mirrored is called so" (
  focus: Skill?,
  step: Step,
  seed: u32,
) {
  set_time_limit(120s)
  question = set_question(Lesson { focus, step }, seed)
  if question.answer().size == 1 { return }

  for drawing in rough_drawings(question, seed) + misleading_drawings(question) {
    report = mark(question, reoriented(drawing, :sideways))
    expect report.reorientation == :sideways and report.right_count() == drawing.size
  }
}

test "in any lesson, an exact drawing that's turned is all right if it's put back" (
  focus: Skill?,
  step: Step,
  seed: u32,
) {
  set_time_limit(120s)
  question = set_question(Lesson { focus, step }, seed)
  exact = model_drawing(question)
  for turn in [Reorientation.half_turn, :quarter_counterclockwise, :quarter_clockwise] {
    report = mark(question, reoriented(exact, turn))
    if report.reorientation is not none { expect report.right_count() == exact.size }
  }
}

test "an inexact drawing that's all circles slips on slant alone" (step: Step, seed: u32) {
  set_time_limit(120s)
  question = set_question(Lesson { focus: :slant, step }, seed)
  for drawing in rough_drawings(question, seed) {
    expect slips_in(mark(question, with_round_outlines(drawing))) == [:slant]
  }
}

test "a line from end to end of each shape is no slip" (focus: Skill?, step: Step, seed: u32) {
  set_time_limit(120s)
  question = set_question(Lesson { focus, step }, seed)
  lines = model_drawing(question).map(shape => {
    (center, reach) = (shape.oval.center, heading(shape.oval.angle) * (shape.oval.length / 2.0))
    Shape { ..shape, oval: oval_from_stroke([center - reach, center + reach]) }
  })

  expect slips_in(mark(question, lines)) == []
}

test "ovals that are all too large or too small neither pass the drill on slant nor slip" (
  step: Step,
  seed: u32,
) {
  set_time_limit(120s)
  question = set_question(Lesson { focus: :slant, step }, seed)
  for scale in [0.25, 0.66, 1.51, 4.0] {
    scaled = model_drawing(question).map(shape => {
      (length, width) = (shape.oval.length * scale, shape.oval.width * scale)
      Shape { ..shape, oval: Oval { ..shape.oval, length, width } }
    })

    expect mark(question, scaled).outcome(:slant) == :unclear
  }
}

test "an inexact drawing that lacks a limb slips on branches alone" (step: Step, seed: u32) {
  set_time_limit(120s)
  question = set_question(Lesson { focus: :branches, step }, seed)
  for drawing in rough_drawings(question, seed) {
    limb = drawing.find_where(shape => drawing.count(other => other.tissue == shape.tissue) > 1)
      else panic("no vessel is cut twice")
    report = mark(question, drawing[..limb] + drawing[limb + 1..])
    expect slips_in(report) == [:branches] and report.right_count() == drawing.size - 1
  }
}

test "a limb that's left out is missed, though a shape with its label is far from any" (
  step: Step,
  seed: u32,
) {
  set_time_limit(120s)
  var rng = random.new(seed)
  question = set_question(Lesson { focus: :branches, step }, seed)
  for drawing in rough_drawings(question, seed) {
    limb = drawing.find_where(shape => drawing.count(other => other.tissue == shape.tissue) > 1)
      else panic("no vessel is cut twice")
    center = vec2(between(edit rng, -50.0, 50.0), between(edit rng, -50.0, 50.0))
    if question.answer().any(section => (section.oval.center - center).length() <= 30.0) {
      continue
    }

    stray = Shape { ..drawing[limb], oval: Oval { ..drawing[limb].oval, center } }
    report = mark(question, drawing[..limb] + drawing[limb + 1..] + [stray])
    expect slips_in(report) == [:branches] and report.extras() == [drawing.size - 1]
  }
}

test "right shapes that are heaped in a corner never pass a drill" (
  skill: Skill,
  step: Step,
  seed: u32,
) {
  set_time_limit(120s)
  question = set_question(Lesson { focus: skill, step }, seed)
  for center in [vec2(50.0, 50.0), vec2(50.0, -50.0), vec2(-50.0, 50.0), vec2(-50.0, -50.0)] {
    heap =
      model_drawing(question).map(shape => Shape { ..shape, oval: Oval { ..shape.oval, center } })
    expect mark(question, heap).outcome(skill) != :shown
  }
}

test "an exact drawing that has slid is only misplaced, on a cut or a next slice" (
  focus: Skill?,
  step: Step,
  seed: u32,
) {
  set_time_limit(120s)
  var rng = random.new(seed)
  for question in series_of(set_question(Lesson { focus, step }, seed)) {
    (exact, sections) = (model_drawing(question), question.answer())
    for _ in 0..20 {
      drawing = slid(exact, random_offset(edit rng, 10.1, 20.0, leaning_to_ends))
      if plain_fit.fits_some_way(drawing, sections) { continue }

      report = mark_against(sections, drawing)
      expect slips_in(report) == [] and worst_relationships(report) == []
      for at, shape in drawing {
        expect report.shape_for(at) == shape and report.flaws(at) == [:misplaced]
      }
    }
  }
}

test "an inexact drawing that has slid is never mirrored or turned" (
  focus: Skill?,
  step: Step,
  seed: u32,
) {
  set_time_limit(120s)
  var rng = random.new(seed)
  question = set_question(Lesson { focus, step }, seed)
  sections = question.answer()
  for rough in rough_drawings(question, seed) {
    drawing = slid(rough, random_offset(edit rng, 10.1, 22.0, leaning_to_ends))
    if plain_fit.has_slid(drawing, sections) {
      expect mark_against(sections, drawing).reorientation is none
    }
  }
}

test "a drawing whose labels alone are wrong is never mirrored or turned, unless it fits so" (
  focus: Skill?,
  step: Step,
  seed: u32,
) {
  set_time_limit(120s)
  var rng = random.new(seed)
  for question in series_of(set_question(Lesson { focus, step }, seed)) {
    sections = question.answer()
    for right in rough_drawings(question, seed) + List.filled(10, model_drawing(question)) {
      drawing = with_labels_mixed(edit rng, right)
      expect mark_against(sections, drawing).reorientation is none
        or plain_fit.fits_some_way(drawing, sections)
    }
  }
}
