import random
import ./growth { between }
import ./marking { mark_against }
import ./plain_fit
import ./samples { circle, random_offset, section_like, slid, with_labels_swapped }
import ./specimen { Tissue }

const two_shapes: List<Shape> = [circle(:artery, -30.0, -20.0), circle(:vein, 20.0, -10.0)]

fn slide_of(drawing: [Shape]) -> Spot? { slide_in(drawing, two_shapes.map(section_like)) }

test "an exact drawing has slid from over 10 mm to 20, inclusive" {
  expect slide_of(slid(two_shapes, vec2(6.0, 8.0))) is none
  expect slide_of(slid(two_shapes, vec2(6.0, 8.5))) == vec2(-6.0, -8.5)
  expect slide_of(slid(two_shapes, vec2(12.0, 16.0))) == vec2(-12.0, -16.0)
  expect slide_of(slid(two_shapes, vec2(12.0, 16.001))) is none
}

test "after the move, each shape has to be within 10 mm, inclusive" {
  expect slide_of([circle(:artery, -40.0, -5.0), circle(:vein, 30.0, 5.0)]) == vec2(0.0, -15.0)
  expect slide_of([circle(:artery, -40.1, -5.0), circle(:vein, 30.1, 5.0)]) is none
}

test "a drawing hasn't slid if a shape is missing, extra or wrongly labeled" {
  drawing = slid(two_shapes, vec2(0.0, 15.0))
  expect slide_of([]) is none and slide_of(drawing[..1]) is none
  expect slide_of(drawing + [circle(:vein, -5.0, 0.0)]) is none
  expect slide_of([drawing[0], Shape { ..drawing[1], tissue: :duct }]) is none
}

test "a drawing that fits when it's mirrored is called so, though a move would fit it too" {
  truth = [circle(:artery, -9.0, -20.0, across: 12.0), circle(:vein, -9.0, 20.0, across: 12.0)]
  expect mark_against(truth.map(section_like), slid(truth, vec2(18.0, 0.0))).reorientation
    == :sideways
}

test "a drawing that fits when it's mirrored is called so, though swapping labels would fit it too" {
  truth = [circle(:artery, -25.0, 10.0, across: 12.0), circle(:vein, 25.0, 10.0, across: 12.0)]
  drawing = with_labels_swapped(truth, :artery, :vein)
  expect mark_against(truth.map(section_like), drawing).reorientation == :sideways
}

test "shapes that have slid onto their neighbors' places don't show left and right" {
  truth = [circle(:artery, 30.0, 0.0), circle(:artery, 30.0, 16.0), circle(:artery, 30.0, 32.0)]
  sections = truth.map(section_like)
  expect mark_against(sections, slid(truth, vec2(0.0, 15.0))).outcome(:sides) == :shown
  expect mark_against(sections, slid(truth, vec2(0.0, 17.0))).outcome(:sides) == :unclear
}

test "all her shapes but one stay right, unless a slide fits them better" {
  truth = [circle(:artery, 30.0, 0.0), circle(:artery, 30.0, 16.0), circle(:artery, 30.0, 32.0)]
  sections = truth.map(section_like)
  expect mark_against(sections, slid(truth, vec2(0.0, 16.0))).right_count() == 2
  expect mark_against(sections, slid(truth, vec2(0.0, 17.0))).right_count() == 0
}

test "a drawing that has slid still has no branch matched from over 30 mm" {
  branch = Section { ..section_like(circle(:artery, 20.0, 30.0)), source: :tube(0.0, true) }
  sections = [section_like(circle(:artery, 4.0, 30.0, across: 16.0)), branch]

  // The second is right for the trunk, which leaves the branch one that's 12 mm away.
  drawing = [circle(:artery, 8.0, 30.0, across: 6.0), circle(:artery, 13.0, 30.0, across: 16.0)]
  vein = circle(:vein, 30.0, -20.0)
  (left, partner) = each((18.0, some(0)), (19.0, none))
  report = mark_against(
    sections + [section_like(vein)],
    slid(drawing + [circle(:vein, 33.0, -20.0)], vec2(-left, 0.0)),
  )
  expect report.partners == [some(1), partner, some(2)]
}

// The shapes are huddled, so that they compete for partners.
test "fitting agrees with a model that tries every pairing" (seed: u32) {
  var rng = random.new(seed)
  for _ in 0..45 {
    truth = List.filled_by(rng.between(1, 5), _ => {
      spot = random_offset(edit rng, 0.0, 25.0, between)
      circle(if rng.chance(0.7) { Tissue.artery } else { Tissue.vein }, spot.x, spot.y)
    })

    slide = random_offset(edit rng, 0.0, 25.0, between)
    var drawing =
      truth.map(shape => shape.moved(slide + random_offset(edit rng, 0.0, 12.0, between)))
    rng.shuffle(edit drawing)
    if rng.chance(0.3) { drawing = with_labels_swapped(drawing, :artery, :vein) }

    sections = truth.map(section_like)
    expect fits_some_way(drawing, sections) == plain_fit.fits_some_way(drawing, sections)
    expect (slide_in(drawing, sections) is not none) == plain_fit.has_slid(drawing, sections)
    expect is_only_mislabeled(drawing, sections) == plain_fit.is_only_mislabeled(drawing, sections)
  }
}
