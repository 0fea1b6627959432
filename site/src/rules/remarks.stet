// Puts a report into words.
import ./drawing { Shape }
import ./flaws { Flaw, distance_from_place, is_in_place, place_tolerance, turn_tolerance }
import ./marking { Report }
import ./oval { Oval }
import ./relationships { Relationship }
import ./slice { Section }
import ./space { Spot }
import ./specimen { Tissue }

// What's said about one shape. `spot` is where its number goes on the sheet.
pub data Remark {
  key number: Int,
  title: Text,
  words: Text,
  tissue: Tissue,
  spot: Spot,
  is_right: Bool = false,
}

pub fn headline(report: Report) -> Text {
  if report.reorientation is some(way) { return way.words }
  if report.is_perfect() { "You saw the slice" } else { score(report) }
}

pub fn score(report: Report) -> Text {
  extras = report.extras().size
  right = "{report.right_count()} of {report.sections.size} right"
  if extras == 0 { right } else { "{right}, and {extras} extra" }
}

// There's one for each true shape, and then one for each drawn shape that stands for nothing.
pub fn remarks(report: Report) -> List<Remark> {
  var all = List.filled_by(report.sections.size, at => remark_on(report, at))
  for drawn in report.extras() {
    shape = report.shapes[drawn]
    all.push(Remark {
      number: all.size + 1,
      title: "Extra {shape.tissue.name}",
      words: words_on_extra(report, shape),
      tissue: shape.tissue,
      spot: shape.oval.center,
    })
  }

  all
}

fn remark_on(report: Report, at: Int) -> Remark {
  section = report.sections[at]
  Remark {
    number: at + 1,
    title: title_of(section),
    words: words_on(report, at),
    tissue: section.tissue,
    spot: section.oval.center,
    is_right: report.is_right(at),
  }
}

fn title_of(section: Section) -> Text {
  section.tissue.label + if section.source is :tube(_, true) { " branch" } else { "" }
}

fn words_on(report: Report, at: Int) -> Text {
  if report.is_right(at) { return "Well seen." }

  section = report.sections[at]
  shape = report.shape_for(at)
    else return "Missed. The plane meets the {section.tissue.name} in {places(report, section.tissue)}."
  report.flaws(at).map(flaw => explain(flaw, shape, section)).join(" ")
}

// Their number is only to blame if she has drawn more shapes with this label than the cut has. A
// next slice may have none.
fn words_on_extra(report: Report, shape: Shape) -> Text {
  name = shape.tissue.name
  own = report.sections.filter(section => section.tissue == shape.tissue)
  if own.is_empty() {
    "The plane doesn't meet the {name} at all."
  } else if report.shapes.count(other => other.tissue == shape.tissue) > own.size {
    "The plane meets the {name} in just {places(report, shape.tissue)}."
  } else if own.any(
    section => is_in_place(shape, section) or section.oval.contains(shape.oval.center)
  ) {
    "Another of your shapes already stands for the {name} here."
  } else {
    "The plane doesn't meet the {name} here."
  }
}

fn explain(flaw: Flaw, shape: Shape, section: Section) -> Text {
  (drawn, truth) = (shape.oval, section.oval)
  match flaw {
    :wrong_label => "You labeled it “{shape.tissue.name}”."
    :misplaced => "Yours is {figure_past(place_tolerance, distance_from_place(shape, section))} mm out, too far {direction(drawn.center - truth.center)}."
    :too_round if section.source is :tube(slant, _) =>
      "Too round. A {slant.to_fixed(0)}° slant stretches it to {measurements(truth)}."
    :too_round => "Too round. It’s {measurements(truth)}."
    :too_long => "Too stretched. It’s {measurements(truth)}."
    :wrong_way => "Your oval is turned {figure_past(turn_tolerance, drawn.turn_from(truth))}° from the true one."
    :too_small => "Too small."
    :too_large => "Too large."
  }
}

// A fault's figure is never rounded down into the tolerance that it's outside.
fn figure_past(tolerance: F64, amount: F64) -> Text { max(amount, tolerance + 1.0).to_fixed(0) }

fn places(report: Report, tissue: Tissue) -> Text {
  report.sections.count(section => section.tissue == tissue).with_noun("place", "places")
}

fn measurements(oval: Oval) -> Text { "{oval.length.to_fixed(0)} by {oval.width.to_fixed(0)} mm" }

fn direction(offset: Spot) -> Str {
  if offset.x.abs() > offset.y.abs() {
    return if offset.x < 0.0 { "left" } else { "right" }
  }

  if offset.y < 0.0 { "up" } else { "down" }
}

// Compares her order or gap with the truth, for a relationship that wasn't kept.
pub fn sentence_on(report: Report, lost: Relationship) -> Text {
  (first, second) = (name_of(report, lost.first), name_of(report, lost.second))
  if lost.fate == :flipped {
    return match lost.direction {
      :across => "You put the {second} left of the {first}. It lies to the right."
      :down => "You put the {second} above the {first}. It lies below."
    }
  }

  beyond = if lost.direction == :across { "to the right of" } else { "below" }
  truth = "The {second} lies {lost.true_gap.to_fixed(0)} mm {beyond} the {first}."
  gap = lost.drawn_gap.round()
  if gap < 0.0 {
    "{truth} You flattened that, and put it {gap.abs().to_fixed(0)} mm the other way."
  } else {
    "{truth} You flattened that to {gap.abs().to_fixed(0)} mm."
  }
}

fn name_of(report: Report, at: Int) -> Text {
  "{title_of(report.sections[at]).lower_ascii()} ({at + 1})"
}
