// The five mistakes that the record counts, and what one marked cut says about each.
import ./drawing { Reorientation }
import ./marking { Report }
import ./relationships { Direction, Fate, Relationship, relationships }

pub type Mistake = flips_across | flips_down | flattens_across | flattens_down | turns

pub type Finding = untested | avoided | made

pub fn finding(report: Report, mistake: Mistake) -> Finding {
  claim (result == :made) == makes(report, mistake)
  claim (result != :untested) == (makes(report, mistake) or tests(report, mistake))

  match mistake {
    :flips_across => finding_in(report, :across, :flipped)
    :flips_down => finding_in(report, :down, :flipped)
    :flattens_across => finding_in(report, :across, :flattened)
    :flattens_down => finding_in(report, :down, :flattened)
    :turns => finding_of(report.is_turned(), report.sections.size >= 2)
  }
}

fn finding_in(report: Report, direction: Direction, fate: Fate) -> Finding {
  mirror = if direction == :across { Reorientation.sideways } else { Reorientation.upside_down }
  is_mirrored = report.reorientation == mirror
  along = relationships(report).filter(found => found.direction == direction)
  is_usual = along.count(found => found.fate == fate) * 2 > along.size
  finding_of(is_usual or (is_mirrored and fate == :flipped), is_mirrored or not along.is_empty())
}

table finding_of(is_made: Bool, is_tested: Bool) -> Finding {
  true  | _     => :made
  false | true  => :avoided
  false | false => :untested
}

// The rest is README.md's table.

spec fn tests(report: Report, mistake: Mistake) -> Bool {
  match mistake {
    :flips_across | :flattens_across =>
      report.reorientation == :sideways or related(report, :across).size > 0
    :flips_down | :flattens_down =>
      report.reorientation == :upside_down or related(report, :down).size > 0
    :turns => report.sections.size >= 2
  }
}

spec fn makes(report: Report, mistake: Mistake) -> Bool {
  match mistake {
    :flips_across =>
      report.reorientation == :sideways or are_mostly(related(report, :across), :flipped)
    :flips_down =>
      report.reorientation == :upside_down or are_mostly(related(report, :down), :flipped)
    :flattens_across => are_mostly(related(report, :across), :flattened)
    :flattens_down => are_mostly(related(report, :down), :flattened)
    :turns =>
      report.reorientation is some(:half_turn | :quarter_clockwise | :quarter_counterclockwise)
  }
}

spec fn related(report: Report, direction: Direction) -> [Relationship] {
  relationships(report).filter(found => found.direction == direction)
}

spec fn are_mostly(all: [Relationship], fate: Fate) -> Bool {
  all.count(found => found.fate == fate) > all.size / 2
}
