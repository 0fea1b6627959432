// The five mistakes that the record counts, and what one marked cut says about each.
import ./drawing { Flip }
import ./marking { Report }
import ./relationships { Direction, Fate, relationships }

pub type Mistake = flips_across | flips_down | flattens_across | flattens_down | turns

pub type Finding = untested | avoided | made

pub fn finding(report: Report, mistake: Mistake) -> Finding {
  match mistake {
    :flips_across => finding_in(report, :across, :flipped)
    :flips_down => finding_in(report, :down, :flipped)
    :flattens_across => finding_in(report, :across, :flattened)
    :flattens_down => finding_in(report, :down, :flattened)
    :turns => finding_of(report.is_turned(), report.sections.size >= 2)
  }
}

fn finding_in(report: Report, direction: Direction, fate: Fate) -> Finding {
  mirror = if direction == :across { Flip.sideways } else { Flip.upside_down }
  is_mirrored = report.flip == mirror
  related = relationships(report).filter(found => found.direction == direction)
  is_usual = related.count(found => found.fate == fate) * 2 > related.size
  finding_of(is_usual or (is_mirrored and fate == :flipped), is_mirrored or not related.is_empty())
}

table finding_of(is_made: Bool, is_tested: Bool) -> Finding {
  true  | _     => :made
  false | true  => :avoided
  false | false => :untested
}
