// Marks a drawing against the true slice, and says what that shows about each skill.
import json { Json }
import ./drawing { Flip, Shape }
import ./flaws { Flaw, flaws_of, is_plainly_oval }
import ./matching { is_one_to_one, match_shapes }
import ./mirror { flip_in, flipped, shows_its_side }
import ./question { Question }
import ./slice { Section, slice }

// Keeping left and right, stretching a slanted tube, and finding every branch.
pub type Skill = sides | slant | branches
pub Skill is Json

// A cut is `unclear` about a skill if it didn't test it, or the drawing went wrong in another way.
pub type Outcome = shown | slipped | unclear

// A mirrored drawing is flipped back before its shapes are judged, so that one mistake isn't
// counted again for every shape. `shapes` is the drawing after that.
pub type Report {
  pub readonly sections: List<Section>,
  pub readonly flip: Flip?,
  pub readonly shapes: List<Shape>,
  pub readonly partners: List<Int?>,
}
  claim @partners.size == @sections.size
  claim is_one_to_one(@partners, @shapes.size)

pub fn mark(question: Question, drawing: [Shape]) -> Report {
  claim identical(result.sections, slice(question.specimen, question.plane))
  claim result.shapes.size == drawing.size
  claim result.flip == flip_in(drawing, result.sections)
  claim identical(result.shapes, flipped(drawing, result.flip))

  sections = question.answer()
  flip = flip_in(drawing, sections)
  shapes = flipped(drawing, flip)
  partners = match_shapes(sections, shapes)
  Report { sections, flip, shapes, partners }
}

// The drawing that's exactly right.
pub fn model_drawing(question: Question) -> List<Shape> {
  question.answer().map(section => Shape { tissue: section.tissue, oval: section.oval })
}

// These take the position of a true shape.
pub fn Report.shape_for(self, at: Int) -> Shape? { @shapes[try @partners[at]] }

pub fn Report.flaws(self, at: Int) -> List<Flaw> {
  flaws_of(@shape_for(at) else return [], @sections[at])
}

pub fn Report.is_missed(self, at: Int) -> Bool { @partners[at] is none }
pub fn Report.is_right(self, at: Int) -> Bool { not @is_missed(at) and @flaws(at).is_empty() }

// Once a vessel has forked, each of its limbs counts as a branch.
pub fn Report.is_branch(self, at: Int) -> Bool {
  @sections.any(other => other.tissue == @sections[at].tissue and other.source is :tube(_, true))
}

pub fn Report.right_count(self) -> Int { @positions().count(at => @is_right(at)) }

// The positions in the drawing of the shapes that stand for nothing.
pub fn Report.extras(self) -> List<Int> {
  claim every drawn in 0..@shapes.size { result.has(drawn) != @partners.has(drawn) }

  List.filled_by(@shapes.size, drawn => drawn).filter(drawn => not @partners.has(drawn))
}

pub fn Report.is_perfect(self) -> Bool {
  @flip is none and @right_count() == @sections.size and @extras().is_empty()
}

pub fn Report.outcome(self, skill: Skill) -> Outcome {
  match skill {
    :sides => outcome_of(@flip is not none, shows_its_side(@shapes, @sections))
    :slant => @slant_outcome()
    :branches => @branches_outcome()
  }
}

fn Report.slant_outcome(self) -> Outcome {
  slanted = @positions()
    .filter(at => @sections[at].source is :tube(_, _) and is_plainly_oval(@sections[at].oval))
  is_any_amiss =
    slanted.any(at => @is_missed(at) or @flaws(at).any(flaw => flaw is :too_long | :wrong_way))
  outcome_of(
    slanted.any(at => @flaws(at).has(:too_round)),
    not slanted.is_empty() and not is_any_amiss,
  )
}

// Scattering spare shapes would find every branch too, so a drawing with extras shows nothing.
fn Report.branches_outcome(self) -> Outcome {
  branches = @positions().filter(at => @is_branch(at))
  outcome_of(branches.any(at => @is_missed(at)), not branches.is_empty() and @extras().is_empty())
}

table outcome_of(has_slipped: Bool, is_shown: Bool) -> Outcome {
  true  | _     => :slipped
  false | true  => :shown
  false | false => :unclear
}

fn Report.positions(self) -> List<Int> { List.filled_by(@sections.size, at => at) }
