// Marks a drawing against the true slice, and says what that shows about each skill.
import json { Json }
import ./drawing { Reorientation, Shape, put_back }
import ./fit { is_only_mislabeled, slide_in }
import ./flaws { Flaw, deserves, flaws_of, is_in_place, is_plainly_oval, is_right }
import ./matching { is_one_to_one, keeps_limbs_in_reach, match_moved_shapes, match_shapes }
import ./reading { reading_of, shows_its_side }
import ./question { Question }
import ./slice { Section, slice }
import ./tally { count_right }

// Keeping left and right, stretching a slanted tube, and finding every branch.
pub type Skill = sides | slant | branches
pub Skill is Json

// A cut is `unclear` about a skill if it didn't test it, or the drawing went wrong in another way.
pub type Outcome = shown | slipped | unclear

// A mirrored or turned drawing is put back before its shapes are judged, so that one mistake isn't
// counted again for every shape. `shapes` is the drawing after that. One that has slid stays where
// she drew it.
pub type Report {
  pub readonly sections: List<Section>,
  pub readonly reorientation: Reorientation?,
  pub readonly shapes: List<Shape>,
  pub readonly partners: List<Int?>,
}
  claim @partners.size == @sections.size
  claim is_one_to_one(@partners, @shapes.size)
  claim keeps_limbs_in_reach(@partners, @sections, @shapes)

pub fn mark(question: Question, drawing: [Shape]) -> Report {
  claim identical(result.sections, slice(question.specimen, question.plane))
  claim result.shapes.size == drawing.size

  spec reading = reading_of(drawing, slice(question.specimen, question.plane))
  claim result.reorientation == reading.reorientation()
  claim identical(result.shapes, put_back(drawing, result.reorientation))
  claim result.partners == match reading {
    :slid(move) => match_moved_shapes(result.sections, result.shapes, move)
    :as_drawn | :reoriented(_) => match_shapes(result.sections, result.shapes)
  }

  // If her drawing has slid, or only its labels are wrong, it's marked just as she drew it.
  claim if slide_in(drawing, result.sections) is not none
      or is_only_mislabeled(drawing, result.sections) {
    result.reorientation is none and identical(result.shapes[..], drawing)
  }

  mark_against(question.answer(), drawing)
}

// The record marks its cuts again by this, since it keeps no specimens.
pub fn mark_against(take sections: List<Section>, drawing: [Shape]) -> Report {
  reading = reading_of(drawing, sections)
  reorientation = reading.reorientation()
  shapes = put_back(drawing, reorientation)
  partners = match reading {
    :slid(move) => match_moved_shapes(sections, shapes, move)
    :as_drawn | :reoriented(_) => match_shapes(sections, shapes)
  }

  Report { sections, reorientation, shapes, partners }
}

// The drawing that's exactly right.
pub fn model_drawing(question: Question) -> List<Shape> {
  question.answer().map(section => Shape { tissue: section.tissue, oval: section.oval })
}

// These take the position of a true shape.
pub fn Report.shape_for(self, at: Int) -> Shape? { @shapes[try @partners[at]] }

pub fn Report.flaws(self, at: Int) -> List<Flaw> {
  flaws_of(@shape_for(at) else return [], @sections[at])
}

pub fn Report.is_missed(self, at: Int) -> Bool { @partners[at] is none }

pub fn Report.is_right(self, at: Int) -> Bool {
  @shape_for(at) is some(shape) and is_right(shape, @sections[at])
}

pub fn Report.is_branch(self, at: Int) -> Bool { @sections[at].is_limb_among(@sections) }

pub fn Report.is_turned(self) -> Bool { @reorientation is some(way) and way.is_turn }
pub fn Report.right_count(self) -> Int { count_right(@shapes, @sections, @partners) }

// The positions in the drawing of the shapes that stand for nothing.
pub fn Report.extras(self) -> List<Int> {
  claim every drawn in 0..@shapes.size { result.has(drawn) != @partners.has(drawn) }

  List.filled_by(@shapes.size, drawn => drawn).filter(drawn => not @partners.has(drawn))
}

pub fn Report.is_perfect(self) -> Bool {
  claim result
    == (@reorientation is none and @has_no_extras() and every at in 0..@sections.size {
      @partners[at] is some(drawn) and flaws_of(@shapes[drawn], @sections[at]).is_empty()
    })

  @reorientation is none and @right_count() == @sections.size and @extras().is_empty()
}

pub fn Report.outcome(self, skill: Skill) -> Outcome {
  claim (result == :slipped) == @slips_on(skill)
  claim (result == :shown) == (not @slips_on(skill) and @has_evidence_of(skill))

  // Whatever those rules say, a drawing that has nothing near its place never earns a step.
  claim if result == :shown {
    any shape in @shapes {
      any section in @sections { is_in_place(shape, section) }
    }
  }

  match skill {
    :sides => outcome_of(@reorientation is not none, shows_its_side(@shapes, @sections, @partners))
    :slant => @slant_outcome()
    :branches => @branches_outcome()
  }
}

fn Report.slant_outcome(self) -> Outcome {
  slanted = @positions()
    .filter(at => @sections[at].source is :tube(_, _) and is_plainly_oval(@sections[at].oval))
  is_any_amiss = slanted.any(at => @flaws(at).any(flaw => flaw != :misplaced))
  outcome_of(
    slanted.any(at => @flaws(at).has(:too_round)),
    @has_found(slanted) and not is_any_amiss,
  )
}

fn Report.branches_outcome(self) -> Outcome {
  branches = @positions().filter(at => @is_branch(at))
  outcome_of(branches.any(at => @is_missed(at)), @has_found(branches))
}

// Whether there are true shapes to find, and each is drawn in place. Scattering spare shapes would
// do that too, so a drawing with extras has found nothing.
fn Report.has_found(self, wanted: [Int]) -> Bool {
  not wanted.is_empty()
    and wanted.all(at => @shape_for(at) is some(shape) and is_in_place(shape, @sections[at]))
    and @extras().is_empty()
}

table outcome_of(has_slipped: Bool, is_shown: Bool) -> Outcome {
  true  | _     => :slipped
  false | true  => :shown
  false | false => :unclear
}

fn Report.positions(self) -> List<Int> { List.filled_by(@sections.size, at => at) }

// The rest says what README.md calls a slip, and what shows a skill.

spec fn Report.slips_on(self, skill: Skill) -> Bool {
  match skill {
    :sides => @reorientation is not none
    :slant => any at in 0..@sections.size { @is_slanted_tube(at) and @has_flaw(at, :too_round) }
    :branches => any at in 0..@sections.size { @is_limb(at) and @partners[at] is none }
  }
}

spec fn Report.has_evidence_of(self, skill: Skill) -> Bool {
  match skill {
    :sides => shows_its_side(@shapes, @sections, @partners)
    :slant => @has_no_extras()
      and (any at in 0..@sections.size { @is_slanted_tube(at) })
      and every at in 0..@sections.size {
        if @is_slanted_tube(at) {
          @is_placed(at) and every flaw: Flaw { flaw == :misplaced or not @has_flaw(at, flaw) }
        }
      }
    :branches => @has_no_extras()
      and (any at in 0..@sections.size { @is_limb(at) })
      and every at in 0..@sections.size {
        if @is_limb(at) { @is_placed(at) }
      }
  }
}

spec fn Report.has_no_extras(self) -> Bool {
  every drawn in 0..@shapes.size { @partners.has(drawn) }
}

spec fn Report.is_slanted_tube(self, at: Int) -> Bool {
  @sections.get(at) is some(section)
    and section.source is :tube(_, _)
    and section.oval.elongation() >= 1.3
}

spec fn Report.is_limb(self, at: Int) -> Bool {
  @sections.get(at) is some(section) and any other in @sections {
    other.tissue == section.tissue and other.source is :tube(_, true)
  }
}

spec fn Report.is_placed(self, at: Int) -> Bool {
  require 0 <= at < @sections.size

  @partners[at] is some(drawn) and is_in_place(@shapes[drawn], @sections[at])
}

spec fn Report.has_flaw(self, at: Int, flaw: Flaw) -> Bool {
  require 0 <= at < @sections.size

  @partners[at] is some(drawn) and deserves(flaw, @shapes[drawn], @sections[at])
}
