// Her latest marked cuts. The record holds no verdicts, so none can disagree with its picture.
import json { Json }
import ./drawing { Shape }
import ./marking { Report, mark, mark_against }
import ./plane { Side }
import ./question { Question }
import ./slice { Section, slice }

pub const most_cuts = 30

// This has the slice itself and not its seed, since a later release may set another cut from that.
pub data Cut { side: Side, sections: List<Section>, drawing: List<Shape> }
pub Cut is Json

pub fn Cut.of(question: Question, drawing: [Shape]) -> Cut {
  claim identical(result.sections, slice(question.specimen, question.plane))
  claim result.side == question.plane.side() and identical(result.drawing[..], drawing)
  claim if mark(question, drawing) returns report { identical(result.report(), report) }

  Cut { side: question.plane.side(), sections: question.answer(), drawing }
}

pub fn Cut.report(self) -> Report { mark_against(@sections, @drawing) }

// The newest cut is first.
pub type Record { pub readonly cuts: List<Cut> = [] } where cuts.size <= most_cuts
pub Record is Json

pub fn Record.new() -> Record { Record {} }

pub fn Record.add(edit self, cut: Cut) {
  claim @cuts.size == min(old @cuts.size + 1, 30) and identical(@cuts[0], cut)
  claim every i in 1..@cuts.size { identical(@cuts[i], (old @cuts)[i - 1]) }

  @cuts.truncate(most_cuts - 1)
  @cuts.insert(0, cut)
}
