// Her latest marked cuts. The record holds no verdicts, so none can disagree with its picture.
import json { Json }
import ./drawing { Shape }
import ./marking { Report, mark_against }
import ./plane { Side }
import ./question { Question }
import ./slice { Section }

pub const most_cuts = 30

// This has the slice itself and not its seed, since a later release may set another cut from that.
pub data Cut { side: Side, sections: List<Section>, drawing: List<Shape> }
pub Cut is Json

pub fn Cut.of(question: Question, drawing: [Shape]) -> Cut {
  Cut { side: question.plane.side(), sections: question.answer(), drawing }
}

pub fn Cut.report(self) -> Report { mark_against(@sections, @drawing) }

// The newest cut is first.
pub type Record { pub readonly cuts: List<Cut> = [] } where cuts.size <= most_cuts
pub Record is Json

pub fn Record.new() -> Record { Record {} }

pub fn Record.add(edit self, cut: Cut) {
  @cuts.truncate(most_cuts - 1)
  @cuts.insert(0, cut)
}
