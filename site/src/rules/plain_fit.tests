// A slow, plain model of when a drawing fits its cut, which tries every pairing.
import vectors { vec2 }
import ./drawing { Reorientation, Shape }
import ./samples { slid }
import ./slice { Section }

fn fits(drawing: [Shape], sections: [Section], within: F64 = 10.0) -> Bool {
  first = sections.first() else return drawing.is_empty()
  for i, shape in drawing {
    if shape.tissue == first.tissue
        and (shape.oval.center - first.oval.center).length() <= within
        and fits(drawing[..i] + drawing[i + 1..], sections[1..], within: within) {
      return true
    }
  }

  false
}

pub fn fits_some_way(drawing: [Shape], sections: [Section]) -> Bool {
  fits(drawing, sections)
    or Reorientation.all.any(way => fits(drawing.map(shape => shape.reoriented(way)), sections))
}

pub fn has_slid(drawing: [Shape], sections: [Section], within: F64 = 10.0) -> Bool {
  var move = vec2(0.0, 0.0)
  for section in sections { move += section.oval.center / F64(sections.size) }
  for shape in drawing { move -= shape.oval.center / F64(drawing.size) }

  not fits_some_way(drawing, sections)
    and move.length() <= 20.0
    and fits(slid(drawing, move), sections, within: within)
}

pub fn is_only_mislabeled(drawing: [Shape], sections: [Section]) -> Bool {
  not fits_some_way(drawing, sections)
    and fits(
      drawing.map(shape => Shape { ..shape, tissue: :node }),
      sections.map(section => Section { ..section, tissue: :node }),
    )
}
