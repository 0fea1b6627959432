// What the student puts on the cut face: labeled ovals.
import json { Json }
import vectors { vec2 }
import ./oval { Oval }
import ./space { Spot }
import ./specimen { Tissue }

pub data Shape { tissue: Tissue, oval: Oval }
pub Shape is Json

// What she may have done to a whole layout: two mirrors, and three turns about the sheet's middle.
// Of two that explain a drawing as well, the earlier is named.
pub table Reorientation    | words: Str                          | is_turn: Bool {
  sideways                 | "Mirrored left to right"            | false
  upside_down              | "Mirrored top to bottom"            | false
  half_turn                | "Turned halfway round"              | true
  quarter_clockwise        | "Turned a quarter clockwise"        | true
  quarter_counterclockwise | "Turned a quarter counterclockwise" | true
}

// The one that undoes this.
pub fn Reorientation.inverse(self) -> Reorientation {
  match self {
    :sideways | :upside_down | :half_turn => self
    :quarter_clockwise => :quarter_counterclockwise
    :quarter_counterclockwise => :quarter_clockwise
  }
}

pub fn Shape.reoriented(self, way: Reorientation) -> Shape {
  (x, y) = (@oval.center.x, @oval.center.y)
  (center, angle) = match way {
    :sideways => (vec2(-x, y), -@oval.angle)
    :upside_down => (vec2(x, -y), -@oval.angle)
    :half_turn => (vec2(-x, -y), @oval.angle)
    :quarter_clockwise => (vec2(-y, x), @oval.angle + 90.0)
    :quarter_counterclockwise => (vec2(y, -x), @oval.angle - 90.0)
  }

  Shape { ..self, oval: Oval { ..@oval, center, angle } }
}

pub fn reoriented(drawing: [Shape], reorientation: Reorientation?) -> List<Shape> {
  drawing.map(shape => if reorientation is some(way) { shape.reoriented(way) } else { shape })
}

// The drawing as it would be if she hadn't mirrored or turned it.
pub fn put_back(drawing: [Shape], reorientation: Reorientation?) -> List<Shape> {
  reoriented(drawing, reorientation?.inverse())
}

pub fn Shape.moved(self, move: Spot) -> Shape {
  Shape { ..self, oval: Oval { ..@oval, center: @oval.center + move } }
}

pub fn moved(drawing: [Shape], move: Spot) -> List<Shape> {
  drawing.map(shape => shape.moved(move))
}
