// What the student puts on the cut face: labeled ovals.
import json { Json }
import vectors { vec2 }
import ./oval { Oval }
import ./space { Spot }
import ./specimen { Tissue }

pub data Shape { tissue: Tissue, oval: Oval }
pub Shape is Json

// The moves that can put a whole layout right: two mirrors, and three turns about the sheet's
// middle. `mistake` is what the move undoes. Of two that do as well, the earlier is named.
pub table Flip  | mistake: Str                        | is_turn: Bool {
  sideways      | "Mirrored left to right"            | false
  upside_down   | "Mirrored top to bottom"            | false
  half_turn     | "Turned halfway round"              | true
  quarter_left  | "Turned a quarter clockwise"        | true
  quarter_right | "Turned a quarter counterclockwise" | true
}

pub fn Shape.flipped(self, flip: Flip) -> Shape {
  (x, y) = (@oval.center.x, @oval.center.y)
  (center, angle) = match flip {
    :sideways => (vec2(-x, y), -@oval.angle)
    :upside_down => (vec2(x, -y), -@oval.angle)
    :half_turn => (vec2(-x, -y), @oval.angle)
    :quarter_left => (vec2(y, -x), @oval.angle - 90.0)
    :quarter_right => (vec2(-y, x), @oval.angle + 90.0)
  }

  Shape { ..self, oval: Oval { ..@oval, center, angle } }
}

pub fn Shape.moved(self, move: Spot) -> Shape {
  Shape { ..self, oval: Oval { ..@oval, center: @oval.center + move } }
}
