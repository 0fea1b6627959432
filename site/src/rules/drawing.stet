// What the student puts on the cut face: labeled ovals.
import json { Json }
import vectors { vec2 }
import ./oval { Oval }
import ./specimen { Tissue }

pub data Shape { tissue: Tissue, oval: Oval }
pub Shape is Json

pub table Flip | words: Str      | x: F64 | y: F64 {
  sideways     | "left to right" | -1.0   | 1.0
  upside_down  | "top to bottom" | 1.0    | -1.0
}

pub fn Shape.flipped(self, flip: Flip) -> Shape {
  Shape {
    ..self,
    oval: Oval { ..@oval, center: @oval.center * vec2(flip.x, flip.y), angle: -@oval.angle },
  }
}
