// What a shop sheet says, before anything is placed. Parts refer to each other by name.
import ./fraction { Fraction }
import ./space { Axis, Face, PerAxis }

// Something that keeps the sheet from being checked. It has no line if something is missing.
pub data Mistake { line: Int?, message: Text }

pub data Sheet { title: Text?, parts: List<Part> }

pub data Part {
  line: Int,
  name: Text,
  // How far the wood may swell or shrink, for each inch across its grain.
  movement_rate: Fraction,
  // The sizes on the cut list. The length runs with the grain.
  cut: PerAxis<Fraction>,
  grain: Axis,
  width_axis: Axis,
  pins: List<Pin> = [],
}

pub data FaceOf { part: Text, face: Face }

// A distance along an axis, from another part's face or else from zero.
pub data Position { base: FaceOf?, offset: Fraction }

// One statement of where a part goes on one axis.
pub data Pin { line: Int, axis: Axis, rule: PinRule }
pub type PinRule = face_at(Face, Position) | centered_on(Text)

// The part that this pin is measured from, if any.
pub fn Pin.base(self) -> Str? {
  match @rule {
    :face_at(_, position) => (try position.base).part
    :centered_on(part) => part
  }
}

pub fn Part.mistake(self, message: Str) -> Mistake { Mistake { line: @line, message } }
