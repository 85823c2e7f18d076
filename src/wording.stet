// Puts each finding into the shop's words.
import ./cuts { WrongCut }
import ./fraction
import ./sheet { Part }
import ./space { Axis }

// `line` is where on the sheet to make the change.
pub data Correction { line: Int, fault: Text, fix: Text }

table Dimension | measure: Str | too_little: Str {
  length        | "long"       | "short"
  width         | "wide"       | "narrow"
  thickness     | "thick"      | "thin"
}

fn dimension(part: Part, axis: Axis) -> Dimension {
  if axis == part.grain { :length } else if axis == part.width_axis { :width } else { :thickness }
}

pub fn wrong_cut(wrong: WrongCut) -> Correction {
  part = wrong.placed.part
  cut = part.cut.on(wrong.axis)
  words = dimension(part, wrong.axis)
  error = if cut.below(wrong.needed) {
    "{wrong.needed.minus(cut)} too {words.too_little}"
  } else {
    "{cut.minus(wrong.needed)} too {words.measure}"
  }

  var sum = "It has to fill {wrong.placed.body.on(wrong.axis).size()}"
  for end in [wrong.axis.low, wrong.axis.high] {
    reach = part.reach(end)
    if not reach.is_zero() { sum.add(", plus {reach} for its {end.name} tenon") }
  }

  Correction {
    line: part.line,
    fault: "{part.name}, at {cut}, is {error}. {sum}.",
    fix: "Cut it {wrong.needed} {words.measure}.",
  }
}
