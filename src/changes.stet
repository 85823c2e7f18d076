// Lists the figures that differ between a sheet and its corrected copy.
import ./fraction { Fraction }
import ./sheet { Fastening, Part, Sheet, Tenon }
import ./space { Axis, PerAxis }

// One of the measurements on a line.
pub type Figure = length | width | thickness | socket | play(Axis)

// `subject` names what the line lists.
pub data Change { line: Int, subject: Text, figure: Figure, was: Fraction, now: Fraction }

// A figure as one sheet gives it.
data Reading { line: Int, subject: Text, figure: Figure, value: Fraction }

// The two sheets have the same lines. The changes go by line, and then in the order of Figure.
pub fn between(before: Sheet, after: Sheet) -> List<Change> {
  later = readings(after)
  var found = List<Change>()
  for index, reading in readings(before) {
    Reading { line, subject, figure, value } = reading
    now = later[index].value
    if now != value {
      found.push(Change { line, subject, figure, was: value, now })
    }
  }

  found.sorted_by(change => change.line)
}

fn readings(source: Sheet) -> List<Reading> {
  var all = List<Reading>()
  for part in source.parts {
    all.append(sizes(part.line, part.name, part.cut, part))
    for tenon in part.tenons { all.append(tenon_readings(tenon, part)) }
  }

  all + source.fastenings.flat_map(plays)
}

// A tenon's sizes run the same ways as its part's.
fn sizes(line: Int, subject: Str, size: PerAxis<Fraction>, part: Part) -> List<Reading> {
  thickness_axis = Axis.all.first_where(axis => axis != part.grain and axis != part.width_axis)
    else panic("there are three axes")
  [
    Reading { line, subject, figure: :length, value: size.on(part.grain) },
    Reading { line, subject, figure: :width, value: size.on(part.width_axis) },
    Reading { line, subject, figure: :thickness, value: size.on(thickness_axis) },
  ]
}

fn tenon_readings(tenon: Tenon, part: Part) -> List<Reading> {
  subject = tenon.name(part.name)
  var all = sizes(tenon.line, subject, tenon.size, part)
  if tenon.socket is :blind(depth) {
    all.push(Reading { line: tenon.line, subject, figure: :socket, value: depth })
  }

  all
}

fn plays(fastening: Fastening) -> List<Reading> {
  Axis.all.map(axis => Reading {
    line: fastening.line,
    subject: "{fastening.first} to {fastening.second}",
    figure: :play(axis),
    value: fastening.play.on(axis),
  })
}
