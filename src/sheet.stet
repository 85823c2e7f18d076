// What a shop sheet says, before anything is placed. Parts refer to each other by name.
import ./fraction { Fraction }
import ./ratio { Ratio }
import ./space { Axis, Face, PerAxis }

// Something that keeps the sheet from being checked. It has no line if something is missing.
pub data Mistake { line: Int?, message: Text }

pub data Sheet { title: Text?, shop: Shop, parts: List<Part>, fastenings: List<Fastening> }

pub spec fn have_distinct_names(parts: [Part]) -> Bool {
  opaque
  every later in 0..parts.size, earlier in 0..later { parts[earlier].name != parts[later].name }
}

pub type Distance = Fraction where fraction.zero().at_most(it)

// The shop's own rules.
pub data Shop {
  // The least wood to leave around a socket.
  minimum_wood: Fraction,
  // How much deeper than its tenon a blind socket has to be.
  socket_clearance: Distance,
  // The most wood, measured across the grain, that may be held with no play.
  fixed_width: Fraction,
  // The least length for a tenon. Without it, any length passes.
  shortest_tenon: Fraction? = none,
} where fraction.zero().below(minimum_wood)

pub type Part {
  pub line: Int,
  pub readonly name: Text,
  // How far the wood may swell or shrink, for each inch across its grain.
  pub movement_rate: Fraction,
  // The sizes on the cut list. The length runs with the grain.
  pub cut: PerAxis<Fraction>,
  pub grain: Axis,
  pub width_axis: Axis,
  pub readonly placements: List<Placement> = [],
  pub readonly tenons: List<Tenon> = [],
}
  claim are_shoulders_placed(@tenons, @placements)

pub spec fn are_shoulders_placed(tenons: [Tenon], placements: [Placement]) -> Bool {
  opaque
  every tenon in tenons {
    any placement in placements { placement.is_shoulder_of(tenon) }
  }
}

// Whether this puts the tenon's end of its part right against the near face of its host.
pub spec fn Placement.is_shoulder_of(self, tenon: Tenon) -> Bool {
  :face_at(face, position) = @rule else return false
  base = position.base else return false
  face == tenon.end
    and base.part == tenon.host
    and base.face.is_opposite(face)
    and position.offset.equals(ratio.whole(0))
}

// A part with no positions or tenons yet.
pub fn Part.new(
  line: Int,
  name: Str,
  movement_rate: Fraction,
  cut: PerAxis<Fraction>,
  grain: Axis,
  width_axis: Axis,
) -> Part {
  Part { line, name, movement_rate, cut, grain, width_axis }
}

pub data FaceOf { part: Text, face: Face }

// A distance along an axis, from another part's face or else from zero.
pub data Position { base: FaceOf?, offset: Fraction }

// One statement of where a part goes on one axis.
pub data Placement { line: Int, axis: Axis, rule: PlacementRule }
  where if rule is :face_at(face, _) { face.axis == axis } else { true }

pub type PlacementRule = face_at(Face, Position) | centered_on(Text)

// The part that this placement is measured from, if any.
pub fn Placement.base(self) -> Str? {
  match @rule {
    :face_at(_, position) => (try position.base).part
    :centered_on(part) => part
  }
}

fn Part.is_face_placed(self, face: Face) -> Bool {
  @placements.any(placement => placement.rule is :face_at(placed_face, _) and placed_face == face)
}

// If so, it fills the room between them, whatever the cut list says.
pub fn Part.is_placed_by_both_faces(self, axis: Axis) -> Bool {
  @is_face_placed(axis.low) and @is_face_placed(axis.high)
}

pub fn Part.mistake(self, message: Str) -> Mistake { Mistake { line: @line, message } }

// A tongue on one end of a part, with the socket that's cut for it in `host`.
pub data Tenon {
  line: Int,
  end: Face,
  host: Text,
  size: PerAxis<Fraction>,
  socket: SocketDepth,
  // On an axis with no inset, the tenon is centered.
  insets: List<Inset> = [],
  play: Play,
}

// How far a joint can slide each way from where it's assembled.
pub type Play = PerAxis<Distance>

pub type SocketDepth = blind(Fraction) | through
pub data Inset { distance: Fraction, from: Face }

pub fn Tenon.length(self) -> Fraction { @size.on(@end.axis) }
pub fn Tenon.name(self, part: Str) -> Text { "{part}'s {@end.name} tenon" }

// The length of the longest tenon on this face, or zero.
pub spec fn longest_on(tenons: [Tenon], face: Face) -> Ratio {
  last = tenons.last() else return ratio.whole(0)
  longest = longest_on(tenons[..tenons.size - 1], face)
  length = last.length().exact()
  if last.end == face and longest.at_most(length) { length } else { longest }
}

// How far the part reaches past this face: the length of its longest tenon there, or zero.
pub fn Part.reach(self, face: Face) -> Fraction {
  claim result.equals(longest_on(@tenons, face))
  claim ratio.whole(0).at_most(result.exact())
  claim every tenon in @tenons {
    if tenon.end == face { tenon.length().exact().at_most(result.exact()) }
  }

  var longest = fraction.zero()
  for index, tenon in @tenons {
    invariant longest.equals(longest_on(@tenons[..index], face))

    if tenon.end == face { longest = fraction.larger(longest, tenon.length()) }
  }

  longest
}

pub fn Part.add_placement(edit self, take placement: Placement) { @placements.push(placement) }

// A tenon also places its end of the part, since its shoulder sits against the host.
pub fn Part.add_tenon(edit self, take tenon: Tenon) {
  host_face = FaceOf { part: tenon.host, face: tenon.end.opposite() }
  shoulder = Position { base: host_face, offset: fraction.zero() }
  @placements.push(Placement {
    line: tenon.line,
    axis: tenon.end.axis,
    rule: :face_at(tenon.end, shoulder),
  })

  @tenons.push(tenon)
}

// Gives each tenon the sizes and socket of the one that `resized` has for its line.
pub fn Part.resize_tenons(edit self, resized: Map<Int, Tenon>) {
  @tenons = @tenons.map(tenon => {
    Tenon { ..tenon, size: resized[tenon.line].size, socket: resized[tenon.line].socket }
  })
}

// A screw, bolt, button, pin or spot of glue that holds two parts together.
pub data Fastening {
  line: Int,
  first: Text,
  second: Text,
  // On an axis with no position, it's in the middle of where the parts meet.
  at: PerAxis<Position?>,
  play: Play,
} where first != second
