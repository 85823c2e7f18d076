// Draws sheets at random, for the tests of fixing.
import random
import ../fraction { Fraction }
import ../space { Face }
import ./helpers { inches }

pub const minimum_wood = "1/4"

// A sheet's lines, with what a test may know about it without asking the checker: the shop's
// shortest tenon, and how deep the deepest pin through each tenon is, by the tenon's line.
pub data Drawn { rows: List<Text>, shortest: Fraction, pin_depths: Map<Int, Fraction> }

pub fn Drawn.text(self) -> Text { @rows.join("\n") }

// The other lines keep their numbers.
pub fn Drawn.blank_out(edit self, start: Str) {
  for edit row in @rows {
    if row.starts_with(start) { row.clear() }
  }
}

pub fn eighths(count: Int) -> Fraction { fraction.whole(count).times(inches("1/8")) }

// Picks the drawn sheets' figures.
pub data Dice { rng: random.Rng }

pub fn Dice.new(seed: u64) -> Dice { Dice { rng: random.new(seed) } }
pub fn Dice.roll(edit self, low: Int, high: Int) -> Int { low + @rng.below(high - low + 1) }
fn Dice.one_in(edit self, count: Int) -> Bool { @roll(1, count) == 1 }

fn empty_sheet(edit dice: Dice, lowest: Int = 1) -> Drawn {
  least = eighths(dice.roll(lowest, 10))
  Drawn {
    rows: [
      "shop minimum wood {minimum_wood}",
      "shop socket clearance {dice.roll(0, 2)}/16",
      "shop fixed width 4",
      "shop shortest tenon {least}",
      "wood oak moves 1/8 per 12",
      "wood pine moves 1/16 per 12",
    ],
    shortest: least,
    pin_depths: Map(),
  }
}

// A post 3 square, with a rail on most of its sides. `longest` is the most eighths in a tenon.
pub fn post(edit dice: Dice, longest: Int = 24) -> Drawn {
  var sheet = empty_sheet(edit dice)
  sheet.rows.push("part post, oak, 12 x {dice.roll(2, 3)} x 3, grain up-down, width left-right")
  sheet.rows.push("left at 30, right at 33, front at 30, bottom at 0")
  joints = Joints { post_size: 24, shortest: 4, longest, through_one_in: 8 }
  for end in rail_ends(edit dice) { sheet.add_rail(end, joints, edit dice) }

  sheet
}

// A post that's about as thick as the shop's shortest tenon is long.
pub fn thin_post(edit dice: Dice) -> Drawn {
  var sheet = empty_sheet(edit dice, lowest: 6)
  size = dice.roll(6, 12)
  sheet.rows.push("part post, oak, 12 x {size}/8 x {size}/8, grain up-down, width left-right")
  sheet.rows.push("left at 30, front at 30, bottom at 0")
  joints = Joints { post_size: size, shortest: 3, longest: size, through_one_in: 2 }
  for end in rail_ends(edit dice) { sheet.add_rail(end, joints, edit dice) }

  sheet
}

fn rail_ends(edit dice: Dice) -> List<Face> {
  var ends: List<Face> = [:left, :right, :front, :back]
  dice.rng.shuffle(edit ends)
  ends.truncate(dice.roll(2, 4))
  ends
}

// What a post's joints are drawn from. The sizes are in eighths.
data Joints { post_size: Int, shortest: Int, longest: Int, through_one_in: Int }

fn Drawn.add_rail(edit self, end: Face, joints: Joints, edit dice: Dice) {
  name = "rail-{end.name}"
  side = if end.axis is :left_right { "front" } else { "left" }
  mouth = "post.{end.opposite().name}"
  (inward, outward) = if end.is_high { ("+", "-") } else { ("-", "+") }
  far_end = if dice.one_in(2) { ", {end.opposite().name} at {mouth} {outward} 18" } else { "" }
  @rows.push("part {name}, oak, 20 x 4 x 1/2, grain {end.axis.word}, width up-down")
  @rows.push(
    "bottom at {dice.roll(4, 5)}, {side} at post.{side} + {dice.roll(1, joints.post_size - 5)}/8{far_end}"
  )
  var pin_rows = List<Text>(), lengths = Map<Int, Int>()
  for edge in ["top", "bottom"][..dice.roll(1, 2)] {
    length = dice.roll(joints.shortest, joints.longest)
    depth = if dice.one_in(joints.through_one_in) {
      "through"
    } else {
      "{eighths(length + dice.roll(-2, 4))}"
    }

    @rows.push(
      "tenon {end.name} into post, {eighths(length)} x 1 x 1/2, socket {depth}, 1/2 from {edge}"
    )
    lengths[@rows.size] = length
    if dice.one_in(3) {
      pin = eighths(dice.roll(1, length))
      @pin_depths[@rows.size] = pin
      height = if edge == "top" { 3 } else { 1 }
      pin_rows.push("fasten post to {name}, at {mouth} {inward} {pin}, at {name}.bottom + {height}")
    }
  }

  // A pin that's given no height goes through each of the rail's tenons that reaches it.
  if dice.one_in(3) {
    pin = dice.roll(1, lengths.values().max() else panic("a rail has a tenon"))
    pin_rows.push("fasten {name} to post, at {mouth} {inward} {eighths(pin)}")
    for line, length in lengths {
      if pin <= length {
        @pin_depths[line] = fraction.larger(eighths(pin), @pin_depths.get(line) else eighths(pin))
      }
    }
  }

  @rows.append(pin_rows)
}

// Boards that are screwed one on another, in any order. Some also have a stub tenoned into them.
pub fn stack(edit dice: Dice) -> Drawn {
  var sheet = empty_sheet(edit dice), levels: List<Int> = [0, 1, 2, 3]
  dice.rng.shuffle(edit levels)
  for level in levels {
    wood = if dice.one_in(2) { "oak" } else { "pine" }
    grain = if dice.one_in(3) {
      "front-back, width left-right"
    } else {
      "left-right, width front-back"
    }

    sheet.rows.push("part board{level}, {wood}, 30 x 30 x 1, grain {grain}")
    sheet.rows.push("left at 0, front at 0, bottom at {level}")
    if dice.one_in(2) {
      sheet.rows.push("part stub{level}, oak, 9 x 1 x 1, grain left-right, width front-back")
      sheet.rows.push("front at {dice.roll(1, 28)}, bottom at {level}")
      sheet.rows.push("tenon left into board{level}, 1 x 1 x 1/2, socket 1")
    }
  }

  for _ in 0..dice.roll(2, 7) {
    level = dice.roll(0, 2)
    play = if dice.one_in(4) { ", play {eighths(dice.roll(0, 1))} front-back" } else { "" }
    at = "at board0.front + {dice.roll(0, 30)}, at board0.left + {dice.roll(10, 20)}"
    sheet.rows.push("fasten board{level} to board{level + 1}{play}, {at}")
  }

  sheet
}

// A stack with blocks around its boards. Most lie against one, but some are just clear of it, or
// touch only along an edge.
pub fn boxed_stack(edit dice: Dice) -> Drawn {
  var sheet = stack(edit dice)
  for level in 0..4 {
    for side in [Face.left, :front, :back] {
      var places: List<Int> = [0, 10, 29, 30]
      dice.rng.shuffle(edit places)
      for place in places[..dice.roll(0, 2)] {
        gap = if dice.one_in(6) { "1/8" } else { "0" }
        face = "board{level}.{side.name} {if side.is_high { "+" } else { "-" }} {gap}"
        across = if side is :left { "front" } else { "left" }
        sheet.rows.append([
          "part {side.name}-{level}-{place}, oak, 1 x 1 x 1, grain up-down, width left-right",
          "{side.opposite().name} at {face}, {across} at {place}, bottom at {level}",
        ])
      }
    }
  }

  sheet
}

// A breadboard end, with a block just beyond it. Its pins are given only a depth, so each is in the
// first tenon that's long enough. No tenon is too long for the end, so no pin has to limit one.
pub fn breadboard(edit dice: Dice) -> Drawn {
  var sheet = empty_sheet(edit dice), longest = 0
  sheet.rows.append([
    "part end, oak, 40 x 1-1/8 x 1, grain front-back, width left-right",
    "left at 30, front at 0, bottom at 0",
    "part block, oak, 10 x 1 x 1, grain front-back, width left-right",
    "right at 30, front at {dice.roll(0, 30)}, bottom at 0",
    "part slab, oak, 60 x 40 x 1, grain left-right, width front-back",
    "front at 0, bottom at 0",
  ])
  var insets: List<Int> = [1, 19, 37]
  dice.rng.shuffle(edit insets)
  for inset in insets {
    length = dice.roll(1, 6)
    longest = max(longest, length)
    depth = if dice.one_in(2) { "through" } else { "{eighths(length + dice.roll(0, 3))}" }
    play = if inset == 19 { "" } else { ", play 1/4 front-back" }
    sheet.rows.push(
      "tenon left into end, {eighths(length)} x 2 x 1/2, socket {depth}, {inset} from front{play}"
    )
  }

  for _ in 0..dice.roll(1, 3) {
    play = if dice.one_in(3) { ", play 1/4 front-back" } else { "" }
    sheet.rows.push("fasten slab to end{play}, at end.right - {eighths(dice.roll(1, longest))}")
  }

  sheet
}
