// Tests fixing as a whole, mostly on drawn sheets. Each kind of fix has its own plain tests.
import ./report
import ./testing/drawn { Dice, Drawn, eighths }
import ./testing/harm { expect_no_harm }
import ./testing/helpers { changed, miller, shortest }
import ./testing/model { Model }
import ./testing/survey { faults }

fn fixed_text(text: Str) -> Text { fix(text).text.utf8_lossy() }

test "a cut that's wrong in any direction is put right" {
  right =
    changed(miller(), "front at 0, top at 30", "front at 0, back at 38, bottom at 29, top at 30")
  expect fixed_text(changed(right, "72 x 38 x 1", "71 x 38.5 x 1 1/4") + shortest)
    == right + shortest
}

test "a fastening that misses keeps a wrong cut from being fixed" {
  text = changed(miller(), "72 x 38", "71 x 38") + "fasten left-apron to right-apron\n" + shortest
  expect fix(text) == Fixed { text: text.bytes, made: [] }
}

fn expect_pins_spared(model: Model, after: Str) {
  for joint in report.check(after).layout.joints {
    expect model.spares_pin(joint.tenon.line, joint.tenon.length())
  }
}

fn expect_as_modeled(sheet: Drawn) {
  var model = Model(sheet)
  before = sheet.text()
  after = fixed_text(before)
  expect_pins_spared(model, after)
  model.make_all_corrections()
  expect after == model.text()
  expect_no_harm(before, after)
}

test "fixing a post's joints is retyping the page, and does no harm" (seed: u64) {
  var dice = Dice(seed)
  expect_as_modeled(drawn.post(edit dice))
}

test "lengthening a post's tenons is retyping the page, and does no harm" (seed: u64) {
  var dice = Dice(seed)
  expect_as_modeled(drawn.post(edit dice, longest: 10))
}

test "lengthening tenons in a thin post is retyping the page, and does no harm" (seed: u64) {
  var dice = Dice(seed)
  expect_as_modeled(drawn.thin_post(edit dice))
}

test "lengthening pinned tenons is retyping the page, and does no harm" (seed: u64) {
  var dice = Dice(seed)
  expect_as_modeled(drawn.breadboard(edit dice))
}

test "fixing boards' play is retyping the page, and does no harm" (seed: u64) {
  var dice = Dice(seed)
  expect_as_modeled(drawn.stack(edit dice))
}

test "fixing boxed-in boards is retyping the page, and does no harm" (seed: u64) {
  var dice = Dice(seed)
  expect_as_modeled(drawn.boxed_stack(edit dice))
}

test "fixing the sample does no harm, whatever its tenons and play" (seed: u64) {
  var dice = Dice(seed), text = Text(shortest)
  for row in miller().lines() {
    joint = "{eighths(dice.roll(4, 21))} x 3 x 3/8, socket {dice.roll(1, 2)} \t{dice.roll(0, 7)}/8"
    text.add(
      row
        .replace("1-1/4 x 3 x 3/8, socket 1-5/16", joint)
        .replace("play 3/16", "play .{dice.roll(0, 2)}")
    )
    text.add(["\n", "\r\n", " # 57 x 4\n"][dice.roll(0, 2)])
  }

  after = fixed_text(text)
  expect_no_harm(text, after)
  expect faults(after).is_empty()
}
