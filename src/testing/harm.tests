// Checks for the harm that fixing must never do, whatever its rules say.
import ../fixing { Fixed }
import ../fraction { Fraction }
import ../layout { Joint, Layout }
import ../page
import ../report
import ./helpers { inches }
import ./survey { faults, host_thickness, proud_length, trapped_boards }

// `after` is the sheet that fixing made from `before`.
pub fn expect_no_harm(before: Str, after: Str) {
  was = report.check(before).layout
  now = report.check(after).layout
  expect page.positions(now) == page.positions(was)
  expect_none_prouder(was, now)
  expect_none_driven_further(was, now)
  expect_wood_under_longer_tenons(was, now)
  expect trapped_boards(after) == trapped_boards(before)
  expect Set.of(faults(before)).has_all(Set.of(faults(after)))
  expect fixing.fix(after) == Fixed { text: after.bytes, made: [] }
}

fn expect_none_prouder(was: Layout, now: Layout) {
  for index, joint in now.joints {
    expect proud_length(joint, now).at_most(proud_length(was.joints[index], was))
  }
}

fn shared_volume(a: Joint, b: Joint) -> Fraction {
  if not a.tongue.overlaps(b.tongue) { return inches("0") }
  room = a.tongue.inner_ends(b.tongue).spans
  room.left_right.size().times(room.front_back.size()).times(room.up_down.size())
}

fn expect_none_driven_further(was: Layout, now: Layout) {
  for later in 0..now.joints.size {
    for earlier in 0..later {
      expect shared_volume(now.joints[earlier], now.joints[later])
        .at_most(shared_volume(was.joints[earlier], was.joints[later]))
    }
  }
}

fn expect_wood_under_longer_tenons(was: Layout, now: Layout) {
  for index, joint in now.joints {
    tenon = joint.tenon
    if was.joints[index].tenon.length().below(tenon.length()) and tenon.socket is :blind(depth) {
      expect depth.below(host_thickness(joint, now))
    }
  }
}
