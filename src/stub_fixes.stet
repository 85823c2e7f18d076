// Lengthens each tenon that's too short, wherever `lengthening.allowed` says that it may.
import ./layout { Joint, Layout }
import ./lengthening
import ./sheet { Shop }
import ./socket_fixes

// Goes by line, and returns whether any tenon was lengthened.
pub fn correct_all(edit layout: Layout, shop: Shop) -> Bool {
  proved require layout.tenons_enter_hosts()
  claim layout.tenons_enter_hosts()

  var has_lengthened = false, next = 0
  while next < layout.joints.size {
    outcome = lengthen(layout.joints[next], edit layout, shop)
    if outcome is not :left { has_lengthened = true }

    // There may now be room for an earlier tenon.
    next = if outcome is :lengthened_with_others { 0 } else { next + 1 }
  }

  has_lengthened
}

// The others are sockets that were made less deep, or pins that may have passed to this tenon.
type Outcome = left | lengthened_alone | lengthened_with_others

fn lengthen(joint: Joint, edit layout: Layout, shop: Shop) -> Outcome {
  proved require layout.tenons_enter_hosts(), joint.enters_host(layout.parts)
  claim layout.tenons_enter_hosts()

  // Nothing changes unless the host is at least as thick as the tenon will be long.
  claim identical(layout, old layout) or lengthening.has_depth_for_shortest(joint, old layout, shop)

  change = lengthening.allowed(joint, layout, shop) else return :left
  layout.resize_tenon(change.tenon)
  if not change.affects_others { return :lengthened_alone }
  for name in [joint.tenon.host, joint.part] { socket_fixes.correct_in(name, edit layout, shop) }

  :lengthened_with_others
}
