// Makes the routine corrections to a sheet.
import ./changes { Change }
import ./cuts
import ./fit
import ./layout { Layout, Placed, place }
import ./play_fixes
import ./reader
import ./rewriting
import ./sheet { Part, Sheet, Tenon }
import ./socket_fixes
import ./stub_fixes

// The corrected sheet, and how it differs from the one that was given.
pub data Fixed { text: List<u8>, made: List<Change> }

spec fn fit_together(layout: Layout) -> Bool {
  fit.is_clear(layout)
    and every fastened in layout.fastenings { fit.takes_hold(fastened, layout.parts) }
}

spec fn has_same_faces(before: Layout, after: Layout) -> Bool {
  every name, placed in before.parts {
    after.parts.get(name) is some(same) and same.body == placed.body
  }
}

// Fails with a Mistake if the sheet can't be understood, or doesn't give the shortest tenon.
pub fn fix(input: [u8]) -> Fixed {
  claim succeeds == (reader.read(input, :fixing) returns source and place(source) succeeds)

  // If parts don't fit together, nothing is changed.
  claim if succeeds
      and reader.read(input, :fixing) returns source
      and place(source) returns layout
      and not fit_together(layout) {
    result.text == input and result.made.is_empty()
  }

  // Otherwise no face has moved, and the changes are those between the two texts.
  claim if succeeds
      and reader.read(input, :fixing) returns source
      and place(source) returns layout
      and fit_together(layout) {
    reader.read(result.text) returns reread
      and place(reread) returns new_layout
      and has_same_faces(layout, new_layout)
      and result.made == changes.between(source, reread)
  }

  source = reader.read(input, :fixing)
  layout = place(source)

  // A slip in a position would be copied into the cuts.
  if not fit.overlaps(layout).is_empty() or not fit.misses(layout).is_empty() {
    return Fixed { text: input, made: [] }
  }

  wanted = corrected(source, layout)
  made = changes.between(source, wanted)
  text = rewriting.rewritten(input, made)
  confirm(text, wanted, layout)
  Fixed { text, made }
}

// The fixes go in the page's order, but for the cuts, which no other fix depends on.
fn corrected(source: Sheet, take layout: Layout) -> Sheet {
  proved require layout.tenons_enter_hosts()

  socket_fixes.correct_all(edit layout, source.shop)
  _ = stub_fixes.correct_all(edit layout, source.shop)
  loop {
    play_fixes.correct_all(edit layout, source.shop)

    // A pin that was given play may no longer keep a tenon short.
    if not stub_fixes.correct_all(edit layout, source.shop) { break }
  }

  tenons = Map.of(layout.joints, joint => (joint.tenon.line, joint.tenon))
  Sheet {
    ..source,
    parts: layout.parts.map((_, placed) => refitted(placed, tenons)),
    fastenings: layout.fastenings.map(fastened => fastened.fastening),
  }
}

// One new cut both cures a wrong one and allows for shorter or longer tenons.
fn refitted(placed: Placed, tenons: Map<Int, Tenon>) -> Part {
  var part = placed.part
  part.resize_tenons(tenons)
  cuts.recut(Placed { part, body: placed.body })
}

// The text may replace the shop's only copy, so a bug has to stop here, before it's written.
fn confirm(text: [u8], wanted: Sheet, ordered: Layout) {
  reread = reader.read(text) catch _ { panic("the corrected sheet can be read") }
  if reread != wanted { panic("the corrected sheet says just what it was meant to") }
  layout = place(reread) catch _ { panic("the corrected sheet's parts can be placed") }
  if not ordered.parts.all((name, placed) => layout.parts.get(name)?.body == placed.body) {
    panic("fixing moves no face")
  }
}
