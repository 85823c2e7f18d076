# Notes

## Open questions
- A tight board's warning can also be lost through another fix: play that a neighboring board needs
  on a fastening that they share, or a pin that passes to a lengthened tenon. Should that fix be made?
  For now it's left on the page too, but only if it would take the tight board's entry off.
- Should a pin that misses keep a choice off the page? For now it doesn't, since it's in no tenon. So
  move such a pin, and check again, before shortening its tenon.

## Rules that must always hold
1. No check ever rounds a measurement: every dimension is an exact fraction of an inch.
2. A part that passes is long enough to reach between its shoulders with the tenons at both ends.
3. Two sockets in one leg are flagged whenever they intersect or leave less wood between them than
   the shop's minimum, and not otherwise.
4. A socket that passes is deep enough for its tenon, and has the minimum of wood around it.
5. A board that passes can swell and shrink without straining any two joints that are farther apart
   than the shop's fixed width, in a direction in which both hold it.
6. Making a correction as the page words it cures the fault that it names.
7. A sheet that can't be understood is refused with its line number, and never passes.
8. A pin within a tenon that joins its two parts is never said to miss, and one outside every such
   tenon always is.
9. Pins that hold a wide board with too little play are flagged, however much play their tenons have.
10. No two parts of a table that passes take up the same room, counting their tenons.
11. No table passes with a fastening, other than a pin, between parts that share no face.
12. Where no socket breaks out, a fastening that's moved once, to anywhere in the stretches that its
    correction gives, no longer misses.
13. Fixing never changes the table that the customer ordered: every part's faces are where they were.
14. Fixing never makes a fault that the sheet didn't have, and what's printed about NEW is true of
    the file.
15. Fixing NEW again changes nothing.
16. NEW is written whole or not at all. A refused sheet writes nothing, and nor does a run without
    `--fix-into`.
17. If the sheet gives the shop's shortest tenon, no table passes with a tenon that's shorter.
18. If it doesn't, no tenon is too short, and no choice is kept off the page for leaving a short one.
19. Fixing never makes a tenon stand proud, or prouder, or leaves it driven further into another
    tenon.
20. Fixing makes no movement correction for a board that's tight in that direction.
21. Neither the page nor fixing shortens a tenon so as to leave less than the shop's minimum of wood
    past a pin through it.

## Other rules
- Exactly the minimum of wood, or exactly enough depth or play, passes.
- Wood between two sockets is measured by the shortest line, even if that runs corner to corner.
- Sockets that intersect are flagged even if their tenons are meant to be mitered.
- The one minimum of wood also applies above a socket, so an open or haunched socket is flagged.
- A socket that's listed too shallow is checked for crowding and thin walls at the depth it needs.
- A through socket needs no clearance, and its tenon may stop short or stand proud.
- Tenons that collide are flagged by their sockets if they have one host, and otherwise as an overlap.
- On an end with a tenon, a part's face is its shoulder, both on the sheet and in `--positions`.
- With several tenons on one end, the longest counts toward the cut length.
- A wood moves at one rate through its width and its thickness, and not at all along its grain.
- Two joints to the same part strain a board by the difference in the parts' rates. Joints to two
  different parts are taken to be on one frame that stays still, even if the sheet doesn't join them.
- A tenon holds a board across its own width and thickness, but not along its length. A fastening
  that isn't a pin holds in all three directions. One that misses, pin or not, holds nothing.
- A fastening that isn't a pin gets only the first of these corrections that applies: its parts are
  apart, in the first such direction; they touch only along an edge or at a corner; it's out of place.
- Parts that overlap are flagged for that, and their fastenings aren't also said to lack a face.
- A pin's nearest tenon is found by the shortest line from the positions given, leaving out any
  proud length. A tie goes to the first listed.
- If two parts are tenoned into each other, only a tenon whose shoulder a pin is off can be its
  nearest. But a pin that's within either tenon doesn't miss.
- A fastening that's out of place, pin or not, gets one correction. That gives every direction in
  which it's outside: left-right, then front-back, then up-down. A pin's stretches all belong to its
  nearest tenon.
- A pin that's moved onto its tenon's shoulder is checked like any other fastening. So if the socket
  breaks out, it can then miss the host.
- A movement fix keeps the fixed joints nearest the board's middle. The play that it asks for is
  enough, but may not be the least that would do. It's given exactly, and as the next 1/32.
- Only the first mistake that's found in a sheet is reported, and then no page is printed. A missing
  `shop` line, or having no parts, has no line number, so it's reported once every line is read.
- The limits on shortening a tenon apply only if it gets shorter, both on the page and in fixing. So
  a socket may be made less deep even if its tenon is already under the shop's shortest, or already
  ends too near a pin.
- Rule 14 outranks lengthening a tenon. A tenon is lengthened all the way or not at all, and where
  there's room for only one of two, the first listed gets it.
- Wood that was too thin isn't a new fault for getting thinner. But a socket that comes to break out,
  or to meet another, is one.
- Whether a socket already reaches the far face, or meets another, is judged once the socket fixes
  are made. So one that's merely too deep is made less deep, and its tenon can then be lengthened.
- A tenon isn't lengthened if that would bring back a fault that the same run has already cured.
- A pin that its `at` clauses put within two tenons belongs to the first, so it can pass to one that's
  lengthened. If it would then miss, or bind a board that was free, the tenon is left short. It's
  tried again once the movement fixes are made.
- A screw on a tenon's shoulder doesn't limit its shortening. If two parts are tenoned into each
  other, a tenon also keeps the minimum of wood past the pins in the other's tenons, since shortening
  it could otherwise make one miss.
- A socket that's listed too shallow counts as made less deep if it ends up less deep than it needed.
- NEW is written before anything is printed, so it stays written if the page then can't be.
- Parts may be listed in any order, but can't be measured from each other in a circle.
- Names are one word, and their case matters. A part's can't begin with a digit or contain a dot.
- `#` begins a comment at the start of a line, or as a word by itself.
