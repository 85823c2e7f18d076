# Notes

## Rules that must always hold

**Checking**

1. No check ever rounds a measurement: every dimension is an exact fraction of an inch.
2. A part that passes is long enough to reach between its shoulders with the tenons at both ends.
3. Two sockets in one leg are flagged whenever they intersect or leave less wood between them than
   the shop's minimum, and not otherwise.
4. A socket that passes is deep enough for its tenon, and has the minimum of wood around it.
5. A board that passes can swell and shrink without straining any two joints that are farther apart
   than the shop's fixed width, in a direction in which both hold it. A pin is such a joint, however
   much play its tenon has.
6. No two parts of a table that passes take up the same room, counting their tenons.
7. A pin misses if, and only if, it's outside every tenon that joins its two parts. No table passes
   with any other fastening between parts that share no face.
8. A tenon is too short if, and only if, the sheet gives the shop's shortest and the tenon is
   shorter. No table passes with one.
9. A sheet that can't be understood is refused with its line number, and never passes.

**Correcting**

10. Making a correction as the page words it cures the fault that it names. For a fastening that's
    out of place, one move to anywhere in the stretches given is enough. The exception is a pin
    that's moved onto the shoulder of a tenon whose socket breaks out, which can then miss the host.
11. Neither the page nor fixing shortens a tenon to less than the shop's shortest, if the sheet
    gives one, or so as to leave less than the shop's minimum of wood past a pin through it.
12. Fixing never changes the table that the customer ordered: every part's faces are where they
    were.
13. Fixing never makes a fault that the sheet didn't have. Nor does it make a tenon stand proud, or
    prouder, or leave it driven further into another tenon.
14. Fixing makes no movement correction for a board that's tight in that direction, and no other fix
    that would take that board's entry off the page.
15. Fixing NEW again changes nothing.
16. NEW is written whole or not at all, and what's printed about it is true of the file. A refused
    sheet writes nothing, and nor does a run without `--fix-into`.

## Other rules

**Reading a sheet**

- Parts may be listed in any order, but can't be measured from each other in a circle.
- Names are one word, and their case matters. A part's can't begin with a digit or contain a dot.
- `#` begins a comment at the start of a line, or as a word by itself.
- On an end with a tenon, a part's face is its shoulder, both on the sheet and in `--positions`.
- Only the first mistake that's found in a sheet is reported. A missing `shop` line, or having no
  parts, has no line number, so it's reported once every line is read.

**Sockets**

- Exactly the minimum of wood, or exactly enough depth, passes.
- Wood between two sockets is measured by the shortest line, even if that runs corner to corner.
- Sockets that intersect are flagged even if their tenons are meant to be mitered.
- The one minimum of wood also applies above a socket, so an open or haunched socket is flagged.
- A socket that's listed too shallow is checked for crowding and thin walls at the depth it needs.
  It counts as made less deep if it ends up less deep than that.
- A through socket needs no clearance, and its tenon may stop short or stand proud.
- Tenons that collide are flagged by their sockets if they have one host, and otherwise as an
  overlap.

**Fastenings and pins**

- A fastening that isn't a pin gets only the first of these corrections that applies: its parts are
  apart, in the first such direction; they touch only along an edge or at a corner; it's out of
  place. Parts that overlap are flagged for that, and their fastenings aren't also said to lack a
  face.
- A fastening that's out of place, pin or not, gets one correction. That gives every direction in
  which it's outside: left-right, then front-back, then up-down. A pin's stretches all belong to its
  nearest tenon.
- A pin's nearest tenon is found by the shortest line from the positions given, leaving out any
  proud length. A tie goes to the first listed, as it does when the pin's `at` clauses put it within
  two. If two parts are tenoned into each other, only a tenon whose shoulder the pin is off can be
  its nearest.

**Movement**

- Exactly enough play passes.
- A wood moves at one rate through its width and its thickness, and not at all along its grain.
- Two joints to the same part strain a board by the difference in the parts' rates. Joints to two
  different parts are taken to be on one frame that stays still, even if the sheet doesn't join
  them.
- A tenon holds a board across its own width and thickness, but not along its length. A fastening
  that isn't a pin holds in all three directions. One that misses, pin or not, holds nothing.
- A movement fix keeps the fixed joints nearest the board's middle. The play that it asks for is
  enough, but may not be the least that would do. It's given exactly, and as the next 1/32.

**Shortening a tenon**

- The limits apply only if the tenon gets shorter. So a socket may be made less deep even if its
  tenon is already under the shop's shortest, or already ends too near a pin.
- A pin that misses keeps no choice off the page, and nor does a screw on the tenon's shoulder.
- If two parts are tenoned into each other, a tenon also keeps the minimum of wood past the pins in
  the other's tenons, since shortening it could otherwise make one miss.

**Fixing**

- A tenon is lengthened all the way or not at all. Where there's room for only one of two, the first
  listed gets it.
- Whether a socket already reaches the far face, or meets another, is judged once the socket fixes
  are made. So one that's merely too deep is made less deep, and its tenon can then be lengthened.
- A tenon isn't lengthened if that would bring back a fault that the same run has already cured.
- A tenon that's left short for a pin's sake is tried again once the movement fixes are made.
- NEW is written before anything is printed, so it stays written if the page then can't be.
