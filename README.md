# Table Joinery Checker

Reads the shop sheet for a custom table, places its parts, and prints a plain page of corrections:

- parts cut too short or too long, counting the tenons at both ends
- sockets in one leg that intersect, or leave less than the shop's minimum of wood between them
- sockets that are too shallow, or too near the outside of their leg
- tenons that are shorter than the shop's shortest, if the sheet gives one
- boards fastened with too little play for their seasonal movement
- parts or tenons that run into each other, and fastenings that miss

Only joints are checked for movement, so nothing checks that a board has room to swell. A wide shelf
that fits exactly between two legs passes, but that doesn't make it safe.

A board is *tight* in a direction if each of its two faces that way lies against another part, sharing
more than an edge. That's no fault by itself, but if the board has a movement correction in that
direction, the entry adds, "It's also tight between front-leg and back-leg, with no room to swell."
The part on the left, front or bottom is named first, and of several on one side, the first listed.

## Running it

    stet release -o out/joinery
    out/joinery samples/miller.txt

That sample is a whole dining table that needs no corrections. To see one, cut its front apron
without its tenons:

    sed 's/front-apron, cherry, 57/front-apron, cherry, 54-1\/2/' samples/miller.txt | out/joinery

     1. Line 24: front-apron, at 54-1/2, is 2-1/2 too short. It has to fill
        54-1/2, plus 1-1/4 for its left tenon, plus 1-1/4 for its right
        tenon.
        Fix: Cut it 57 long.

`--positions` also lists where each part was placed. The exit code is 0 for no corrections, 1 for
some, 2 if the sheet couldn't be read or understood, and 3 if the page, a corrected sheet or
`--help` couldn't be written.

## Having it write the corrected sheet

    out/joinery --fix-into fixed.txt sheet.txt

`--fix-into NEW` makes the routine corrections, and writes the corrected sheet to the file NEW. The
sheet needs a line such as `shop shortest tenon 3/4` for this. The result is that of making the
page's first correction that can be made, checking again, and repeating until none can. These can be
made:

- A wrong cut, or a shallow socket.
- A fix that makes a socket less deep, and its tenon shorter if the page says so. The part's cut
  changes to keep its faces where they were. A tenon is never shortened to less than the shop's
  shortest, or so as to leave less than the minimum of wood between its end and a pin through
  it. Of two choices, it takes the one that takes less off its tenon, and on a tie the first.
- A tenon that's too short, with its socket if the page says so. Again the part's cut changes to keep
  its faces where they were. Fixing never makes a new fault, so the tenon stays short, and on the
  page, if a longer one would leave too little wood under its socket, crowd a socket that can't then
  be made less deep, run into another part or tenon, or take over a pin that would then miss or bind
  a board. Wood that's too thin already may get thinner, so long as some is left. The tenon also
  stays short if:
  - it would stand proud of its host's far face, even if it does already. Exactly flush is allowed.
  - its blind socket already reaches the far face.
  - its socket already touches or meets another, and it would overlap that one's tenon. Just touching
    is allowed.
- A movement fix whose steps are all fastenings, pins included. Each gets the page's play, taken up
  to a whole 1/32. A fix with a tenon among its steps is left whole. So is one for a board that's
  tight in that direction, and no other fix is made if it would take that board's entry off the page.

All else is left to you. If there's any correction under PARTS THAT DON'T FIT TOGETHER, nothing is
changed, since a slip in a position would be copied into the cuts.

NEW is your sheet byte for byte, apart from the figures that end up different. A play that had no
clause goes after its line's last one. NEW is written whole or not at all, even if nothing changed,
and may be the sheet itself. A sheet that's refused writes nothing. If NEW can't be written, that's
all that is reported, and the exit code is 3.

It prints each figure that changed, or else "No changes made.":

    CHANGES MADE

    - Line 12, rail: length was 22-1/4, now 21-9/16.
    - Line 14, rail's front tenon: length was 2-1/4, now 1-9/16.
    - Line 14, rail's front tenon: socket was 2-5/16, now 1-5/8.
    - Line 15, slab to cleat: front-back play was 0, now 1/8.

Then comes just what checking NEW would print, and the exit code is that check's.

## Writing a sheet

    table Trestle end

    shop minimum wood 1/4       # to leave around and between sockets
    shop socket clearance 1/16  # how much deeper than its tenon a socket is
    shop fixed width 4          # the most wood, across the grain, to hold with no play
    wood oak moves 1/8 per 12   # 12 inches across the grain may swell or shrink by 1/8

    part slab, oak, 60 x 30 x 1, grain left-right, width front-back
      left at 0, right at 60, front at 0, top at 30
    part cleat, oak, 26 x 3 x 2, grain front-back, width left-right
      left at slab.left + 8, centered front-back on slab, top at slab.bottom
    part post, oak, 28-1/2 x 4 x 2, grain up-down, width front-back
      centered left-right on cleat, centered front-back on cleat, bottom at 0
      tenon top into cleat, 1-1/2 x 3 x 3/4, socket 1-9/16

    fasten slab to cleat
    fasten slab to cleat, at cleat.front + 1, play 1/8 front-back
    fasten slab to cleat, at cleat.back - 1, play 1/8 front-back
    fasten post to cleat, at cleat.bottom + 3/4  # a pin through the tenon

Measurements are in inches, written as `3`, `3/8`, `1 3/8`, `1-3/8` or `1.375`. The directions are
`left-right`, `front-back` and `up-down`, and positions grow toward the right, the back and the top.
Those three `shop` lines are required. A fourth, such as `shop shortest tenon 3/4`, has to be more
than zero, and is required only for `--fix-into`. With it, each tenon that's listed shorter is flagged
under TENONS TOO SHORT, whether its socket is blind or through. Exactly the shortest passes.

     1. Line 11: rail's left tenon is only 1/2 long. The shop's shortest is
        3/4.
        Fix: Make that tenon 3/4 long and its socket 13/16 deep.

The page then also offers no choice that shortens a tenon to less than that. With or without that
line, it offers none that shortens a tenon so as to leave less than the minimum of wood past a pin.
If no choice is left, it says to put more between the tenons, or to make the part that has the socket
bigger.

**Parts.** Sizes are the finished length, width and thickness, and the length runs with the grain
and includes the tenons. List a glued-up top as one part.

**Positions** go under their part. In each direction, place one face, both faces, or the middle
(`centered`). A face is `left`, `right`, `front`, `back`, `bottom` or `top`, and goes at a number or
at another part's face, plus or minus a distance. If both faces are placed, the size is checked
against the room between them, so to resize that part, move a face too. Otherwise the size is taken
as listed, and the page names each such length.

**Tenons** also go under their part, and place that end of it against the part that they go into.
Their sizes run the same ways as the part's. Give the socket's depth, or write `socket through`. A
tenon is centered unless you add a clause such as `, 1/2 from top`. It's glued unless you add one
such as `, play 1/8 front-back`, which widens its socket by that much on both sides.

**Fastenings** are screws, bolts, buttons or pins. One is in the middle of where its two parts meet,
unless an `at` moves it. `play` is how far it can slide *each way* from where it's assembled, so a
slot has to be twice that much longer than its screw is thick. Unless it's a pin, its parts have to
share a face, so it misses if they touch only along an edge or at a corner. Any shared face will do,
however narrow, and an `at` may be on its boundary.

**Pins** go through a tenon. A fastening is a pin when a tenon joins its two parts, named in either
order, and an `at` along that tenon's length puts it anywhere but on the shoulder. Of several such
tenons it belongs to the nearest, and in a direction with no `at` it's in that tenon's middle. It
has to lie within the tenon, edges included, and not in any length that stands proud of the far
face. A pin holds across the tenon's width and thickness with its own `play`, whatever the tenon's,
so the outer pins of a breadboard end need play too. It doesn't hold along the tenon's length.
But it limits the shortening of every tenon between its two parts that its `at` clauses put it
within, such as both halves of a double tenon.

## What's proved, and what's tested

These are proved for every sheet, on any run that finishes. They start from the figures as they were
read. Reading them is only tested, and that includes the `wood` and `shop` lines, such as the shop's
shortest tenon.

**Measuring and placing**

- Adding, subtracting, multiplying, dividing and comparing measurements is exact, with no limit on
  their size.
- There are as many parts, tenons and fastenings as lines that list one, and each of them is placed.
- Every face and middle that the sheet places is where it says, and so is each `at` of a fastening.
- Every tenon has its listed size and position, within its part's width and thickness, and its
  shoulder is against its host, the part that it goes into.
- Every tenon has one socket, in its host. That's as wide as the tenon and its play. It goes right
  through, or else is as deep as is listed or needed, whichever is more.

**Checking**

- A cut is flagged if, and only if, it differs from the room between its shoulders plus the longest
  tenon at each end. One that passes is long enough for all of its tenons.
- Two sockets in one part are flagged if, and only if, some point of one is closer than the shop's
  minimum to some point of the other. That includes sockets that touch or intersect.
- A blind socket passes if, and only if, it's as deep as its tenon plus the shop's clearance.
- A socket's wall is flagged if, and only if, it's thinner than the shop's minimum.
- A tenon is flagged as too short if, and only if, the sheet gives the shop's shortest and the tenon
  is shorter. No table passes with such a tenon on its sheet.
- The sizes that are worked out for a short tenon make it long enough, and its socket deep enough.
  There may not be room for them.
- No choice that's worked out for crowded sockets or a thin wall shortens a tenon to less than the
  shop's shortest, or so as to leave less than the minimum of wood past a pin through it. That counts
  every pin that doesn't miss, and whose `at` clauses put it within the tenon.
- A fastening is a pin if, and only if, an `at` puts it off the shoulder of a tenon that joins its
  two parts. A pin misses if, and only if, it's outside every such tenon, leaving out proud ends.
  Any other fastening misses if, and only if, it's outside either of its parts, or they neither
  share a face nor overlap.
- In a table that passes, the two parts of every fastening that isn't a pin share a face.
- For a fastening that's out of place, every direction in which it's outside is found, and no other.
  The stretches that are found are exactly those of its tenon, or of where its parts meet.
- A sheet is flagged for an overlap if, and only if, two parts run into each other, or a tenon runs
  into a part other than its host, or into a tenon that has another host. If there are several
  overlaps, it isn't proved that all are found.
- No two tenons of a table that passes take up the same room, even where they stand proud.
- A board passes if, and only if, each two of its joints are within the shop's fixed width, or have
  enough play between them for the wood's movement, and so do the two edges of each tenon. That
  counts all of its tenons, and all of its fastenings that don't miss, except along a tenon's
  length. A pin counts with its own play.
- A board is found to be tight if, and only if, each of its two faces that way lies against a part.

**Reporting**

- A sheet has no corrections if, and only if, it passes all of those checks.
- Each finding gets a correction, and each correction gets an entry on the page.
- Apart from `--help`, the exit code is 0 or 1 just when the page was written, and then it's 0 if,
  and only if, there are no corrections. A sheet that's refused gets no page, and exits with 2.
- The exit code is 3 if, and only if, writing the page, the help or NEW failed.

**Fixing**

- No file is written without `--fix-into`, or for a sheet that's refused. With it, at most one is.
- The sheet that's written is the very one that the page is about, and no page is printed until it
  has been written.
- If parts run into each other or a fastening misses, the sheet is written as it was, and no changes
  are found.
- The limit on shortening a tenon is the shop's shortest, or just enough to leave the minimum of wood
  past each pin that was found for it, whichever is more. Every pin through it is found.
- Given those limits, the choice that's picked for two crowded sockets keeps to them, and takes the
  least off its tenon of those that do. No fix that's picked for a thin wall breaks them either. That
  each tenon gets its own limit, and that the fix is then made, is only tested.
- The step that lengthens a tenon changes nothing unless its host is thick enough to hold the shop's
  shortest tenon without its standing proud.
- The step that makes a movement correction is never taken for a board that's tight in that direction.

Checked on every call: that reducing a fraction divides evenly, that no part, tenon or socket has a
negative size, that no play or clearance is negative, and that the shop's minimum of wood is more
than zero. Before NEW is written, it's also read back and placed, to check that every part's faces
are where they were, and that it has just the figures that the changes were listed from.

Only tested:

- splitting the sheet into lines, reading their words and numbers, and refusing a wrong line by its
  number
- that a good sheet isn't refused, either as it's read or as its parts are placed
- the small lookups that the claims share with the code, such as which side of a block a face is on
- choosing a pin's nearest tenon, and where a fastening goes in a direction with no `at`
- that a part placed by one face or by its middle gets its listed size
- the words and figures in each entry, wrapping them to the page, and the rest of the page
- that the page gives just the choices that were worked out, and that one is still offered if it
  keeps to the shop's shortest and spares the pins
- which two parts a tight board is said to be between
- that a fix cures its fault. For each kind, the tests draw sheets, make the fix as it's worded and
  check again. That includes that, where no socket breaks out, one move cures a fastening that's out
  of place, though its tenon is chosen anew and it may no longer be a pin.
- that fixing gives the same sheet as retyping the page's corrections one at a time. That includes
  making the fix that was chosen, deciding which tenons can be lengthened, and giving fastenings
  their play.
- that fixing puts no new fault on the page, though it can make thin wood thinner
- that in NEW, no tenon has come to stand proud, or prouder, none is driven further into another, and
  none is longer if its blind socket reaches the far face
- that fixing leaves a tight board's movement correction on the page
- that fixing NEW again changes nothing
- the list of changes, that the file that's written is the one you named, that it keeps every other
  byte, and that it's whole after a crash
- that no sheet crashes the checker

The tests also compare the socket, pin and movement checks with brute-force models, and run damaged
sheets, one with 1,999 parts and one with 501 pins. They fix two with 3,000 parts. Nothing here
judges whether a joint is strong enough.
