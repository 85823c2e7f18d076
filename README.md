# Table Joinery Checker

This program checks the parts list for a custom table before any wood is cut. It reads the shop's
sheet, works out where each part goes, and prints a plain page of corrections. It can also make the
routine corrections for you. Every measurement stays an exact fraction of an inch.

It finds these faults:

- A part is cut too short or too long, counting the longest tenon at each end. A tenon is the tongue
  on the end of a part, which fits into a socket in another.
- Two sockets in one leg intersect, or leave less than the shop's minimum of wood between them.
- A socket is too shallow, or too near the outside of its leg.
- A tenon is shorter than the shop's shortest.
- A wide board is fastened with too little play for its seasonal movement.
- Parts or tenons run into each other, or a fastening misses.

A table that passes can still have other faults, so read [Limits](#limits) too.

## Checking a sheet

From this folder, build the program and check the sample, which is a whole dining table:

    stet release -o out/joinery
    out/joinery samples/miller.txt

It prints:

    Miller dining table, order #1042
    No corrections. Checked 9 parts, 8 tenons and 6 fastenings.

To see a correction, make a copy in which the front apron is cut without its tenons, and check that:

    sed 's/front-apron, cherry, 57/front-apron, cherry, 54-1\/2/' samples/miller.txt > out/short.txt
    out/joinery out/short.txt

It prints:

    Miller dining table, order #1042
    1 correction. Checked 9 parts, 8 tenons and 6 fastenings.
    All measurements are in inches.

    CUT LIST

     1. Line 25: front-apron, at 54-1/2, is 2-1/2 too short. It has to fill
        54-1/2, plus 1-1/4 for its left tenon, plus 1-1/4 for its right
        tenon.
        Fix: Cut it 57 long.

    One change can call for another, so check the corrected sheet again.

If you name no sheet, it reads standard input. With `--positions`, it also lists where each part was
placed. The exit code is 0 if there are no corrections, and 1 if there are some. It's 2 if the sheet
couldn't be read or understood, and then there's no page. It's 3 if the page, a corrected sheet or
`--help` couldn't be written.

## Fixing a sheet

`--fix-into NEW` makes the routine corrections, and writes the corrected sheet to the file NEW. The
sheet has to give the shop's shortest tenon, as the sample does. This fixes the copy from above:

    out/joinery --fix-into out/fixed.txt out/short.txt

It prints:

    CHANGES MADE

    - Line 25, front-apron: length was 54-1/2, now 57.

    Miller dining table, order #1042
    No corrections. Checked 9 parts, 8 tenons and 6 fastenings.

It lists each figure that changed, or else says "No changes made." Then comes just what checking NEW
would print, and the exit code is that check's. [What fixing changes](#what-fixing-changes) has the
details.

## Writing a sheet

This is a small sheet that passes:

    table Trestle end

    shop minimum wood 1/4       # to leave around and between sockets
    shop socket clearance 1/16  # how much deeper than its tenon a socket is
    shop fixed width 4          # the most wood, across the grain, to hold with no play
    shop shortest tenon 3/4     # the least length for a tenon
    wood oak moves 1/8 per 12   # 12 inches across the grain may swell or shrink by 1/8

    part slab, oak, 60 x 30 x 1, grain left-right, width front-back
      left at 0, right at 60, front at 0, top at 30
    part cleat, oak, 26 x 3 x 2, grain front-back, width left-right
      left at slab.left + 8, centered front-back on slab, top at slab.bottom
    part post, oak, 28-1/2 x 4 x 2, grain up-down, width front-back
      centered left-right on cleat, centered front-back on cleat, bottom at 0
      tenon top into cleat, 1-1/2 x 3 x 3/4, socket 1-9/16

    fasten slab to cleat
    fasten slab to cleat, at cleat.front + 1, play 1/8 front-back
    fasten slab to cleat, at cleat.back - 1, play 1/8 front-back
    fasten post to cleat, at cleat.bottom + 3/4  # a pin through the tenon

Measurements are in inches, written as `3`, `3/8`, `1 3/8`, `1-3/8` or `1.375`. The directions are
`left-right`, `front-back` and `up-down`, and positions grow toward the right, the back and the top.

**Shop lines** give the shop's own rules. The first three are required. The shortest tenon is
required only for `--fix-into`, and has to be more than zero. If it's given, each tenon that's
listed shorter is flagged, whether its socket is blind or through. Exactly the shortest passes.

**Parts** are listed by their finished length, width and thickness. The length runs with the grain,
and includes the tenons. List a glued-up top as one part.

**Positions** go under their part. In each direction, place one face, both faces, or the middle
(`centered`). A face is `left`, `right`, `front`, `back`, `bottom` or `top`, and goes at a number or
at another part's face, plus or minus a distance. If both faces are placed, the size is checked
against the room between them, so to resize that part, move a face too. Otherwise the size is taken
as listed, and the page names each such length.

**Tenons** also go under their part, and place that end of it against the part that they go into.
That part is the tenon's *host*. A tenon's sizes run the same ways as its own part's, and it has to
fit within that part's width and thickness. Give the depth of a blind socket, or write
`socket through`. A tenon is centered unless you add a clause such as `, 1/2 from top`. It's glued
unless you add one such as `, play 1/8 front-back`, which widens its socket by that much on both
sides.

**Fastenings** are screws, bolts, buttons or pins. One is in the middle of where its two parts meet,
unless an `at` moves it. `play` is how far it can slide *each way* from where it's assembled, so a
slot has to be twice that much longer than its screw is thick. Unless it's a pin, its parts have to
share a face, so it misses if they touch only along an edge or at a corner. Any shared face will do,
however narrow, and an `at` may be on its boundary.

**Pins** go through a tenon. A fastening is a pin when a tenon joins its two parts, named in either
order, and an `at` along that tenon's length puts it anywhere but on the shoulder. Of several such
tenons it belongs to the nearest, and in a direction with no `at` it's in that tenon's middle. It
has to lie within the tenon, edges included, and not in any length that stands proud of the far
face. A pin holds across the tenon's width and thickness with its own `play`, whatever the tenon's,
so the outer pins of a breadboard end need play too. It doesn't hold along the tenon's length.
But it limits the shortening of every tenon between its two parts that its `at` clauses put it
within, such as both halves of a double tenon.

## Reading the page

Each entry gives a line of the sheet, what's wrong there, and a fix.

For a socket that's too close to another, or to the far side of its host, the page offers to make it
less deep, and its tenon shorter if need be. It never offers to shorten a tenon to less than the
shop's shortest, or so as to leave less than the minimum of wood past a pin through it. If no choice
is left, it says to put more between the tenons, or to make the host bigger.

A board is *tight* in a direction if each of its two faces that way lies against another part,
sharing more than an edge. That's no fault by itself, but if the board has a movement correction in
that direction, the entry adds, "It's also tight between front-leg and back-leg, with no room to
swell." The part on the left, front or bottom is named first, and of several on one side, the first
listed.

## What fixing changes

Fixing gives the same sheet as making the page's first correction that it can, checking again, and
repeating until it can make no more. It never moves a part's faces, so a part's cut changes along
with its tenons. It makes these corrections:

- It corrects a wrong cut, and deepens a shallow socket.
- It makes a socket less deep, and its tenon shorter, where the page offers that. Of two choices, it
  takes the one that takes less off its tenon, and on a tie the first.
- It lengthens a tenon that's too short, with its socket if the page says so.
- It gives fastenings and pins the play that the page asks for, taken up to a whole 1/32. A movement
  fix with a tenon among its steps is left whole. So is one for a board that's tight in that
  direction, and no other fix is made if it would take that board's entry off the page.

All else is left to you. If there's any correction under PARTS THAT DON'T FIT TOGETHER, nothing is
changed, since a slip in a position would be copied into the cuts.

Fixing never makes a new fault, so a tenon stays short, and on the page, in any of these cases:

- It would stand proud of its host's far face, even if it does already. Exactly flush is allowed.
- It would leave too little wood under its socket, or crowd a socket that can't then be made less
  deep. Wood that's too thin already may get thinner, so long as some is left.
- Its blind socket already reaches the far face.
- It would run into another part, or into a tenon that can't then be cut back, even if their sockets
  already touch or meet. Just touching is allowed.
- It would take over a pin from another tenon, and that pin would then miss, or bind a board that
  was free.

NEW is your sheet byte for byte, apart from the figures that end up different. A play that had no
clause goes after its line's last one. NEW is written whole or not at all, even if nothing changed,
and may be the sheet itself. A sheet that's refused writes nothing. If NEW can't be written, that's
all that is reported, and the exit code is 3.

## Limits

- Nothing judges whether a joint is strong enough.
- Only joints are checked for movement, so nothing checks that a board has room to swell. A wide
  shelf that fits exactly between two legs can pass, but that doesn't make it safe.
- Boards are checked one at a time, so two boards both count the play at their seam. That's why a
  glued-up top has to be listed as one part.
- A panel that's pinned between two fixed rails passes, since a pin doesn't hold along its tenon.
- Nothing checks that a pin's slot stays on its tenon, or that an unglued tenon is pinned.
- A part that's placed by one end passes even if it reaches nothing. The page only notes that its
  length was taken as listed.
- A pin with no `at` across its tenon can pass to one that fixing lengthens, and then gets none of
  the play that it needed. To prevent that, give it an `at` that's within just the one tenon.
- Fixing trusts a mistyped figure, and changes the others to suit it. So read the list of changes.

## What's proved, and what's tested

The compiler proves the following for every sheet, on any run that finishes. The proofs start from
the figures as they were read.

- Arithmetic on measurements is exact, however large they are.
- No part, tenon or fastening is skipped, and every position that the sheet gives is kept to.
- Each fault in the list at the top is flagged if, and only if, the table has it, and a sheet passes
  if, and only if, it has none. The one gap is that if there are several overlaps, it isn't proved
  that all of them are listed.
- In a table that passes, no two tenons take up the same room, and the parts of every fastening that
  isn't a pin share a face.
- Every fault that's found gets an entry on the page. The exit code is 0 or 1 only once the page or
  the help has been written, and for a page it's 0 if, and only if, there are no corrections.
- The figures that are worked out for a wrong cut, a short tenon or a fastening that's out of place
  are right, and so is whether a board is tight.
- No choice that's worked out for the page or for fixing shortens a tenon to less than the shop's
  shortest, or so as to leave less than the minimum of wood past a pin through it. Of two that keep
  to those limits, fixing picks the one that takes less off its tenon.
- Fixing never makes a tight board's movement correction, or a short tenon's correction if its host
  is thinner than the shop's shortest. It changes nothing if parts run into each other or a
  fastening misses.
- At most one file is written, and none without `--fix-into` or for a sheet that's refused. It holds
  the very sheet that the page is about.

Some rules are checked on every run instead, and the program stops if one is broken. It checks that
fractions reduce evenly, and that no size, play or clearance is negative. Before it writes a
corrected sheet, it reads that back, to check that no part's faces have moved and no other figure
has changed.

The rest is only tested:

- A good sheet is read correctly, a wrong line is refused by its number, and no sheet crashes the
  program.
- What the sheet leaves unsaid is filled in correctly. That means the size of a part that's placed
  by one face or its middle, a pin's nearest tenon, and where a fastening goes in a direction with
  no `at`.
- The small lookups that the proofs share with the program are right, such as which side of a part a
  face is on.
- The page has the right words and figures, and each fix cures its fault. The tests draw sheets at
  random, make each fix as it's worded, and check again.
- Fixing gives the same sheet as a slow model that retypes the page's corrections. It makes no new
  fault, makes no tenon stand prouder or run further into another, leaves a tight board on the page,
  and changes nothing the second time.
- NEW is the file that you named, keeps every other byte, and is whole after a crash.

The tests also compare the socket, pin and movement checks with brute-force models, and fix sheets
of 3,000 parts. To run the proofs and the tests:

    stet prove --thorough
    stet test --thorough --scripts

NOTES.md has the rules that must always hold, and the finer ones that this page leaves out. A
rule's tests are beside its module in src/, and src/testing/ has what the tests share.
