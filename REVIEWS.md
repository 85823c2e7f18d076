# Reviews

Each review is as it was written. Since then, bug 1 has been fixed, and the owner has decided
questions 1, 3, 5 and 6, and the trapped shelf in question 8. README.md has the rules as they are now.

## 2027-01-08, at e4adc56

One bug was found, in `--fix-into`. None was found in checking a sheet.

### What was tried
- 10,000 drawn sheets of a leg with up to four rails, with twin, through, short and pinned tenons,
  against a checker written apart from the program. It found the same faults on every sheet and every
  NEW. No face moved, no new entry came on a page, no tenon with room was left short, and a second
  fix changed nothing. But in 954 of them, fixing drove two tenons into each other: bug 1.
- The given cases, which all match, but for the example that the last ticket turned.
- NEW as the sheet itself, a symbolic, hard or dangling link, a folder and standard output. An empty
  sheet, a sheet given twice, and the page piped back in. Odd numbers and names, CRLF, tabs, a byte
  order mark, and comments that look like clauses.
- Fixing 3,000 parts takes seconds. So do 100 short tenons on one end, whose 100 pins could each be in
  any of them (10 s, against 0.1 s for 20), which is far more than a table has.

Each sheet below begins with these lines:

    shop minimum wood 1/4
    shop socket clearance 1/16
    shop fixed width 4
    shop shortest tenon 3/4
    wood oak moves 1/8 per 12

### Bug 1: `--fix-into` lengthens tenons into each other, or out through the far face

    part post, oak, 29 x 3 x 1-1/8, grain up-down, width front-back
      left at 20, front at 0, bottom at 0
    part a, oak, 20-1/2 x 3 x 1, grain left-right, width up-down
      left at 0, top at 20, centered front-back on post
      tenon right into post, 1/2 x 2 x 1/2, socket 9/16
    part b, oak, 20-1/2 x 3 x 1, grain left-right, width up-down
      right at 41-1/8, top at 20, centered front-back on post
      tenon left into post, 1/2 x 2 x 1/2, socket 9/16

The sockets touch, but the tenons are 1/8 apart, so the parts go together.

**The right answer** is "No changes made.", with both tenons still under TENONS TOO SHORT. README.md
says that a tenon stays short if a longer one would "run into another part or tenon", and that thin
wood may get thinner only "so long as some is left". Rule 14 in NOTES.md forbids a new fault.

**The program** makes both tenons 3/4 long, and both rails 20-3/4. That's 1-1/2 of tenon in a 1-1/8
post, so they overlap by 3/8 and the shoulders can't close. The page goes from three corrections to
one, in which the sockets "run into each other". It exits with 1, but doesn't say that the tenons
now collide. Two more inputs go the same way:

- With `socket through` on both tenons, the entry that's left is word for word what it was, so
  nothing on the page shows the harm.
- Leave out b, and make the post 9/16 thick. The socket just reaches the far face, and the tenon is
  inside the post. It should stay short, since no wood is left under it. The program writes a socket
  13/16 deep in that 9/16 post, and the blind tenon sticks out by 3/16.

### For the owner to decide
README.md or NOTES.md allows each of these. Each was tried, and could hurt.

1. **Should fixing make a flush through tenon stand proud?** Take a top that's 5/8 thick, and a leg
   with `tenon top into slab, 5/8 x 1 x 1, socket through`. Fixing makes the tenon 3/4, so it stands
   1/8 above the tabletop, and the page says "No corrections." The new length is listed, but not that
   it's now proud.
2. **Should fixing move a pin to another tenon without saying so?** Here the pin can only be in the
   outer tenon, and the page asks for 7/48 of play on it. Fixing lengthens the middle tenon, takes the
   pin to be in that one, 12-1/2 away, gives it no play, and says "No corrections." Whoever drills it
   where it was meant to go binds the top.

       part end, oak, 30 x 3 x 1, grain front-back, width left-right
         left at 0, front at 0, top at 30
       part slab, oak, 61-1/2 x 30 x 1, grain left-right, width front-back
         front at 0, top at 30
         tenon left into end, 1/2 x 3 x 3/8, socket 9/16
         tenon left into end, 1-1/2 x 3 x 3/8, socket 1-9/16, 1 from front, play 1/4 front-back
       fasten slab to end, at end.right - 5/8

3. **Should the page shorten a tenon right back to its pin?** Take a 1-7/16 tenon in a 1-1/2 post,
   pinned 1-3/16 from its shoulder. The page says to make it 1-3/16 long, and doesn't mention the pin.
   `--fix-into` won't do that, but doesn't say why. Done by hand, it passes, with the pin on the
   tenon's very end.
4. **Should a pin hold along its tenon?** A panel 24 wide has a rail tenoned and pinned into each
   edge, and both rails are screwed to one beam with no play. The panel may move by 1/4, and can't,
   but the sheet passes.
5. **How thin may fixing make wood that's already too thin?** This is the open question in NOTES.md.
   With a 9/16 tenon in a post 53/64 thick, the wood under the socket goes from 13/64 to 1/64. It
   stays on the page.

## 2027-01-08, second review, at a9500a5

No new bug was found. The code hasn't changed, so bug 1 above is still open.

### What was tried
- 3,000 drawn whole tables, with aprons tenoned at both ends, stretchers, breadboard ends, pins and
  two woods, turned to lie in each direction, with their parts in any order. A checker written apart
  from the program found the same faults in cuts, sockets, tenons and movement, and every movement
  fix cured its fault. NEW was always the sheet that retyping the page's corrections gives. Respelling
  the numbers, spacing and line ends changed no page, and just the listed lines of NEW differed.
- 5,000 more, with clauses or lines dropped, lines doubled and figures mistyped. None crashed, every
  refusal had a line number, fixing put no new entry on a page, and a second fix changed nothing.
- Fixing a sheet in place keeps its permissions, leaves it whole if the write is cut short, and gives
  the right sheet when 20 runs do it at once. Fixing a top with 2,000 screws takes 8 s.
- A no-break space, as in text pasted from an email, gets its line refused.

### For the owner to decide
README.md or NOTES.md allows each of these too. They're numbered on from the list above, and the
sheets begin with the same five lines.

6. **Should a pin through a double tenon protect both tongues?** This pin is 1 deep, so it goes
   through both of a's tenons, which are side by side. It belongs only to the first. Fixing cuts the
   second to 15/16, which stops short of the pin, and says "No corrections." With the two tenon lines
   swapped, it makes no change.

       part leg, oak, 29 x 2-1/2 x 2-1/2, grain up-down, width left-right
         left at 0, front at 0, bottom at 0
       part a, oak, 20 x 3 x 1-1/2, grain left-right, width up-down
         top at 28, front at 1/4
         tenon left into leg, 1-1/2 x 2 x 1/4, socket 1-9/16, 1/8 from front
         tenon left into leg, 1-1/2 x 2 x 1/4, socket 1-9/16, 1/8 from back
       part b, oak, 20 x 3 x 1, grain front-back, width up-down
         top at 28, left at 1/2
         tenon front into leg, 1-1/4 x 2 x 1/2, socket 1-5/16
       fasten a to leg, at leg.right - 1

7. **Should two boards both count the same play?** Each half of this top shrinks 3/32 away from the
   seam, so the seam opens by 3/16. Boards are checked one at a time, so fixing gives the seam 3/32,
   and says "No corrections." Likewise, nine 4-wide planks pass with no play at all, when each is
   fastened to the next and to the cleat. README.md says to list a glued-up top as one part, but the
   page gives no warning if it isn't.

       part cleat, oak, 36 x 2 x 1, grain front-back, width left-right
         left at 4, front at 0, top at 29
       part a, oak, 60 x 18 x 1, grain left-right, width front-back
         left at 0, front at 0, top at 30
       part b, oak, 60 x 18 x 1, grain left-right, width front-back
         left at 0, front at a.back, top at 30
       fasten a to cleat
       fasten b to cleat
       fasten a to b

8. **Should fixing give play that there's no room for?** A shelf 24 wide is screwed tight between two
   legs, and is rightly flagged. Fixing gives one screw 1/4 of play, straight into its leg, and says
   "No corrections." The shelf still can't swell, and the only warning has gone. In the same way, a
   breadboard pin that's 1/8 from its tenon's edge gets 7/32 of play, so its slot runs off the tenon.
9. **Should an unglued tenon need a pin?** For an apron whose one tenon is 4-1/2 wide, the page's only
   fix is to leave it "unglued", with 1/32 of play. That passes, with nothing to keep the apron in its
   leg. A top that's tenoned to two slab ends of its own wood is also told to unglue both, though all
   three swell together. With one such end, it passes glued.
10. **Should fixing trust one mistyped figure over the others?** In the sample, with a shortest tenon
    added, type `11/4` for the `1-1/4` on line 26. That reads as 2-3/4. Fixing makes the tenon 2-7/16,
    its socket 2-1/2 and the apron 58-3/16. Or type `bottom at 1` on line 13, and it cuts that leg to
    28 while the others stay 29. Both list their changes, and then say "No corrections."
11. **Should a part that reaches nothing pass?** In the sample, drop the front apron's right tenon and
    cut it 50 long, so that it ends 5-3/4 short of its leg. Or drop one leg's `bottom at 0` and cut it
    28. Both get "No corrections" and exit with 0, with only the note that the length was taken as
    listed.
