# Reviews

## 2027-01-08, at e4adc56

One bug was found, in `--fix-into`. None was found in checking a sheet.

### What was tried
- 10,000 drawn sheets of a leg with up to four rails, with twin, through, short and pinned tenons,
  against a checker written apart from the program. It found the same faults on every sheet and every
  NEW. No face moved, no new entry came on a page, no tenon with room was left short, and a second
  fix changed nothing. But in 954 of them, fixing drove two tenons into each other: bug 1.
- The given cases, which all match, but for the example that the last ticket turned.
- NEW as the sheet itself, a symbolic, hard or dangling link, a folder and standard output. An empty
  sheet, a sheet given twice, and the page piped back in. Odd numbers and names, CRLF, tabs, a byte
  order mark, and comments that look like clauses.
- Fixing 3,000 parts takes seconds. So do 100 short tenons on one end, whose 100 pins could each be in
  any of them (10 s, against 0.1 s for 20), which is far more than a table has.

Each sheet below begins with these lines:

    shop minimum wood 1/4
    shop socket clearance 1/16
    shop fixed width 4
    shop shortest tenon 3/4
    wood oak moves 1/8 per 12

### Bug 1: `--fix-into` lengthens tenons into each other, or out through the far face

    part post, oak, 29 x 3 x 1-1/8, grain up-down, width front-back
      left at 20, front at 0, bottom at 0
    part a, oak, 20-1/2 x 3 x 1, grain left-right, width up-down
      left at 0, top at 20, centered front-back on post
      tenon right into post, 1/2 x 2 x 1/2, socket 9/16
    part b, oak, 20-1/2 x 3 x 1, grain left-right, width up-down
      right at 41-1/8, top at 20, centered front-back on post
      tenon left into post, 1/2 x 2 x 1/2, socket 9/16

The sockets touch, but the tenons are 1/8 apart, so the parts go together.

**The right answer** is "No changes made.", with both tenons still under TENONS TOO SHORT. README.md
says that a tenon stays short if a longer one would "run into another part or tenon", and that thin
wood may get thinner only "so long as some is left". Rule 14 in NOTES.md forbids a new fault.

**The program** makes both tenons 3/4 long, and both rails 20-3/4. That's 1-1/2 of tenon in a 1-1/8
post, so they overlap by 3/8 and the shoulders can't close. The page goes from three corrections to
one, in which the sockets "run into each other". It exits with 1, but doesn't say that the tenons
now collide. Two more inputs go the same way:

- With `socket through` on both tenons, the entry that's left is word for word what it was, so
  nothing on the page shows the harm.
- Leave out b, and make the post 9/16 thick. The socket just reaches the far face, and the tenon is
  inside the post. It should stay short, since no wood is left under it. The program writes a socket
  13/16 deep in that 9/16 post, and the blind tenon sticks out by 3/16.

### For the owner to decide
README.md or NOTES.md allows each of these. Each was tried, and could hurt.

1. **Should fixing make a flush through tenon stand proud?** Take a top that's 5/8 thick, and a leg
   with `tenon top into slab, 5/8 x 1 x 1, socket through`. Fixing makes the tenon 3/4, so it stands
   1/8 above the tabletop, and the page says "No corrections." The new length is listed, but not that
   it's now proud.
2. **Should fixing move a pin to another tenon without saying so?** Here the pin can only be in the
   outer tenon, and the page asks for 7/48 of play on it. Fixing lengthens the middle tenon, takes the
   pin to be in that one, 12-1/2 away, gives it no play, and says "No corrections." Whoever drills it
   where it was meant to go binds the top.

       part end, oak, 30 x 3 x 1, grain front-back, width left-right
         left at 0, front at 0, top at 30
       part slab, oak, 61-1/2 x 30 x 1, grain left-right, width front-back
         front at 0, top at 30
         tenon left into end, 1/2 x 3 x 3/8, socket 9/16
         tenon left into end, 1-1/2 x 3 x 3/8, socket 1-9/16, 1 from front, play 1/4 front-back
       fasten slab to end, at end.right - 5/8

3. **Should the page shorten a tenon right back to its pin?** Take a 1-7/16 tenon in a 1-1/2 post,
   pinned 1-3/16 from its shoulder. The page says to make it 1-3/16 long, and doesn't mention the pin.
   `--fix-into` won't do that, but doesn't say why. Done by hand, it passes, with the pin on the
   tenon's very end.
4. **Should a pin hold along its tenon?** A panel 24 wide has a rail tenoned and pinned into each
   edge, and both rails are screwed to one beam with no play. The panel may move by 1/4, and can't,
   but the sheet passes.
5. **How thin may fixing make wood that's already too thin?** This is the open question in NOTES.md.
   With a 9/16 tenon in a post 53/64 thick, the wood under the socket goes from 13/64 to 1/64. It
   stays on the page.
