table Miller dining table, order #1042

shop minimum wood 1/4
shop socket clearance 1/16
shop fixed width 4
shop shortest tenon 3/4
wood cherry moves 1/8 per 12

part tabletop, cherry, 72 x 38 x 1, grain left-right, width front-back
  left at 0, right at 72, front at 0, top at 30

part front-left-leg, cherry, 29 x 2-3/4 x 2-3/4, grain up-down, width left-right
  left at tabletop.left + 6, front at tabletop.front + 3
  bottom at 0, top at tabletop.bottom
part front-right-leg, cherry, 29 x 2-3/4 x 2-3/4, grain up-down, width left-right
  right at tabletop.right - 6, front at tabletop.front + 3
  bottom at 0, top at tabletop.bottom
part back-left-leg, cherry, 29 x 2-3/4 x 2-3/4, grain up-down, width left-right
  left at tabletop.left + 6, back at tabletop.back - 3
  bottom at 0, top at tabletop.bottom
part back-right-leg, cherry, 29 x 2-3/4 x 2-3/4, grain up-down, width left-right
  right at tabletop.right - 6, back at tabletop.back - 3
  bottom at 0, top at tabletop.bottom

part front-apron, cherry, 57 x 4 x 7/8, grain left-right, width up-down
  top at tabletop.bottom, front at front-left-leg.front + 1/4
  tenon left into front-left-leg, 1-1/4 x 3 x 3/8, socket 1-5/16
  tenon right into front-right-leg, 1-1/4 x 3 x 3/8, socket 1-5/16
part back-apron, cherry, 57 x 4 x 7/8, grain left-right, width up-down
  top at tabletop.bottom, back at back-left-leg.back - 1/4
  tenon left into back-left-leg, 1-1/4 x 3 x 3/8, socket 1-5/16
  tenon right into back-right-leg, 1-1/4 x 3 x 3/8, socket 1-5/16
part left-apron, cherry, 29 x 4 x 7/8, grain front-back, width up-down
  top at tabletop.bottom, left at front-left-leg.left + 1/4
  tenon front into front-left-leg, 1-1/4 x 3 x 3/8, socket 1-5/16
  tenon back into back-left-leg, 1-1/4 x 3 x 3/8, socket 1-5/16
part right-apron, cherry, 29 x 4 x 7/8, grain front-back, width up-down
  top at tabletop.bottom, right at front-right-leg.right - 1/4
  tenon front into front-right-leg, 1-1/4 x 3 x 3/8, socket 1-5/16
  tenon back into back-right-leg, 1-1/4 x 3 x 3/8, socket 1-5/16

# The top is screwed down along its middle, and held by buttons at its edges.
fasten tabletop to left-apron
fasten tabletop to right-apron
fasten tabletop to front-apron, at tabletop.left + 24, play 3/16 front-back
fasten tabletop to front-apron, at tabletop.right - 24, play 3/16 front-back
fasten tabletop to back-apron, at tabletop.left + 24, play 3/16 front-back
fasten tabletop to back-apron, at tabletop.right - 24, play 3/16 front-back
