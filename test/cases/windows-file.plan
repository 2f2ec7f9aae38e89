# A plan in a file, with comments and Windows line endings.
box 60x40x60 wall 20 polyurethane at 5 cell 20   # the inside
ice pack 60x40x20 40 g at 0
carton vial 20x20x20 4 g at 5 freezes 0 warm 8   # one cell

air 06:30 18
air 08:15 24.5
layout on the ice
  put pack at 0,0,0
  put vial at 20,0,20
