box 120x60x60 wall 20 polyurethane at 5 cell 10
ice sweating 120x60x20 130 g at 0
carton measles 60x60x40 60 g at 5 freezes 0 warm 8
carton tablets 60x60x40 60 g at 5 freezes 0 warm 25
air 06:00 14
air 09:00 30
open 06:20 for 1 min
take 06:20 measles
layout on ice
put sweating at 0,0,0
put measles at 0,0,20
put tablets at 60,0,20
