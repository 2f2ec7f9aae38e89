box 120x60x80 wall 40 polyurethane at 5 cell 20
ice pack 60x60x20 60 g at 0
ice hard 60x60x20 60 g at -18
carton measles 60x60x40 80 g at 5 freezes 0 warm 8
carton insulin 60x60x40 80 g at 5 freezes 0 warm 8
air 06:00 24
air 12:00 32
open 09:00 for 1 min
layout hard ice at nine
put pack at 0,0,0
put measles at 0,0,20
put pack at 0,0,60
put pack at 60,0,0
put insulin at 60,0,20
put pack at 60,0,60
swap 09:00 pack for hard
layout ice around insulin
put measles at 0,0,0
put pack at 60,0,0
put insulin at 60,0,20
put pack at 60,0,60
