box 120x60x80 wall 40 polyurethane at 5 cell 20
ice pack 60x60x20 60 g at 0
ice hard 60x60x20 60 g at -18
carton measles 60x60x40 80 g at 5 freezes 0 warm 8
carton insulin 60x60x40 80 g at 5 freezes 0 warm 8
air 06:00 24
air 12:00 32
open 06:40 for 1 min
take 06:40 insulin
layout no ice
put measles at 0,0,0
put insulin at 60,0,0
layout ice under insulin
put measles at 0,0,0
put pack at 60,0,0
put insulin at 60,0,20
layout ice on measles
put measles at 0,0,0
put pack at 0,0,40
put insulin at 60,0,0
