box 80x60x80 wall 40 polyurethane at 5 cell 20
ice sweating 80x60x20 60 g at 0
ice hard 80x60x20 90 g at -18
carton insulin 80x60x40 80 g at 5 freezes 0 warm 8
air 14:00 34
air 36:00 30
open 25:00 for 2 min
layout hard ice at night
put sweating at 0,0,0
put insulin at 0,0,20
put sweating at 0,0,60
swap 25:00 sweating for hard
layout no change
put sweating at 0,0,0
put insulin at 0,0,20
put sweating at 0,0,60
layout sweating ice at night
put sweating at 0,0,0
put insulin at 0,0,20
put sweating at 0,0,60
swap 25:00 sweating for sweating
