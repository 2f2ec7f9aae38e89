box 120x120x60 wall 40 polyurethane at 5 cell 20
ice sweating 60x60x20 60 g at 0
ice cold 60x60x20 60 g at -6
spacer pad 60x60x20 bubblewrap at 5
carton insulin 60x60x40 80 g at 5 freezes 0 warm 8
air 06:00 8
air 08:00 8
open 07:00 for 1 min
layout cold ice at a corner
put sweating at 0,0,0
put pad at 60,60,0
put insulin at 60,60,20
swap 07:00 sweating for cold
layout sweating ice at a corner
put sweating at 0,0,0
put pad at 60,60,0
put insulin at 60,60,20
