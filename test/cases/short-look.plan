box 60x60x60 wall 40 polyurethane at 6 cell 20
carton insulin 60x60x40 140 g at 6 freezes 0 warm 25
air 06:00 -2
air 06:10 -2
open 06:00 for 1 min
layout a short look
put insulin at 0,0,0
