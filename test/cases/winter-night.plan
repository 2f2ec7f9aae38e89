box 60x60x60 wall 20 cardboard at 5 cell 20
carton insulin 60x60x60 100 g at 5 freezes 0 warm 8
air 04:00 -3
air 06:00 -4
layout a winter night
put insulin at 0,0,0
