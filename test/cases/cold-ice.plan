box 80x60x80 wall 20 polyurethane at 5 cell 10
ice cold 80x60x20 90 g at -2
ice sweating 80x60x20 80 g at 0
carton insulin 80x60x40 80 g at 5 freezes 0 warm 8
air 06:00 15
air 07:00 15
layout on cold ice
put cold at 0,0,0
put insulin at 0,0,20
put cold at 0,0,60
layout on sweating ice
put sweating at 0,0,0
put insulin at 0,0,20
