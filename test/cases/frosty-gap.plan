box 160x120x80 wall 40 polyurethane at 5 cell 10
ice pack 160x120x20 350 g at 0
carton measles 80x120x40 200 g at 5 freezes 0 warm 8
carton insulin 80x120x40 220 g at 5 freezes 0 warm 8
air 06:00 -2
air 07:00 0
open 06:25 for 1 min
take 06:25 measles
layout on sweating ice
put pack at 0,0,0
put measles at 0,0,20
put insulin at 80,0,20
