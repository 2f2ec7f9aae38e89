box 440x40x50 wall 20 polyurethane at 5 cell 10
ice pack 30x40x50 55 g at 0
carton measles 190x40x30 120 g at 5 freezes 0 warm 8
carton insulin 190x40x30 120 g at 5 freezes 0 warm 8
air 06:00 5
air 06:30 5
layout ice at both ends
put pack at 0,0,0
put measles at 30,0,0
put insulin at 220,0,0
put pack at 410,0,0
