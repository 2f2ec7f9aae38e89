box 120x60x60 wall 20 polyurethane at 5 cell 10
ice pack 60x60x20 70 g at 0
carton measles 60x60x20 40 g at 5 freezes 0 warm 8
carton insulin 60x60x20 40 g at 5 freezes 0 warm 8
air 06:00 20
air 07:00 20
layout both
put pack at 0,0,0
put measles at 0,0,20
put insulin at 60,0,0
