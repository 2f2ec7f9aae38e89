box 120x60x60 wall 40 polyurethane at 5 cell 20
ice small 40x60x20 30 g at 0
ice large 40x60x40 90 g at 0
carton insulin 40x60x40 50 g at 8 freezes 0 warm 8
air 06:00 7
air 08:00 7
layout small pack
put insulin at 0,0,0
put small at 80,0,0
layout large pack on the right
put insulin at 0,0,0
put large at 80,0,0
layout large pack on the left
put insulin at 80,0,0
put large at 0,0,0
