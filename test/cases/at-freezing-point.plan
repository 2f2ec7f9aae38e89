box 50x50x70 wall 30 polyurethane at 0 cell 10
ice sweating 50x50x20 45 g at 0
carton insulin 30x30x30 12 g at 0 freezes 0 warm 8
air 06:00 10
air 07:00 20
layout between sweating ice
put sweating at 0,0,0
put insulin at 10,10,20
put sweating at 0,0,50
