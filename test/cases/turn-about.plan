box 80x60x120 wall 40 polyurethane at 5 cell 20
ice cool 80x60x20 80 g at 4
ice sweating 80x60x20 80 g at 0
ice cold 20x80x60 90 g at -3
spacer pad 80x60x20 bubblewrap at 5
carton insulin 80x60x40 80 g at 5 freezes 0 warm 25
air 06:00 12
air 10:00 12
open 07:00 for 1 min every 60 min until 09:00
layout turn about
put sweating at 0,0,0
put pad at 0,0,20
put insulin at 0,0,40
put pad at 0,0,80
put cool at 0,0,100
swap 09:00 cool for cold
swap 07:00 cool for sweating
swap 07:00 sweating for cool
