box 120x60x100 wall 40 polyurethane at 5 cell 20
ice cold 60x60x20 60 g at -4
ice sweating 60x60x20 60 g at 0
spacer wadding 60x40x60 bubblewrap at 6
carton hexa 60x60x40 70 g at 5 freezes 0 warm 8
carton polio 60x60x40 70 g at 5 freezes -20 warm 8
air 06:00 15
air 10:00 22
open 07:30 for 1 min
layout cold ice on hexa
put sweating at 0,0,0
put sweating at 60,0,0
put hexa at 0,0,20
put polio at 60,0,20
put cold at 0,0,60
put sweating at 60,0,60
layout cold ice as hexa leaves
put sweating at 0,0,0
put sweating at 60,0,0
put hexa at 0,0,20
put polio at 60,0,20
put sweating at 0,0,60
put sweating at 60,0,60
swap 07:30 sweating for cold
take 07:30 hexa fill wadding
