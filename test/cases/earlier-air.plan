box 120x60x80 wall 40 polyurethane at 5 cell 10
ice pack 60x60x20 70 g at 0
spacer pad 60x60x20 bubblewrap at 5
carton measles 60x60x40 80 g at 5 freezes 0 warm 8
carton tablets 60x60x40 80 g at 5 freezes -20 warm 25
air 06:00 10
air 08:58 10
air 08:59 -1
air 09:00 10
air 14:00 10
air 24:00 0
open 09:00 for 1 min
take 09:00 measles
layout on the ice
put pack at 0,0,0
put measles at 0,0,20
put tablets at 60,0,0
layout on a pad
put pack at 0,0,0
put pad at 0,0,20
put measles at 0,0,40
put tablets at 60,0,0
