box 80x40x40 wall 20 polystyrene at 5 cell 20
ice melting 20x40x40 30 g at 0
ice water 20x40x40 30 g at 1
carton tablets 40x40x40 30 g at 5 freezes -20 warm 25
air 20:00 -10
air 30:00 -10
layout water beside the ice
put melting at 0,0,0
put water at 20,0,0
put tablets at 40,0,0
