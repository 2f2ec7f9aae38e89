box 120x80x80 wall 40 polystyrene at 5 cell 20
ice sweating 120x80x20 150 g at 0
carton north 60x80x40 90 g at 5 freezes 0 warm 12
carton south 60x80x40 90 g at 5 freezes 0 warm 12
air 09:00 20
air 12:00 35
open 09:30 for 4 min every 30 min until 11:30
take 10:00 north
layout side by side
put sweating at 0,0,0
put north at 0,0,20
put south at 60,0,20
