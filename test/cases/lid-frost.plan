box 120x80x80 wall 40 polyurethane at 5 cell 10
ice pack 120x80x20 170 g at 0
spacer pad 120x80x10 bubblewrap at 5
carton insulin 120x80x40 220 g at 2 freezes 0 warm 8
air 06:00 -6
air 06:20 -6
open 06:10 for 5 min
layout bare on top
put pack at 0,0,0
put insulin at 0,0,20
layout a pad on top
put pack at 0,0,0
put insulin at 0,0,20
put pad at 0,0,60
