box 120x80x100 wall 40 polyurethane at 5 cell 10
ice hard 120x80x20 170 g at -12
ice sweating 120x80x20 170 g at 0
spacer pad 120x80x10 bubblewrap at 5
carton insulin 120x80x40 220 g at 8 freezes 0 warm 8
air 06:00 8
air 10:00 8
layout sweating ice
put sweating at 0,0,0
put pad at 0,0,20
put insulin at 0,0,30
layout hard ice
put hard at 0,0,0
put pad at 0,0,20
put insulin at 0,0,30
