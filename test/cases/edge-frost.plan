box 160x120x120 wall 40 polyurethane at 8 cell 10
ice pack 40x120x20 90 g at -5
spacer pad 120x120x20 bubblewrap at 20
carton insulin 120x120x40 500 g at 5 freezes 0 warm 8
air 06:00 10
air 08:00 10
layout ice beside the pad
put pack at 0,0,0
put pad at 40,0,0
put insulin at 40,0,20
layout ice against the wall
put pack at 0,0,0 as 20x120x40
put pad at 40,0,0
put insulin at 40,0,20
