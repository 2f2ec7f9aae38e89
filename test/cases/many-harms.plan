box 130x30x40 wall 10 polystyrene at 8 cell 10
ice hard 20x30x30 16 g at -20
carton oxytocin 20x30x30 10 g at 5 freezes -10 warm 8
carton measles 20x30x30 12 g at 5 freezes 0 warm 15
carton insulin 30x30x30 9 g at 5 freezes 0 warm 8
carton tablets 20x30x10 5 g at 10 freezes -30 warm 40
air 23:30 30
air 24:45 30
layout hard ice in the middle
put oxytocin at 0,0,0
put insulin at 20,0,0
put hard at 50,0,0
put measles at 70,0,0
put insulin at 100,0,0
put tablets at 0,0,30
