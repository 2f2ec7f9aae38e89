box 80x40x60 wall 20 cardboard at 5 cell 20
ice water 80x40x20 60 g at 20
carton measles 40x40x20 15 g at 5 freezes 0 warm 8
air 17:00 25
air 18:00 -4
air 21:00 -4
layout bare
put measles at 20,0,0
layout on warm water
put water at 0,0,0
put measles at 20,0,20
