box 70x50x70 wall 20 polyurethane at 5 cell 10
ice colder 70x50x20 65 g at -12
ice cold 70x50x20 65 g at -8
spacer pad 70x50x10 bubblewrap at 5
carton insulin 70x50x40 60 g at 5 freezes 0 warm 25
air 06:00 15
air 07:00 15
layout colder ice under a pad
put colder at 0,0,0
put pad at 0,0,20
put insulin at 0,0,30
layout cold ice under a pad
put cold at 0,0,0
put pad at 0,0,20
put insulin at 0,0,30
