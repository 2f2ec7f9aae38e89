box 90x30x30 wall 20 polystyrene at 5 cell 10
spacer pad 30x30x30 polystyrene at 5
carton polio 30x30x30 10 g at -15 freezes -30 warm 8
carton hexa 30x30x30 30 g at 5 freezes 0 warm 8
air 06:00 7
air 06:30 7
layout touching
put polio at 0,0,0
put hexa at 30,0,0
put pad at 60,0,0
layout apart
put polio at 0,0,0
put pad at 30,0,0
put hexa at 60,0,0
