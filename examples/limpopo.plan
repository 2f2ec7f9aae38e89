# A January day for a mobile clinic in Limpopo. Lengths are in mm, and temperatures in °C.

# The inside's width x depth x height. The box has been cooled to 8 °C before it's packed.
box 240x160x160 wall 40 polyurethane at 8 cell 10

ice hard 160x120x30 500 g at -20  # straight from the freezer
ice sweating 160x120x30 500 g at 0  # left out until it starts to melt
spacer pad 160x120x10 bubblewrap at 8
carton measles 120x80x60 300 g at 5 freezes 0 warm 8
carton insulin 120x80x40 220 g at 5 freezes 0 warm 8

air 06:00 21
air 10:00 30
air 14:00 37
air 18:00 31
open 09:00 for 1 min every 30 min until 15:00

# A place is the front left bottom corner: mm from the left wall, the front wall and the floor.
layout hard ice at the sides
  put hard at 30,0,0 as 30x160x120
  put measles at 60,0,0
  put insulin at 60,80,0
  put hard at 180,0,0 as 30x160x120

layout sweating ice underneath
  put sweating at 0,0,0 as 120x160x30
  put sweating at 120,0,0 as 120x160x30
  put measles at 60,0,30
  put insulin at 60,80,30

layout sweating ice at the sides
  put sweating at 30,0,0 as 30x160x120
  put measles at 60,0,0
  put insulin at 60,80,0
  put sweating at 180,0,0 as 30x160x120

layout sweating ice above and below
  put sweating at 60,0,0 as 120x160x30
  put measles at 60,0,30
  put insulin at 60,80,30
  put pad at 60,0,90 as 120x160x10
  put sweating at 60,0,100 as 120x160x30

layout sweating ice on four sides
  put sweating at 30,0,0 as 30x160x120
  put sweating at 60,0,0 as 120x160x30
  put measles at 60,0,30
  put insulin at 60,80,30
  put pad at 60,0,90 as 120x160x10
  put sweating at 60,0,100 as 120x160x30
  put sweating at 180,0,0 as 30x160x120
