# The Limpopo clinic on a round of three days. It hands over measles on the first and insulin on the
# second, and can change its ice each night. Hours go on past 24, so 45:00 is 21:00 on day 2.
box 240x160x160 wall 40 polyurethane at 8 cell 10

ice hard 160x120x30 500 g at -20  # straight from the freezer
ice sweating 160x120x30 500 g at 0  # left out until it starts to melt
spacer pad 160x120x10 bubblewrap at 8
spacer wadding 120x80x60 bubblewrap at 8  # as large as the measles carton
carton measles 120x80x60 300 g at 5 freezes 0 warm 8
carton insulin 120x80x30 160 g at 5 freezes 0 warm 8
carton hexa 120x80x30 160 g at 5 freezes 0 warm 8

air 06:00 21
air 14:00 37
air 21:00 26
air 30:00 21
air 38:00 37
air 45:00 26
air 54:00 21
air 62:00 37
air 69:00 26
air 78:00 21

# A stop needs the lid to be open.
open 11:00 for 1 min
open 34:00 for 1 min
open 21:00 for 2 min every 1440 min until 69:00

# These are for every layout. The pad lies on measles, so something has to take its place.
take 11:00 measles fill wadding
take 34:00 insulin

layout the same ice throughout
  put sweating at 30,0,0 as 30x160x120
  put sweating at 60,0,0 as 120x160x30
  put measles at 60,0,30
  put hexa at 60,80,30
  put insulin at 60,80,60
  put pad at 60,0,90 as 120x160x10
  put sweating at 60,0,100 as 120x160x30
  put sweating at 180,0,0 as 30x160x120

layout sweating ice each night
  put sweating at 30,0,0 as 30x160x120
  put sweating at 60,0,0 as 120x160x30
  put measles at 60,0,30
  put hexa at 60,80,30
  put insulin at 60,80,60
  put pad at 60,0,90 as 120x160x10
  put sweating at 60,0,100 as 120x160x30
  put sweating at 180,0,0 as 30x160x120
  swap 21:00 sweating for sweating
  swap 45:00 sweating for sweating
  swap 69:00 sweating for sweating

layout hard ice on the second night
  put sweating at 30,0,0 as 30x160x120
  put sweating at 60,0,0 as 120x160x30
  put measles at 60,0,30
  put hexa at 60,80,30
  put insulin at 60,80,60
  put pad at 60,0,90 as 120x160x10
  put sweating at 60,0,100 as 120x160x30
  put sweating at 180,0,0 as 30x160x120
  swap 45:00 sweating for hard
