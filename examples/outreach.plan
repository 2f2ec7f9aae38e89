# A two-day outreach trip. Lengths are in mm, and temperatures in °C.
box 440x300x260 wall 60 polyurethane at 8 cell 10

ice sweating 190x120x30 600 g at 0
ice hard 190x120x30 600 g at -18
ice cool 190x120x30 600 g at 4  # water from the fridge
spacer pad 380x240x10 bubblewrap at 8
carton measles 190x120x60 600 g at 5 freezes 0 warm 8
carton insulin 190x120x60 520 g at 5 freezes 0 warm 8

air 06:00 19
air 10:00 29
air 14:00 37
air 18:00 30
air 23:00 21
air 29:00 17
air 34:00 28
air 38:00 36
air 42:00 29
open 09:00 for 2 min every 20 min until 15:00
open 33:00 for 2 min every 20 min until 39:00

layout sweating ice above and below
  put sweating at 30,30,0
  put sweating at 220,30,0
  put sweating at 30,150,0
  put sweating at 220,150,0
  put measles at 30,30,30
  put measles at 220,30,30
  put measles at 30,150,30
  put measles at 220,150,30
  put insulin at 30,30,90
  put insulin at 220,30,90
  put insulin at 30,150,90
  put insulin at 220,150,90
  put sweating at 30,30,150
  put sweating at 220,30,150
  put sweating at 30,150,150
  put sweating at 220,150,150

layout sweating ice all around
  put sweating at 0,30,0 as 30x120x190
  put sweating at 0,150,0 as 30x120x190
  put sweating at 410,30,0 as 30x120x190
  put sweating at 410,150,0 as 30x120x190
  put sweating at 40,0,0 as 120x30x190
  put sweating at 160,0,0 as 120x30x190
  put sweating at 280,0,0 as 120x30x190
  put sweating at 40,270,0 as 120x30x190
  put sweating at 160,270,0 as 120x30x190
  put sweating at 280,270,0 as 120x30x190
  put sweating at 30,30,0
  put sweating at 220,30,0
  put sweating at 30,150,0
  put sweating at 220,150,0
  put measles at 30,30,30
  put measles at 220,30,30
  put measles at 30,150,30
  put measles at 220,150,30
  put insulin at 30,30,90
  put insulin at 220,30,90
  put insulin at 30,150,90
  put insulin at 220,150,90
  put sweating at 30,30,150
  put sweating at 220,30,150
  put sweating at 30,150,150
  put sweating at 220,150,150

layout sweating ice at the sides and on top
  put sweating at 0,30,0 as 30x120x190
  put sweating at 0,150,0 as 30x120x190
  put sweating at 410,30,0 as 30x120x190
  put sweating at 410,150,0 as 30x120x190
  put sweating at 30,0,0 as 190x30x120
  put sweating at 220,0,0 as 190x30x120
  put sweating at 30,270,0 as 190x30x120
  put sweating at 220,270,0 as 190x30x120
  put measles at 30,30,0
  put insulin at 220,30,0
  put measles at 30,150,0
  put insulin at 220,150,0
  put measles at 30,30,60
  put insulin at 220,30,60
  put measles at 30,150,60
  put insulin at 220,150,60
  put sweating at 30,30,120
  put sweating at 220,30,120
  put sweating at 30,150,120
  put sweating at 220,150,120

layout hard ice behind pads
  put hard at 30,30,0
  put hard at 220,30,0
  put hard at 30,150,0
  put hard at 220,150,0
  put pad at 30,30,30
  put measles at 30,30,40
  put measles at 220,30,40
  put measles at 30,150,40
  put measles at 220,150,40
  put insulin at 30,30,100
  put insulin at 220,30,100
  put insulin at 30,150,100
  put insulin at 220,150,100
  put pad at 30,30,160
  put hard at 30,30,170
  put hard at 220,30,170
  put hard at 30,150,170
  put hard at 220,150,170

layout hard ice over cool water
  put cool at 0,30,0 as 30x120x190
  put cool at 0,150,0 as 30x120x190
  put cool at 410,30,0 as 30x120x190
  put cool at 410,150,0 as 30x120x190
  put cool at 30,0,0 as 190x30x120
  put cool at 220,0,0 as 190x30x120
  put cool at 30,270,0 as 190x30x120
  put cool at 220,270,0 as 190x30x120
  put cool at 30,30,0
  put cool at 220,30,0
  put cool at 30,150,0
  put cool at 220,150,0
  put measles at 30,30,30
  put measles at 220,30,30
  put measles at 30,150,30
  put measles at 220,150,30
  put insulin at 30,30,90
  put insulin at 220,30,90
  put insulin at 30,150,90
  put insulin at 220,150,90
  put cool at 30,30,150
  put cool at 220,30,150
  put cool at 30,150,150
  put cool at 220,150,150
  put pad at 30,30,180
  put hard at 30,30,190
  put hard at 220,30,190
  put hard at 30,150,190
  put hard at 220,150,190

layout cool water all around
  put cool at 0,30,0 as 30x120x190
  put cool at 0,150,0 as 30x120x190
  put cool at 410,30,0 as 30x120x190
  put cool at 410,150,0 as 30x120x190
  put cool at 30,0,0 as 190x30x120
  put cool at 220,0,0 as 190x30x120
  put cool at 30,270,0 as 190x30x120
  put cool at 220,270,0 as 190x30x120
  put cool at 30,30,0
  put cool at 220,30,0
  put cool at 30,150,0
  put cool at 220,150,0
  put measles at 30,30,30
  put insulin at 220,30,30
  put measles at 30,150,30
  put insulin at 220,150,30
  put measles at 30,30,90
  put insulin at 220,30,90
  put measles at 30,150,90
  put insulin at 220,150,90
  put cool at 30,30,150
  put cool at 220,30,150
  put cool at 30,150,150
  put cool at 220,150,150

layout sweating ice, one hard pack on top
  put sweating at 0,30,0 as 30x120x190
  put sweating at 0,150,0 as 30x120x190
  put sweating at 410,30,0 as 30x120x190
  put sweating at 410,150,0 as 30x120x190
  put sweating at 30,0,0 as 190x30x120
  put sweating at 220,0,0 as 190x30x120
  put sweating at 30,270,0 as 190x30x120
  put sweating at 220,270,0 as 190x30x120
  put sweating at 30,30,0
  put sweating at 220,30,0
  put sweating at 30,150,0
  put sweating at 220,150,0
  put measles at 30,30,30
  put measles at 220,30,30
  put measles at 30,150,30
  put measles at 220,150,30
  put insulin at 30,30,90
  put insulin at 220,30,90
  put insulin at 30,150,90
  put insulin at 220,150,90
  put sweating at 30,30,150
  put sweating at 220,30,150
  put sweating at 30,150,150
  put sweating at 220,150,150
  put pad at 30,30,180
  put hard at 30,30,190

layout sweating ice in one corner
  put sweating at 0,30,0 as 30x120x190
  put sweating at 0,150,0 as 30x120x190
  put sweating at 30,270,0 as 190x30x120
  put sweating at 220,270,0 as 190x30x120
  put sweating at 30,30,0
  put sweating at 220,30,0
  put sweating at 30,150,0
  put sweating at 220,150,0
  put measles at 30,30,30
  put insulin at 220,30,30
  put measles at 30,150,30
  put insulin at 220,150,30
  put measles at 30,30,90
  put insulin at 220,30,90
  put measles at 30,150,90
  put insulin at 220,150,90
  put pad at 30,30,150
  put sweating at 30,30,160
  put sweating at 220,30,160
  put sweating at 30,150,160
