# coolbox

Compares ways of packing a clinic's cool box. It simulates heat and melting ice on a
three-dimensional grid, ranks the layouts by how long every medicine stays neither warm nor frozen,
and shows where to put a real thermometer to check the prediction.

    stet build -o tmp/coolbox
    tmp/coolbox examples/limpopo.plan

```text
   Layout                        Safe for   Coldest  Warmest  Ice left  Verdict
1  sweating ice on four sides     12 h 00    0.0 °C   5.3 °C       75%  safe throughout
2  sweating ice above and below    7 h 58    0.2 °C   8.2 °C       60%  measles too warm at 13:58
3  sweating ice at the sides       0 h 50    0.4 °C  14.1 °C       57%  measles too warm at 06:50
4  sweating ice underneath         0 h 38    0.6 °C  18.8 °C       65%  measles too warm at 06:38
5  hard ice at the sides           0 h 01  -12.7 °C  14.0 °C       67%  measles FREEZES at 06:01; insulin too warm at 10:01

To check "sweating ice on four sides":
Put a thermometer just inside measles, at its front face.
That's 115 mm from the left wall, 5 mm from the front and 65 mm above the floor.
```

Two drawings and the thermometer's hourly readings follow. `--all` prints those for every layout.
With no file, the plan is read from standard input. The exit code is 0 if a layout is safe
throughout, 1 if none is, 2 for a mistake in the plan, and 3 if the report couldn't be written.

## Writing a plan
Lengths are in mm, as width x depth x height, and temperatures are in °C, from -40 to 60.

```text
box 200x120x160 wall 40 polyurethane at 8 cell 10  # the inside's size; this line comes first

ice pack 160x120x30 500 g at 0                     # grams of water; at 0 it's still all ice
spacer pad 160x120x10 bubblewrap at 8
carton measles 120x80x40 200 g at 5 freezes 0 warm 8

air 06:00 21                                       # the trip runs from the first to the last
air 14:00 35.5
open 08:00 for 3 min
open 09:00 for 1 min every 30 min until 13:00

layout ice around it                               # as many layouts as you like
  put pack at 0,0,0                                # its front left bottom corner
  put measles at 20,20,30
  put pad at 0,0,70
  put pack at 0,0,80
  put pack at 160,0,0 as 30x120x160                # stood on its end
```

- `at` is the temperature when packed. For the box, it's that of the walls and the air inside.
- The materials are polyurethane, polystyrene, bubblewrap and cardboard.
- Every length has to be a whole number of cells. A cell can be from 1 to 20 mm.
- An item can be put in any number of times. It has to rest on the floor or on another item, and
  every layout has to carry the same cartons.
- For a longer trip, count the hours on: 30:00 is 06:00 the next day.

## How far to trust it
It's for comparing layouts, and hasn't been checked against a real box, so use the thermometer. It
leaves out sunshine, leaks around the lid, and cartons that are taken out during the day.

A medicine's temperature is taken half a cell inside its carton. Smaller cells look nearer to the
surface and usually give shorter times: with 5 mm cells, the second layout above lasts 6 h 47. So
run a close case again with smaller cells. Halving them takes 32 times the work or more.

## How long it takes
These are for examples/outreach.plan, a large box over 36 hours, on four cores with AVX-512. With
AVX2 it takes about three times as long.

| Run                                        | Time  | Memory |
|--------------------------------------------|-------|--------|
| All eight layouts, in 10 mm cells          | 0.7 s | 6 MB   |
| One with two mirrors, in 5 mm cells        | 1.5 s | 4 MB   |
| One with no mirror, in 5 mm cells          | 7 s   | 8 MB   |

If a layout's left half is the mirror image of its right, or its front of its back, only one half is
simulated, with exactly the same answers. That needs an even number of cells from side to side.
`STET_CORES=2` limits the cores that it uses. slow/outreach.sh times and checks this plan.

## What's proved and what's tested
**Proved**
- The ranking keeps every layout, and never puts one that was found to freeze a medicine above one
  that wasn't. Apart from that, one that's safe for longer comes first.
- The formula for a cell's temperature gives exactly 0 °C for any heat from where its ice starts to
  melt to where it's gone, and more heat never gives a lower temperature. That the vectors apply it
  rightly to each cell is only tested.
- In the plain version of a step (src/plain.stet), the box gains exactly what crosses its outside.
  The program itself runs a faster one.
- No two pieces of a layout overlap, and none sticks out of the box.

**Checked on every run**
- The box has gained exactly what crossed its outside, and no step has started with a cell outside
  the range of temperatures.

**Only tested**
- The SIMD step that the program runs (src/band.stet) gives every cell exactly the heat that the
  plain step does, also when the box is halved at a mirror or split among cores.
- Finding when a medicine is harmed and where the thermometer goes, against a model that looks at
  every cell of every carton after every step. The plain model of a whole trip is src/model.tests.
- No cell gets colder or warmer than everything that it started with or met.
- The physical units, against handbook figures for melting ice and for an insulated box.
- Reading plans, breaking ties, and the report.
