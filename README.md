# coolbox

coolbox helps a mobile clinic to pack its cool box, since medicines are harmed by both heat and
frost. You write a *plan*, which describes the box, the day, and some *layouts* of ice packs,
spacers and cartons. The program simulates heat and melting ice in each layout, on a
three-dimensional grid of small cubes called *cells*. It ranks the layouts by how long every
medicine stays neither warm nor frozen, and shows where to put a real thermometer to check that.

It's proved that each medicine's first harm, as it's judged below, is found in the right minute, and
that a layout that freezes a medicine never outranks one that doesn't. So is the count of heat: the
box gains exactly what goes in, less what comes out. Reading the plan's words and printing the
report are only tested, and nothing has been checked against a real box.
[The last section](#whats-proved-and-whats-tested) has the details.

## Comparing layouts
Build the program, and give it a plan.

    stet build -o tmp/coolbox
    tmp/coolbox examples/limpopo.plan

The report begins like this.

```text
From 06:00 to 18:00, with the lid open for 13 min.

   Layout                        Safe for   Coldest  Warmest  Ice left  Verdict
1  sweating ice on four sides     12 h 00    0.0 °C   5.3 °C       75%  safe throughout
2  sweating ice above and below    7 h 58    0.0 °C   8.2 °C       60%  measles too warm at 13:58
                                                                        insulin too warm at 14:05
3  sweating ice at the sides       0 h 50    0.0 °C  14.1 °C       57%  measles too warm at 06:50
                                                                        insulin too warm at 06:55
4  sweating ice underneath         0 h 38    0.0 °C  18.8 °C       65%  measles too warm at 06:38
                                                                        insulin too warm at 08:01
5  hard ice at the sides           0 h 00  -18.4 °C  14.0 °C       67%  measles FREEZES at 06:00
                                                                        insulin FREEZES at 06:00
                                                                        insulin too warm at 10:01
                                                                        measles too warm at 10:07

To check "sweating ice on four sides":
Put a thermometer just inside measles, at its front face.
That's 115 mm from the left wall, 5 mm from the front and 65 mm above the floor.
No medicine comes nearer to being too warm than there.
```

Two drawings and the thermometer's hourly readings follow. That *guide* is for the best layout, and
`--all` prints one for every layout. With no file, the plan is read from standard input.

The exit code is 0 if a layout is safe throughout, 1 if none is, 2 for a mistake in the plan or the
command line, and 3 if the report couldn't be written. A closed pipe ends it quietly with 141.

## Reading the report
A medicine freezes when a cell or a face of its carton falls below its freezing point, since a vial
may lie against the carton's side. A frost also counts where a carton meets another piece only along
an edge or at a corner, and where an open lid exposes it to the day's air. Warmth is judged in the
cells alone.

A layout that freezes any medicine comes after all that freeze none. Otherwise, the one that's safe
for longer comes first. Layouts that are safe for equally long go by the wider margin to a limit. If
that ties, the one that stays further from freezing comes first, and then the one that has more ice
left.

A verdict has a line for each medicine that freezes, and then for each that gets too warm, with the
first minute in which it does. Each kind goes by time, and then by the order of the plan's `carton`
lines. Cartons of one name are one medicine.

The thermometer goes just inside the carton, so it may never show a frost at the face. Where it
watches for frost, the report also says how cold the carton's surface gets there.

## Putting one medicine first
When no layout keeps everything safe, name the medicine that you can't replace.

    tmp/coolbox --priority insulin examples/limpopo.plan

```text
From 06:00 to 18:00, with the lid open for 13 min.

   Layout                        insulin safe  Safe for   Coldest  Warmest  Ice left  Verdict
1  sweating ice on four sides         12 h 00   12 h 00    0.0 °C   5.3 °C       75%  safe throughout
2  sweating ice above and below        8 h 05    7 h 58    0.0 °C   8.2 °C       60%  measles too warm at 13:58
                                                                                      insulin too warm at 14:05
3  sweating ice underneath             2 h 01    0 h 38    0.0 °C  18.8 °C       65%  measles too warm at 06:38
                                                                                      insulin too warm at 08:01
4  sweating ice at the sides           0 h 55    0 h 50    0.0 °C  14.1 °C       57%  measles too warm at 06:50
                                                                                      insulin too warm at 06:55
5  hard ice at the sides               0 h 00    0 h 00  -18.4 °C  14.0 °C       67%  measles FREEZES at 06:00
                                                                                      insulin FREEZES at 06:00
                                                                                      insulin too warm at 10:01
                                                                                      measles too warm at 10:07
```

- The new column runs from the trip's start to the first minute in which any of that medicine's
  cartons is harmed. If none is, it's the whole trip, even if the medicine is taken out on the way.
- The table goes by that column, longest first, and layouts that tie keep their usual order. But a
  layout that freezes any medicine still comes after all that freeze none, whatever its time.
- The guides follow the table. What each says is the same, so its thermometer may be on another
  medicine. The other columns, the verdicts and the exit code are the same too.
- If the layouts carry no carton of that name, there's no report, and the exit code is 2.

## Writing a plan
Lengths are in mm, as width x depth x height, and temperatures are in °C, from -40 to 60.

```text
box 200x120x160 wall 40 polyurethane at 8 cell 10  # the inside's size; this line comes first

ice pack 160x120x30 500 g at 0                     # grams of water; at 0 it's still all ice
spacer pad 160x120x10 bubblewrap at 8
carton measles 120x80x40 200 g at 5 freezes 0 warm 8

air 06:00 21                                       # the trip runs from the first to the last
air 14:00 35.5
open 08:00 for 3 min
open 09:00 for 1 min every 30 min until 13:00

layout ice around it                               # as many layouts as you like
  put pack at 0,0,0                                # its front left bottom corner
  put measles at 20,20,30
  put pad at 0,0,70
  put pack at 0,0,80
  put pack at 160,0,0 as 30x120x160                # stood on its end
```

- `at` is the temperature when packed. For the box, it's that of the walls and the air inside.
- The materials are polyurethane, polystyrene, bubblewrap and cardboard.
- Every length has to be a whole number of cells. A cell can be from 1 to 20 mm.
- An item can be put in any number of times. It has to rest on the floor or on another item, and
  every layout has to carry the same cartons.
- For a longer trip, count the hours on: 30:00 is 06:00 the next day.

## Planning stops
Two more lines hand over medicines and change the ice. examples/three-days.plan uses both.

```text
take 11:00 measles                # every carton of that name, in every layout
take 11:00 measles fill wadding   # the same, with a fresh spacer in each one's place
swap 25:00 sweating for hard      # every pack of that name, in the layout above this line
```

- A stop has to be after the trip's start and before its end, in a minute when the lid is open.
- A fresh piece is as its own line describes it. It needs the old one's three lengths, in any order,
  and lies as the old one did. Without `fill`, a carton's place is filled by that minute's outside
  air.
- Nothing else moves, so a stop that leaves a piece resting on nothing is refused. So is one that
  leaves no carton, or that names something that isn't in the box then.
- The lines may come in any order of time. Those of one minute happen together, before its first
  step, and name what was in the box just before.

A medicine is judged until it's taken out, and harm before then still counts. Nothing in or after
that minute changes its margin. Fresh ice can freeze a face, an edge or a corner in the stop's own
minute. Ice left is a share of what the last packs held when they went in.

The drawings show the box as it's first packed. If the thermometer's carton is taken out, its
readings end then. The guide goes on to list the stops, with the ice that was left in each swap's
old packs, and to give the heat that the box gains or loses at them.

## How far to trust it
The program is for comparing layouts, and hasn't been checked against a real box, so use the
thermometer. Its constants are estimates. It leaves out sunshine and leaks around the lid, and
doesn't check that a piece is balanced on what's under it.

The box's air holds about 30 times as much heat as real air, to stand for a lining. So the times are
least sure for a box that's packed warm. With the box of examples/limpopo.plan at 21 °C instead of
8 °C, "sweating ice above and below" falls from 7 h 58 to 0 h 02.

A stop's changes take no time, and the pieces that stay aren't lifted out to make them. The frosty
air that takes a carton's place can freeze its neighbor's face in that very minute. In
test/cases/frosty-gap.plan, taking out the measles at 06:25 freezes the insulin at 06:25.

Warmth is judged half a cell inside a carton. Smaller cells look nearer to the surface and usually
give shorter times, which can change the order. With 5 mm cells, the second Limpopo layout lasts
6 h 47, and one in examples/outreach.plan falls from 31 h 22 to 8 h 09.

A face's temperature is worked out from the cells on its two sides, so it too changes with their
size. Run any close case again with smaller cells. Halving them takes 32 times the work or more.

Two kinds of frost are only judged at certain moments, and each may report a frost that a real box
wouldn't have.
- **At an edge or a corner.** Where a carton meets ice, a spacer or another carton only there, the
  two cells are judged as if they shared a face, though a real edge passes far less heat. That's
  done only when the box is packed, and straight after each minute's stops. So an edge that gets
  colder in between is missed, unless a cell or a face freezes too.
- **Under an open lid.** A carton with only air above it has a face with the day's air, though a
  real box would shelter it, and a short look leaves its surface little time to cool. That's judged
  only at the end of each minute in which the lid is open, and counts as that minute.

## How long it takes
These times are from four cores with AVX-512. With AVX2, it takes about twice as long.

| Plan                                                     | Time  | Memory |
|----------------------------------------------------------|-------|--------|
| examples/limpopo.plan, with five layouts over 12 hours   | 0.2 s | 4 MB   |
| examples/outreach.plan, with eight layouts over 36 hours | 2 s   | 7 MB   |
| One of those eight with two mirrors, in 5 mm cells       | 6 s   | 5 MB   |
| One of them with no mirror, in 5 mm cells                | 35 s  | 10 MB  |

If a layout's left half is the mirror image of its right, or its front of its back, only one half is
simulated, with exactly the same answers. That needs an even number of cells from side to side.
`STET_CORES=2` limits the cores that it uses. On a machine that's busy with other work, use
`STET_CORES=1`, since cores that share a layout wait for each other at every step.
slow/outreach.sh times and checks the outreach plan.

Each minute with stops sets the grid up again. That takes about 3 ms for the Limpopo box in 10 mm
cells. With 16 million cells it takes seconds, and up to 300 MB more memory. If a stop leaves
the two halves unlike, both are simulated from then on.

## What's proved and what's tested
The proofs show that the fast simulation gives every cell just the heat that a short, plain set of
rules gives it. From there, they show that each medicine's first frost and first warmth are found in
the right minute, that the safe times and the ranking follow from those, and that the thermometer
goes on a spot that decides the verdict. They also show that an accepted plan can really be packed.

The proofs are about the simulated box, and not a real one. They cover the runs that finish, so it's
only tested that the program doesn't crash. What comes before and after them is only tested too:
reading the plan's words, the materials' constants, adding up the ice, and printing the report.

These two commands check it all.

    stet prove --thorough
    stet test --thorough --scripts

To see just what's promised, read these in src/, in this order.
1. physics.stet gives each cell's heat, and each cell's and face's temperature, after any number of
   steps and stops, in exact arithmetic. edge_lid_spec.stet adds edges, corners and the open lid.
2. snapshot.stet says what a place on a carton has been through, while it was in the box.
3. verdict.stet says what a layout's results have to be.
4. The claims of `compare`, in ranking.stet, say what order the layouts come in.

The rest of this section gives the details. A *spot* is a cell on a carton's surface. Its *margin*
is how near it came to freezing or to being too warm.

**Proved of the heat**
- Every cell gets exactly the heat that src/physics.stet gives it. That's so of the SIMD code that
  the program runs, with all of its shortcuts, and of the plain code in src/plain.stet.
- In each step, the cells together gain exactly what crosses the box's outside. At each stop, they
  gain exactly the heat in what goes in, less that in what comes out.
- A minute's stops replace just the pieces that they name, before its first step. Each fresh cell
  has the heat that it would be packed with, and every other cell keeps its own.
- A cell stays at exactly 0 °C from when its ice starts to melt until it's gone. More heat never
  gives a lower temperature.
- No cell gets colder or warmer than everything that the box started with or met, fresh
  pieces included.

**Proved of the results**
- If any cell or face of a carton freezes, or any cell gets too warm, however briefly, that's found
  in its own minute. So is a frost at an edge, at a corner or under an open lid, at the moments when
  those are judged. The layout is called safe for just the minutes before its first harm.
- Each medicine gets its own first minute of frost, and of warmth, and no harm that it didn't have.
- A medicine is judged until it's taken out. Harm before then still counts, and nothing in or after
  that minute changes its verdict, its coldest, its warmest or its margin. That's of each minute's
  air, so an `air` line after the take still matters if it changes the air before it.
- A medicine's nearness to freezing counts just when the box, a piece, or some air or fresh piece
  before it leaves, is below its freezing point.
- The ranking has every layout once, and never puts one that freezes a medicine above one that
  doesn't. Next, with `--priority`, one that keeps that medicine safe for longer comes first.
  Without it, or in a tie, one that keeps every medicine safe for longer does. If they tie on margin
  too, one that stays further from freezing, at the spots where that counts, comes first.
- With `--priority`, the medicine's safe time ends exactly at the first harm to any of its cartons,
  whatever happens to other medicines. The option changes the order of the layouts' results, and
  nothing in them. Looking up a name succeeds if the layouts carry such a carton, and only then.
- The thermometer goes on a spot that froze in the first minute that any did. If none froze, it goes
  on one that got too warm in the first minute that any did, or else on one with the least margin.
- The thermometer's lowest and highest are its cell's. The figure for the surface there is the
  lowest that the cell or any of its faces, edges or corners has been when judged. The sides of the
  carton that are named are those that the cell lies on, but never two opposite ones.
- A layout's coldest and warmest are those of all its spots, with faces, edges, corners and the open
  lid counted for the coldest.

**Proved of any plan that's accepted**
- No two pieces of a layout overlap, none sticks out of the box, and each rests on the floor or on
  another. Every layout has a carton, and carries the same cartons as the others. Every carton's own
  temperature starts within its limits.
- Each stop is strictly inside the trip with the lid open, and finds something to remove. Afterward
  there's still a carton, and each piece rests on the floor or on another. The air that it lets in
  has that minute's temperature.
- Each piece's cells are where it was put, and the rest are air or wall, at the box's temperature.
- The lid is open in just the minutes that an opening covers. From one reading to the next, the air
  starts at the first and stays between the two. That it changes evenly is only tested.

All of that holds on any number of cores. It's proved of the source, and not of the machine code.

**Checked on every run**
- The units of heat that were counted into the box, through its outside and at its stops, are just
  what its cells gained.
- No cell is outside the range of temperatures, before any step or after the last.
- When a carton is harmed, so is a spot on its surface.
- Each cell and face that's asked about has been watched.

**Only tested**
- The proofs start after a plan's words have been read. So that reading is only tested, as are
  accepting a good plan and listing a repeated opening's times.
- So are the materials and conductances of src/heat.stet. The units, and so the report's kJ, are
  tested against handbook figures for melting ice and for an insulated box.
- Tests check which layouts get a stop, that one is refused for its names or its sizes or because
  another line makes it too, and which line is blamed.
- Whole outcomes are compared with a slow model (src/model.tests and src/walk.tests), on trips of up
  to ten hours, or five with stops. That's the check on the ice that's left and the heat gained, at
  each stop and at the end, on the thermometer's readings, and on which of several spots gets it.
  How a margin is measured is only tested too.
- The one `tested claim` is that the SIMD step doesn't crash where the plain one doesn't.
- Tests check that ties between layouts are broken by margin, by ice and by the plan's order. They
  check the exit code, and that the name after `--priority` is the one that's looked up.
- All that's printed is only tested. That covers the report's words and drawings, that no square
  stands for more than its legend says, and that it shows the ranking, each harm in its order, the
  priority's time and the thermometer's spot as they were found.
- The whole report is compared on 1, 3 and 4 cores (test/cores.sh), and in builds without AVX-512
  and without vectors (test/processors.sh). Nothing runs it on a processor that isn't of the test
  machine's family.

**Where the proofs are**

| To see that                                  | Read, in src/                              |
|----------------------------------------------|--------------------------------------------|
| The physics keeps heat, and never overshoots | conservation.stet, overshoot.stet          |
| Halving and turning change nothing           | mirror.stet                                |
| Each vector has the right constants          | place.stet, patterns.stet, route.stet      |
| A vector's step is exact                     | lanes.stet, sweep.stet, exact.stet         |
| So is a sheet's, a band's and the grid's     | sheet.stet, progress.stet, grid.stet       |
| So is the plain step                         | flat.stet, meshing.stet                    |
| No cell's extreme is missed                  | cell_watch.stet                            |
| Nor is a face's                              | face_watch.stet, face_watch_proof.stet     |
| Nor is an edge, a corner or an open lid      | edge_lid_watch.stet, edge_lid_proof.stet   |
| Each medicine has just its own lanes         | zone.stet, coverage.stet                   |
| A stop changes just what it names            | repacking.stet, grid.stet                  |
| A spot's extremes are kept across stops      | spot_watch.stet, earlier_legs_proof.stet   |
| A medicine is judged while it's in the box   | legs_proof.stet                            |
| Nothing later changes its margin             | taken_margin_proof.stet                    |
| Harm is found in its first minute            | trip.stet, stages.stet, verdict_proof.stet |
| It decides the ranking                       | ranking.stet                               |
