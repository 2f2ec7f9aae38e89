# Notes

## Open questions about the spec
None.

## Rules that must always hold
1. A layout that freezes any medicine never outranks one that freezes none, even with `--priority`.
2. Otherwise, with `--priority`, the layout that keeps that medicine safe for longer comes first.
   Without it, or in a tie, the one that keeps every medicine safe for longer does.
3. No harm goes unnoticed. If any cell or face of a carton falls below its freezing point, or any
   cell gets too warm, however briefly, the layout isn't called safe past that minute. A frost at an
   edge, at a corner or under an open lid counts like any other, here and in rule 1.
4. Heat is counted in whole units, and the box gains exactly what crosses its outside, counting
   what's carried in and out at stops.
5. Melting ice stays at its melting point until it is gone.
6. Only layouts that can really be packed, and that carry the same medicines, are compared. That's
   so after every stop too.
7. The thermometer goes on a carton, at the spot that decides the verdict.
8. A plan's report is the same on any processor, and on any number of cores.
9. Every medicine that's harmed is named, with its own first minute, and no other is.
10. A medicine is judged for just as long as it's in the box, and a frost from fresh ice counts like
    any other. Nothing in or after the minute that it's taken out changes its margin.
11. The `--priority` column never calls its medicine safe past that medicine's own first harm, and
    another medicine's harm never shortens it.
12. `--priority` changes no layout's other figures, its verdict or its thermometer's spot.
13. No square of a drawing stands for more than its legend says.

## Other rules
- A face lies between a carton's cell and each cell that adjoins it from outside that carton, even
  one of the same medicine. Its temperature is the mean of those two cells', weighted by their
  conductivities and rounded down to a hundredth. The box's air weighs 100 on every side.
- Faces are judged when packed, which counts as the first minute, and after every step. They're also
  judged straight after a minute's stops, which counts as that minute.
- Where a carton's cell meets a cell of ice, a spacer or another carton only along an edge or at a
  corner, that pair is judged as a face is, even if the two pieces also share a face. That's done
  only when packed and straight after a minute's stops, and then for every such pair in the box.
- A carton's cell that an open lid exposes has one more face, with that minute's outside air. The
  cell weighs 100, and that air 5 times the cell's size in mm. It's judged only after each open
  minute's last step, which counts as that minute.
- A spot's coldest is the lowest that its cell or any of its faces, edges or corners has been when
  judged. That decides freezing, the Coldest column and nearness to freezing.
- Layouts that tie under rules 1 and 2 go by the wider margin to a limit, over all medicines, then
  by which stays further from freezing, then by more ice left, then by their order in the plan. More
  ice means more grams, and not a larger share.
- How far a layout stays from freezing is its least distance above a freezing point, over just the
  spots whose nearness to freezing counts. One with no such spot is furthest, and two such tie.
- Nearness to freezing only counts if something is colder than that carton's freezing point: the box
  or a piece as packed, a minute's air, or one of the layout's fresh pieces. For a medicine that's
  taken out, the air or the fresh piece has to come before the minute that it leaves.
- A carton's temperature when packed counts toward its margin.
- Exactly the freezing point isn't frozen, and anything from there to the warm limit is safe. To be
  stricter, give a carton a higher freezing point.
- A piece needn't balance, since staff wedge things in. One cell under any part of it is enough.
- The constants in src/heat.stet are estimates, for the thermometer to check.
- The whole day is always simulated, so freezing counts even after a medicine has got too warm.
- Safe time is rounded down to the minute. The coldest and warmest temperatures are rounded outward.
- The thermometer goes where a medicine first freezes. If none does, it goes where one first gets
  too warm, or else where one has the least margin. Where a carton is one cell thick, it goes
  halfway between the two faces, so neither is named.
- Of the spots that freeze in the first minute that any does, the thermometer goes on the one that
  has by then been furthest below its freezing point, and then on the one whose own cell has been
  coldest. Of safe spots with equal margins, it goes on the one whose own cell was least cooled.
  Other ties go to the first piece that was put, and its lowest, frontmost and leftmost cell.
- In a box of more than 36 cells along a side, a square of a drawing stands for several cells. Each
  side is cut at both ends of the thermometer's cell, and of every piece that either drawing shows.
  Each stretch gets its length divided by the legend's, rounded up, in squares. So a crowded drawing
  can be wider than 80 columns.
- The air changes evenly between `air` lines. So a line that's after a take still sets the air of
  the minutes since the line before it, and those before the take count for that medicine.
- While the lid is open, every surface that can be seen from above is also open to the day's air.
  A repeated opening happens at its `until` time too, if it falls due then.
- An ice pack above 0 °C is a pack of water. If it freezes, the ice left can be over 100%.
- A stop comes before its minute's first step. The stops of one minute happen together, and name
  what was in the box just before. A fresh piece lies as the old one did, and other cells keep their
  heat.
- A medicine that's taken out isn't judged in that minute or later, for harm, Coldest, Warmest or
  margins. A thermometer on it ends then, with a last reading. The drawings show the first packing.
- Ice left is the ice at the end, as a share of what the packs then in the box held when they went
  in.
- The heat gained at stops is that in all that went in, less that in all that came out, counted from
  0 °C with ice unmelted. The air that takes a carton's place is among what went in.
- A stop has to be strictly inside the trip, with the lid open. It has to find what it removes, and
  leave a carton in the box and nothing resting on air. If several lines of one minute share the
  blame, the last is named. A piece that's left unsupported is named as it is after that minute's
  stops.
- A medicine gives off no extra heat as it freezes.
- A plan is refused if a carton starts outside its limits, a carton weighs under 50 or over 2,500 g
  a liter, or a pack's water overfills it or fills less than a quarter.
- So that the numbers fit, a length is at most 2,000 mm, a box has at most 16 million cells (up to
  about 380 MB for each layout that's running, and some 300 MB more with stops), and the last time
  is 99:59. A temperature has at most one decimal, after a point.
