# Notes

## Open questions about the spec
None.

## Rules that must always hold
1. A layout that freezes any medicine never outranks one that freezes none, even with `--priority`.
   Otherwise the layout that keeps the priority safe for longer comes first. With no priority, or in
   a tie, the one that keeps every medicine safe for longer does.
2. No harm goes unnoticed. If a carton falls below its freezing point wherever that's judged (in a
   cell, at a face, at an edge or a corner, or under an open lid), or any of its cells gets too
   warm, however briefly, the layout isn't called safe past that minute. Every medicine that's
   harmed is named, with its own first minute, and no other is.
3. A medicine is judged for just as long as it's in the box, and a frost from fresh ice counts like
   any other. Nothing in or after the minute that it's taken out counts toward its harm, its margin,
   Coldest or Warmest.
4. Heat is counted in whole units, and the box gains exactly what crosses its outside, counting
   what's carried in and out at stops.
5. Melting ice stays at its melting point until it is gone.
6. Only layouts that can really be packed, and that carry the same medicines, are compared. That's
   so after every stop too.
7. The thermometer goes on a carton, at the spot that decides the verdict.
8. A plan's report is the same on any processor, and on any number of cores.
9. The `--priority` column never calls its medicine safe past that medicine's own first harm, and
   another medicine's harm never shortens it. The option changes no layout's other figures, its
   verdict or its thermometer's spot.
10. No square of a drawing stands for more than its legend says.

## Other rules
- A carton's surface has the mean of the temperatures on its two sides, weighted by their
  conductivities and rounded down to a hundredth. A carton weighs 100, and so does the box's air on
  every side. A spot's coldest is the lowest of its cell and of all that's below, and that decides
  freezing, the Coldest column and nearness to freezing. What's judged when the box is packed counts
  as the first minute, and what's judged straight after a minute's stops counts as that minute.
  - A face lies toward each adjoining cell outside the carton, even one of the same medicine. It's
    judged at those moments, and after every step.
  - An edge or a corner is judged for every such pair of cells in the box, even if their two pieces
    also share a face.
  - Under an open lid, the day's air weighs 5 times the cell's size in mm.
- Exactly the freezing point isn't frozen, and anything from there to the warm limit is safe. To be
  stricter, give a carton a higher freezing point.
- The whole day is always simulated, so freezing counts even after a medicine has got too warm.
- A margin includes the carton's temperature when packed. Nearness to freezing only counts if
  something colder than that carton's freezing point comes before the minute that it leaves: the box
  or a piece as packed, a minute's air, or one of the layout's fresh pieces. An `air` line that's
  after a take still sets the air of the minutes before it, and those count.
- In a tie, a layout's margin is the least of all its medicines'. Its distance from freezing is the
  least over just the spots whose nearness to freezing counts. One with no such spot is furthest,
  and two such tie. More ice means more grams, and not a larger share. Layouts that still tie go by
  their order in the plan.
- Of the spots that freeze in the first minute that any does, the thermometer goes on the one that
  has by then been furthest below its freezing point, and then on the one whose own cell has been
  coldest. Of safe spots with equal margins, it goes on the one whose own cell was least cooled.
  Other ties go to the first piece that was put, and its lowest, frontmost and leftmost cell.
- Where a carton is one cell thick, the thermometer goes halfway between its two faces, so neither
  is named. If its medicine is taken out, it has a last reading at that time.
- Safe time is rounded down to the minute. The coldest and warmest temperatures are rounded outward.
- In a box of more than 36 cells along a side, a square of a drawing stands for several cells. Each
  side is cut at both ends of the thermometer's cell, and of every piece that either drawing shows.
  Each stretch gets its length divided by the legend's, rounded up, in squares. So a crowded drawing
  can be wider than 80 columns.
- One cell under any part of a piece is enough to hold it up, since staff wedge things in.
- The air changes evenly between `air` lines. While the lid is open, every surface that can be seen
  from above is also open to it. A repeated opening happens at its `until` time too, if it falls due
  then.
- An ice pack above 0 °C is a pack of water. If it freezes, the ice left can be over 100%. A
  medicine gives off no extra heat as it freezes.
- The heat gained at stops is counted from 0 °C with ice unmelted. The air that takes a carton's
  place is among what went in.
- If several lines of one minute share the blame for a refused stop, the last is named. A piece
  that's left unsupported is named as it is after that minute's stops.
- A plan is refused if a carton starts outside its limits, a carton weighs under 50 or over 2,500 g
  a liter, or a pack's water overfills it or fills less than a quarter.
- So that the numbers fit, a length is at most 2,000 mm, a box has at most 16 million cells (up to
  about 380 MB for each layout that's running, and some 300 MB more with stops), and the last time
  is 99:59. A temperature has at most one decimal, after a point.
