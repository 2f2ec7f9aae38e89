# Notes

## Open questions about the spec
- **How deep in its carton does a medicine sit?** The spec doesn't say. It's judged in the middle of
  the carton's outermost cells, so large cells can miss a frost. A carton on ice at -2 °C can rank
  first as safe in 10 mm cells, and last as frozen in 5 mm cells. Judging it at the carton's very
  face would be stricter, and would shorten most safe times.
- **Does a piece have to balance?** Here one cell under any part of it is support enough for rule 6.
  So a carton that would topple onto the ice is simulated where it was put. Requiring balance would
  also refuse pieces that are wedged in place.
- **Should a verdict name every medicine that's harmed?** It names one that freezes first and one
  that gets too warm first. In examples/limpopo.plan, hard ice freezes the insulin in the same
  minute as the measles, and the verdict only says that the insulin gets too warm four hours later.
- **Should a carton's temperature when packed count toward its margin?** It does. So with a carton
  packed at its warm limit, safe layouts go by ice left alone, however near they come to freezing,
  and the thermometer can go on that carton though it only cools.
- **The spec gives no physical constants.** Those in src/heat.stet are handbook values and
  estimates. Nobody has yet compared them with a real box. They can decide a verdict: if cartons
  conduct 0.17 W/(m K) and not 0.10, limpopo.plan's second layout is safe throughout.
- **Is a medicine at exactly its freezing point frozen?** Here it isn't: it has to fall below it.
  Otherwise melting ice, which is at 0 °C, could count as freezing what it touches.
- **Many vaccines are labeled 2 to 8 °C, but the spec speaks only of warm and frozen.** So time
  between the freezing point and 2 °C counts as safe. To be stricter, give a carton a higher
  freezing point.

## Rules that must always hold
1. A layout that freezes any medicine never outranks one that freezes none.
2. Otherwise, the layout that keeps every medicine safe for longer comes first.
3. No harm goes unnoticed. If any part of any carton freezes or gets too warm, however briefly,
   the layout isn't called safe past that minute.
4. Heat is counted in whole units, and the box gains exactly what crosses its outside.
5. Melting ice stays at its melting point until it is gone.
6. Only layouts that can really be packed, and that carry the same medicines, are compared.
7. The thermometer goes on a carton, at the spot that decides the verdict.
8. A plan's report is the same on any processor, and on any number of cores.

## Other rules
- Layouts that are safe for equally long go by the wider margin to a limit, then by more ice left,
  then by their order in the plan. Nearness to freezing only counts if something on the trip is
  colder than that carton's freezing point.
- The whole day is always simulated, so freezing counts even after a medicine has got too warm.
- Safe time is rounded down to the minute. The coldest and warmest temperatures are rounded outward.
- The thermometer goes where a medicine first freezes. If none does, it goes where one first gets
  too warm, or else where one has the least margin. Where a carton is one cell thick, it goes halfway
  between the two faces, so neither is named.
- In a box of more than 36 cells along a side, a square of a drawing stands for several cells. A
  thinner piece or gap still gets a square, so a crowded drawing can be wider than 80 columns.
- The air changes evenly between `air` lines.
- While the lid is open, every surface that can be seen from above is also open to the day's air.
  A repeated opening happens at its `until` time too, if it falls due then.
- An ice pack above 0 °C is a pack of water. If it freezes, the ice left can be over 100%.
- A medicine gives off no extra heat as it freezes.
- A plan is refused if a carton starts outside its limits, a carton weighs under 50 or over 2,500 g
  a liter, or a pack's water overfills it or fills less than a quarter.
- So that the numbers fit, a length is at most 2,000 mm, a box has at most 16 million cells (up to
  about 200 MB for each layout that's running), and the last time is 99:59. A temperature has at
  most one decimal, after a point.
