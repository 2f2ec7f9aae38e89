# Reviews

## 2027-01-08, at be1108f
Two small bugs were seen. Neither calls a harmed medicine safe. The first question for the owner,
below them, matters more to a clinic than either.

### What was tried
- About 2,200 random plans, against a separate model in C and Python with the same rules and
  constants. They had stops, `--priority`, mirrors, ties, cells of 5 to 20 mm and temperatures from
  -40 to 60, on 1 to 4 cores. Every table, guide, full-scale drawing and exit code agreed.
- 900 damaged or cut-short copies of examples/three-days.plan. None crashed it.
- Odd names, numbers, line endings and options, a plan twice over, a report as a plan, a link, a
  folder and a full disk. Each was read rightly, or refused with a message.
- 16 million cells with two stops (8 s, 515 MB), 400 medicines with 399 stops over 99 h 59 (8 s),
  and a busy machine (2.5 times as slow).

### Bugs
**1. Air that comes after a medicine is taken out changes its margin, and so which layout is first.**

```text
box 120x60x80 wall 40 polyurethane at 5 cell 10
ice pack 60x60x20 70 g at 0
spacer pad 60x60x20 bubblewrap at 5
carton measles 60x60x40 80 g at 5 freezes 0 warm 8
carton tablets 60x60x40 80 g at 5 freezes -20 warm 25
air 06:00 10
air 14:00 10
air 24:00 -1
open 09:00 for 1 min
take 09:00 measles
layout on the ice
put pack at 0,0,0
put measles at 0,0,20
put tablets at 60,0,0
layout on a pad
put pack at 0,0,0
put pad at 0,0,20
put measles at 0,0,40
put tablets at 60,0,0
```

- Right: "on the ice" comes first, as it does with `air 24:00 0`. The measles left at 09:00, and the
  tablets are nowhere near a limit. README.md called it proved that "nothing later changes its
  verdict, its extremes or its margin", and the ticket for stops (c54f144) says so of margins too.
- Seen: "on a pad" comes first, since the measles now counts as having nearly frozen. Both layouts
  are rightly called safe. The thermometer can move too: with `air 54:00 -0.5` in
  examples/three-days.plan, it watches for frost on the measles, which left 43 hours before.
- NOTES.md's "something on the trip" can be read to allow this, and the ticket does allow it for
  fresh pieces. If the owner wants it for later air too, only README.md was wrong. That now says
  what the program does.

**2. A square of a drawing can stand for more than its legend says.**
- Input: examples/outreach.plan.
- Right: with "Each square is up to 20 mm.", a pack that's 30 mm thick takes two squares.
- Seen: the packs on the left wall get one square, and the same packs on the right wall get two.
  The thermometer's place in mm is right.

### For the owner to decide
1. **A carton whose edge touches hard ice is called safe in 10 mm cells, and freezes in 5 mm ones.**
   An edge isn't a face, so this follows the rule. But it's the kind of fault that the ticket for
   faces (4245a1c) set out to end, and README.md said that a face only changes "a little" with the
   cells' size. Should an edge count, or the report warn?

   ```text
   box 160x120x120 wall 40 polyurethane at 8 cell 10
   ice pack 40x120x20 90 g at -5
   spacer pad 120x120x20 bubblewrap at 20
   carton insulin 120x120x40 500 g at 5 freezes 0 warm 8
   air 06:00 10
   air 08:00 10
   layout ice beside the pad
   put pack at 0,0,0
   put pad at 40,0,0
   put insulin at 40,0,20
   ```

   In 20, 10, 5 and 2 mm cells, Coldest is 2.0, 0.8, -0.3 and -1.3 °C. The first two say "safe
   throughout", and put the thermometer at a corner away from the ice. With ice at -10, it's
   0.3 °C and safe in 20 mm cells, and -4.6 °C in 2 mm ones.
2. **The cells' size can change a safe time by a day, and the order with it.** In
   examples/outreach.plan, "sweating ice above and below" is third, at 31 h 22. In 5 mm cells it's
   fourth, at 8 h 09. If the trip ends at 18:00 on the first day, 10 mm cells call it safe
   throughout. README.md says to run a close case again. Should the report say when one is close?
3. **The thermometer can leave early.** In examples/three-days.plan it comes out with the measles
   after 5 of the 72 hours, so nothing checks the three changes of ice. The ticket asked for that.
   Should the guide give a second spot, on a carton that stays?
4. **`--priority` can recommend a layout that loses that medicine sooner,** if the other freezes
   anything. That's NOTES.md's open question. It follows SPEC.md, and the table shows both times.

## 2027-01-08, a second look, at 0655131
No new bug was seen. The code hasn't changed, so the two above still stand. There are four more
questions for the owner, and the first two could cost a clinic its medicine.

### What was tried
- 56 random plans in cells of 1 to 20 mm, against a model in floating point and SI units, with the
  same materials and its own length of step. Allowing for the report's rounding, Coldest and Warmest
  agreed to 0.1 °C, and the ice and the kJ to 1%. The Limpopo safe times agreed to 2 minutes.
- 288 random plans of up to 100 cells a side, with swaps, and with rows that just fill or overrun a
  vector. Each had the same report without AVX-512 and with `STET_CORES` from 5 to 64, as did the
  114 that were also run without vectors. A quarter turn changed no table, stop or kJ. No drawing
  lost a piece or a gap, even at a reduced scale.
- A box like a needle or a sheet along each axis, walls of 2 m, 12,000 medicines (9 s), 20,000
  layouts (13 s), and an `air` line in each of 6,000 minutes. None crashed it. A sheet of 12 million
  1 mm cells was stopped after 45 s on a busy machine, and passed in 2 mm cells.
- Closed input and output, a slow pipe, UTF-16 and Windows text, decimal commas, a run that's paused
  and resumed, and four runs at once. Each worked, or was refused with a message.

### For the owner to decide
1. **Frost through an open lid is missed in 10 mm cells.** "An open lid adds no face", so a carton's
   top is judged against the air in the box, and never against the day's.

   ```text
   box 120x80x80 wall 40 polyurethane at 5 cell 10
   ice pack 120x80x20 170 g at 0
   carton insulin 120x80x40 220 g at 2 freezes 0 warm 8
   air 06:00 -6
   air 06:20 -6
   open 06:10 for 5 min
   layout on sweating ice
   put pack at 0,0,0
   put insulin at 0,0,20
   ```

   That's "safe throughout", with the thermometer at a bottom corner. In 5 mm cells, the top freezes
   at 06:14. By the program's own 10 W/(m² K), the model puts that surface at -1.5 °C even in 10 mm
   cells. README.md only warns of a missed frost beside hard ice. Should a surface under an open lid
   be judged against the day's air?
2. **A carton that's packed at its warm limit lets a layout that nearly freezes it come first.**

   ```text
   box 120x80x100 wall 40 polyurethane at 5 cell 10
   ice hard 120x80x20 170 g at -12
   ice sweating 120x80x20 170 g at 0
   spacer pad 120x80x10 bubblewrap at 5
   carton insulin 120x80x40 220 g at 8 freezes 0 warm 8
   air 06:00 8
   air 10:00 8
   layout sweating ice
   put sweating at 0,0,0
   put pad at 0,0,20
   put insulin at 0,0,30
   layout hard ice
   put hard at 0,0,0
   put pad at 0,0,20
   put insulin at 0,0,30
   ```

   "hard ice" is first, with a Coldest of 0.1 °C against 2.0 °C. If the insulin is packed at 7
   instead, that layout freezes it at 06:28. This follows a settled rule: the temperature when
   packed counts toward the margin, so both margins are 0, and more ice wins. Should such a tie go
   to the layout that stays further from freezing?
3. **The box's air holds about 30 times as much heat as real air, and that can change the order.**
   With the box `at 21` in examples/limpopo.plan, "sweating ice above and below" lasts 0 h 02, and
   falls below one that lasts 0 h 15. The model agrees, but with real air it gives 7 h 50 and
   0 h 15. src/heat.stet says that the extra heat stands for the box's lining, which the run with
   real air leaves out, so the truth may lie between. README.md doesn't mention it. Should it warn
   that times are least sure for a box that's packed warm?
4. **Taking one carton out on a frosty morning can freeze its neighbor at once.** Its place is
   filled with outside air, and the neighbor's face is judged against that before any step.

   ```text
   box 160x120x80 wall 40 polyurethane at 5 cell 10
   ice pack 160x120x20 350 g at 0
   carton measles 80x120x40 200 g at 5 freezes 0 warm 8
   carton insulin 80x120x40 220 g at 5 freezes 0 warm 8
   air 06:00 -2
   air 07:00 0
   open 06:25 for 1 min
   take 06:25 measles
   layout on sweating ice
   put pack at 0,0,0
   put measles at 0,0,20
   put insulin at 80,0,20
   ```

   That gives "insulin FREEZES at 06:25", from air at -1.2 °C. Without the `take`, it's safe. This
   follows the tickets and errs toward caution, but it puts the layout below any that only gets too
   warm. Should a moment's cold air count as fresh ice does?
