# Reviews

## 2027-01-08, at be1108f
Two small bugs were seen. Neither calls a harmed medicine safe. The first question for the owner,
below them, matters more to a clinic than either.

### What was tried
- About 2,200 random plans, against a separate model in C and Python with the same rules and
  constants. They had stops, `--priority`, mirrors, ties, cells of 5 to 20 mm and temperatures from
  -40 to 60, on 1 to 4 cores. Every table, guide, full-scale drawing and exit code agreed.
- 900 damaged or cut-short copies of examples/three-days.plan. None crashed it.
- Odd names, numbers, line endings and options, a plan twice over, a report as a plan, a link, a
  folder and a full disk. Each was read rightly, or refused with a message.
- 16 million cells with two stops (8 s, 515 MB), 400 medicines with 399 stops over 99 h 59 (8 s),
  and a busy machine (2.5 times as slow).

### Bugs
**1. Air that comes after a medicine is taken out changes its margin, and so which layout is first.**

```text
box 120x60x80 wall 40 polyurethane at 5 cell 10
ice pack 60x60x20 70 g at 0
spacer pad 60x60x20 bubblewrap at 5
carton measles 60x60x40 80 g at 5 freezes 0 warm 8
carton tablets 60x60x40 80 g at 5 freezes -20 warm 25
air 06:00 10
air 14:00 10
air 24:00 -1
open 09:00 for 1 min
take 09:00 measles
layout on the ice
put pack at 0,0,0
put measles at 0,0,20
put tablets at 60,0,0
layout on a pad
put pack at 0,0,0
put pad at 0,0,20
put measles at 0,0,40
put tablets at 60,0,0
```

- Right: "on the ice" comes first, as it does with `air 24:00 0`. The measles left at 09:00, and the
  tablets are nowhere near a limit. README.md called it proved that "nothing later changes its
  verdict, its extremes or its margin", and the ticket for stops (c54f144) says so of margins too.
- Seen: "on a pad" comes first, since the measles now counts as having nearly frozen. Both layouts
  are rightly called safe. The thermometer can move too: with `air 54:00 -0.5` in
  examples/three-days.plan, it watches for frost on the measles, which left 43 hours before.
- NOTES.md's "something on the trip" can be read to allow this, and the ticket does allow it for
  fresh pieces. If the owner wants it for later air too, only README.md was wrong. That now says
  what the program does.

**2. A square of a drawing can stand for more than its legend says.**
- Input: examples/outreach.plan.
- Right: with "Each square is up to 20 mm.", a pack that's 30 mm thick takes two squares.
- Seen: the packs on the left wall get one square, and the same packs on the right wall get two.
  The thermometer's place in mm is right.

### For the owner to decide
1. **A carton whose edge touches hard ice is called safe in 10 mm cells, and freezes in 5 mm ones.**
   An edge isn't a face, so this follows the rule. But it's the kind of fault that the ticket for
   faces (4245a1c) set out to end, and README.md said that a face only changes "a little" with the
   cells' size. Should an edge count, or the report warn?

   ```text
   box 160x120x120 wall 40 polyurethane at 8 cell 10
   ice pack 40x120x20 90 g at -5
   spacer pad 120x120x20 bubblewrap at 20
   carton insulin 120x120x40 500 g at 5 freezes 0 warm 8
   air 06:00 10
   air 08:00 10
   layout ice beside the pad
   put pack at 0,0,0
   put pad at 40,0,0
   put insulin at 40,0,20
   ```

   In 20, 10, 5 and 2 mm cells, Coldest is 2.0, 0.8, -0.3 and -1.3 °C. The first two say "safe
   throughout", and put the thermometer at a corner away from the ice. With ice at -10, it's
   0.3 °C and safe in 20 mm cells, and -4.6 °C in 2 mm ones.
2. **The cells' size can change a safe time by a day, and the order with it.** In
   examples/outreach.plan, "sweating ice above and below" is third, at 31 h 22. In 5 mm cells it's
   fourth, at 8 h 09. If the trip ends at 18:00 on the first day, 10 mm cells call it safe
   throughout. README.md says to run a close case again. Should the report say when one is close?
3. **The thermometer can leave early.** In examples/three-days.plan it comes out with the measles
   after 5 of the 72 hours, so nothing checks the three changes of ice. The ticket asked for that.
   Should the guide give a second spot, on a carton that stays?
4. **`--priority` can recommend a layout that loses that medicine sooner,** if the other freezes
   anything. That's NOTES.md's open question. It follows SPEC.md, and the table shows both times.
