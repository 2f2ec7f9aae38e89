From 17:00 to 21:00, with the lid open for 0 min.

   Layout         Safe for  Coldest  Warmest  Ice left  Verdict
1  bare             0 h 13  -4.0 °C  12.3 °C         -  measles FREEZES at 18:27
                                                        measles too warm at 17:13
2  on warm water    0 h 04  -1.4 °C  16.0 °C         -  measles FREEZES at 20:11
                                                        measles too warm at 17:04

No layout keeps every medicine safe until 21:00.

To check "bare":
Put a thermometer just inside measles, at its front left edge.
That's 30 mm from the left wall, 10 mm from the front and 10 mm above the floor.
No medicine freezes sooner than there.
The carton's surface there falls to -4.0 °C.

From above, with the back at the top:
  +--------+
  |..MMMM..|
  |..()MM..|
  +--------+

From the front:
  +--------+
  |........|
  |........|
  |..()MM..|
  +--------+
  () thermometer  MM its carton  mm other cartons  ## ice  // spacer  .. air
  Each square is 20 mm.

Its lowest should be -4.0 °C and its highest 12.3 °C. It should read:
  18:00   8.6 °C
  19:00  -2.5 °C
  20:00  -3.9 °C
  21:00  -4.0 °C

The box loses 1.6 kJ in all.
