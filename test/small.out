From 06:00 to 07:30, with the lid open for 1 min.

   Layout    Safe for   Coldest  Warmest  Ice left  Verdict
1  sandwich    1 h 30    0.1 °C   5.0 °C       86%  safe throughout
2  no ice      0 h 12    5.0 °C  25.6 °C         -  measles too warm at 06:12
3  hard        0 h 00  -18.4 °C   8.4 °C       92%  measles FREEZES at 06:00
                                                    measles too warm at 07:21

To check "sandwich":
Put a thermometer just inside measles, at its front left edge.
That's 10 mm from the left wall, 10 mm from the front and 30 mm above the floor.
No medicine comes nearer to being too warm than there.

From above, with the back at the top:
  +------+
  |MMMM..|
  |()MM..|
  +------+

From the front:
  +------+
  |......|
  |######|
  |()MM..|
  |######|
  +------+
  () thermometer  MM its carton  mm other cartons  ## ice  // spacer  .. air
  Each square is 20 mm.

Its lowest should be 2.6 °C and its highest 5.0 °C. It should read:
  07:00  2.8 °C
  07:30  2.9 °C

The box gains 4.1 kJ in all.
