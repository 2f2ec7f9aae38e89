From 06:00 to 06:00 on day 4, with the lid open for 8 min.

   Layout                        Safe for   Coldest  Warmest  Ice left  Verdict
1  sweating ice each night        72 h 00    0.0 °C   5.3 °C       86%  safe throughout
2  the same ice throughout        64 h 12    0.0 °C  12.6 °C        0%  hexa too warm at 22:12 on day 3
3  hard ice on the second night   39 h 00  -18.7 °C   5.3 °C       54%  hexa FREEZES at 21:00 on day 2

To check "sweating ice each night":
Put a thermometer just inside measles, at its front face.
That's 115 mm from the left wall, 5 mm from the front and 65 mm above the floor.
No medicine comes nearer to being too warm than there.

From above, with the back at the top:
  +------------------------------------------------+
  |......######mmmmmmmmmmmmmmmmmmmmmmmm######......|
  |......######mmmmmmmmmmmmmmmmmmmmmmmm######......|
  |......######mmmmmmmmmmmmmmmmmmmmmmmm######......|
  |......######mmmmmmmmmmmmmmmmmmmmmmmm######......|
  |......######mmmmmmmmmmmmmmmmmmmmmmmm######......|
  |......######mmmmmmmmmmmmmmmmmmmmmmmm######......|
  |......######mmmmmmmmmmmmmmmmmmmmmmmm######......|
  |......######mmmmmmmmmmmmmmmmmmmmmmmm######......|
  |......######MMMMMMMMMMMMMMMMMMMMMMMM######......|
  |......######MMMMMMMMMMMMMMMMMMMMMMMM######......|
  |......######MMMMMMMMMMMMMMMMMMMMMMMM######......|
  |......######MMMMMMMMMMMMMMMMMMMMMMMM######......|
  |......######MMMMMMMMMMMMMMMMMMMMMMMM######......|
  |......######MMMMMMMMMMMMMMMMMMMMMMMM######......|
  |......######MMMMMMMMMMMMMMMMMMMMMMMM######......|
  |......######MMMMMMMMMM()MMMMMMMMMMMM######......|
  +------------------------------------------------+

From the front:
  +------------------------------------------------+
  |................................................|
  |................................................|
  |................................................|
  |............########################............|
  |......####################################......|
  |......####################################......|
  |......######////////////////////////######......|
  |......######MMMMMMMMMMMMMMMMMMMMMMMM######......|
  |......######MMMMMMMMMMMMMMMMMMMMMMMM######......|
  |......######MMMMMMMMMM()MMMMMMMMMMMM######......|
  |......######MMMMMMMMMMMMMMMMMMMMMMMM######......|
  |......######MMMMMMMMMMMMMMMMMMMMMMMM######......|
  |......######MMMMMMMMMMMMMMMMMMMMMMMM######......|
  |......####################################......|
  |......####################################......|
  |......####################################......|
  +------------------------------------------------+
  () thermometer  MM its carton  mm other cartons  ## ice  // spacer  .. air
  Each square is 10 mm.

Its lowest should be 2.9 °C and its highest 5.3 °C. It should read:
  07:00  4.1 °C
  08:00  3.1 °C
  09:00  2.9 °C
  10:00  3.0 °C
  11:00  3.2 °C
It comes out with measles at 11:00.

At 11:00, take out measles and put in wadding.
At 21:00, swap sweating (71% ice left) for sweating.
At 10:00 on day 2, take out insulin.
At 21:00 on day 2, swap sweating (58% ice left) for sweating.
At 21:00 on day 3, swap sweating (58% ice left) for sweating.

The box gains 833.9 kJ through its walls and lid, and loses 745.3 kJ at stops.
