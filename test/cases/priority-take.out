From 06:00 to 12:00, with the lid open for 1 min.

   Layout             insulin safe  Safe for  Coldest  Warmest  Ice left  Verdict
1  ice under insulin        6 h 00    0 h 35   0.1 °C  20.9 °C       52%  measles too warm at 06:35
2  ice on measles           0 h 35    0 h 35   0.1 °C  13.2 °C       44%  insulin too warm at 06:35
                                                                          measles too warm at 06:53
3  no ice                   0 h 34    0 h 34   5.0 °C  28.3 °C         -  measles too warm at 06:34
                                                                          insulin too warm at 06:34

No layout keeps every medicine safe until 12:00.

To check "ice under insulin":
Put a thermometer just inside measles, at its bottom front left corner.
That's 10 mm from the left wall, 10 mm from the front and 10 mm above the floor.
No medicine gets too warm sooner than there.

From above, with the back at the top:
  +------------+
  |MMMMMM######|
  |MMMMMM######|
  |()MMMM######|
  +------------+

From the front:
  +------------+
  |............|
  |......mmmmmm|
  |MMMMMMmmmmmm|
  |()MMMM######|
  +------------+
  () thermometer  MM its carton  mm other cartons  ## ice  // spacer  .. air
  Each square is 20 mm.

Its lowest should be 5.0 °C and its highest 20.7 °C. It should read:
  07:00  10.3 °C
  08:00  14.2 °C
  09:00  16.6 °C
  10:00  18.3 °C
  11:00  19.6 °C
  12:00  20.7 °C

At 06:40, take out insulin.

The box gains 15.2 kJ through its walls and lid, and loses 0.5 kJ at stops.
