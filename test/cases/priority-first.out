From 06:00 to 12:00, with the lid open for 0 min.

   Layout              insulin safe  Safe for  Coldest  Warmest  Ice left  Verdict
1  ice around insulin        6 h 00    0 h 36   0.0 °C  18.6 °C       62%  measles too warm at 06:36
2  ice on top                0 h 54    0 h 54   0.1 °C  12.5 °C       61%  measles too warm at 06:54
                                                                           insulin too warm at 06:54
3  ice around measles        0 h 36    0 h 36   0.0 °C  18.6 °C       62%  insulin too warm at 06:36

No layout keeps every medicine safe until 12:00.

To check "ice around insulin":
Put a thermometer just inside measles, at its bottom front left corner.
That's 10 mm from the left wall, 10 mm from the front and 10 mm above the floor.
No medicine gets too warm sooner than there.

From above, with the back at the top:
  +------------+
  |MMMMMM######|
  |MMMMMM######|
  |()MMMM######|
  +------------+

From the front:
  +------------+
  |......######|
  |......mmmmmm|
  |MMMMMMmmmmmm|
  |()MMMM######|
  +------------+
  () thermometer  MM its carton  mm other cartons  ## ice  // spacer  .. air
  Each square is 20 mm.

Its lowest should be 5.0 °C and its highest 18.6 °C. It should read:
  07:00  10.1 °C
  08:00  13.3 °C
  09:00  15.2 °C
  10:00  16.5 °C
  11:00  17.6 °C
  12:00  18.6 °C

The box gains 19.6 kJ in all.
