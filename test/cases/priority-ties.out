From 06:00 to 12:00, with the lid open for 0 min.

   Layout               insulin safe  Safe for  Coldest  Warmest  Ice left  Verdict
1  ice around both            6 h 00    6 h 00   0.0 °C   5.0 °C       73%  safe throughout
2  one more on measles        6 h 00    1 h 01   0.0 °C  11.3 °C       68%  measles too warm at 07:01
3  ice around insulin         6 h 00    0 h 36   0.0 °C  18.6 °C       62%  measles too warm at 06:36
4  ice on top                 0 h 54    0 h 54   0.1 °C  12.5 °C       61%  measles too warm at 06:54
                                                                            insulin too warm at 06:54

To check "ice around both":
Put a thermometer just inside measles, at its bottom front left corner.
That's 10 mm from the left wall, 10 mm from the front and 30 mm above the floor.
No medicine comes nearer to being too warm than there.

From above, with the back at the top:
  +------------+
  |MMMMMMmmmmmm|
  |MMMMMMmmmmmm|
  |()MMMMmmmmmm|
  +------------+

From the front:
  +------------+
  |############|
  |MMMMMMmmmmmm|
  |()MMMMmmmmmm|
  |############|
  +------------+
  () thermometer  MM its carton  mm other cartons  ## ice  // spacer  .. air
  Each square is 20 mm.

Its lowest should be 2.7 °C and its highest 5.0 °C. It should read:
  07:00  2.8 °C
  08:00  2.7 °C
  09:00  2.9 °C
  10:00  3.0 °C
  11:00  3.1 °C
  12:00  3.3 °C

The box gains 24.1 kJ in all.
