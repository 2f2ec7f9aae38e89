From 06:00 to 18:00 on day 2, with the lid open for 76 min.

   Layout                                Safe for  Coldest  Warmest  Ice left  Verdict
1  sweating ice all around                36 h 00   0.0 °C   5.0 °C       69%  safe throughout
2  sweating ice at the sides and on top   36 h 00   0.0 °C   7.6 °C       57%  safe throughout
3  sweating ice above and below           31 h 22   0.0 °C   8.9 °C       45%  measles too warm at 13:22 on day 2
                                                                               insulin too warm at 13:28 on day 2
4  hard ice over cool water                9 h 12   0.5 °C  11.6 °C       28%  measles too warm at 15:12
                                                                               insulin too warm at 17:27
5  cool water all around                   5 h 36   4.0 °C  18.1 °C         -  insulin too warm at 11:36
                                                                               measles too warm at 11:39
6  sweating ice in one corner              4 h 01   0.0 °C  12.0 °C       56%  insulin too warm at 10:01
7  sweating ice, one hard pack on top      0 h 10  -1.8 °C   5.1 °C       70%  insulin FREEZES at 06:10
8  hard ice behind pads                    0 h 01  -6.4 °C   9.8 °C       53%  insulin FREEZES at 06:01
                                                                               measles FREEZES at 06:02
                                                                               measles too warm at 13:48
                                                                               insulin too warm at 14:01

To check "sweating ice all around":
Put a thermometer just inside measles, at its bottom front left corner.
That's 35 mm from the left wall, 35 mm from the front and 35 mm above the floor.
No medicine comes nearer to being too warm than there.

From above, with the back at the top:
  +------------------------------------------------+
  |......####################################......|
  |......####################################......|
  |####mmmmmmmmmmmmmmmmmmmmmmmmmmmmmmmmmmmmmmmm####|
  |####mmmmmmmmmmmmmmmmmmmmmmmmmmmmmmmmmmmmmmmm####|
  |####mmmmmmmmmmmmmmmmmmmmmmmmmmmmmmmmmmmmmmmm####|
  |####mmmmmmmmmmmmmmmmmmmmmmmmmmmmmmmmmmmmmmmm####|
  |####mmmmmmmmmmmmmmmmmmmmmmmmmmmmmmmmmmmmmmmm####|
  |####mmmmmmmmmmmmmmmmmmmmmmmmmmmmmmmmmmmmmmmm####|
  |####MMMMMMMMMMMMMMMMMMMMmmmmmmmmmmmmmmmmmmmm####|
  |####MMMMMMMMMMMMMMMMMMMMmmmmmmmmmmmmmmmmmmmm####|
  |####MMMMMMMMMMMMMMMMMMMMmmmmmmmmmmmmmmmmmmmm####|
  |####MMMMMMMMMMMMMMMMMMMMmmmmmmmmmmmmmmmmmmmm####|
  |####MMMMMMMMMMMMMMMMMMMMmmmmmmmmmmmmmmmmmmmm####|
  |####MMMMMMMMMMMMMMMMMMMMmmmmmmmmmmmmmmmmmmmm####|
  |####()MMMMMMMMMMMMMMMMMMmmmmmmmmmmmmmmmmmmmm####|
  |......####################################......|
  |......####################################......|
  +------------------------------------------------+

From the front:
  +------------------------------------------------+
  |................................................|
  |................................................|
  |................................................|
  |................................................|
  |####........................................####|
  |################################################|
  |################################################|
  |####mmmmmmmmmmmmmmmmmmmmmmmmmmmmmmmmmmmmmmmm####|
  |####mmmmmmmmmmmmmmmmmmmmmmmmmmmmmmmmmmmmmmmm####|
  |####mmmmmmmmmmmmmmmmmmmmmmmmmmmmmmmmmmmmmmmm####|
  |####MMMMMMMMMMMMMMMMMMMMmmmmmmmmmmmmmmmmmmmm####|
  |####MMMMMMMMMMMMMMMMMMMMmmmmmmmmmmmmmmmmmmmm####|
  |####MMMMMMMMMMMMMMMMMMMMmmmmmmmmmmmmmmmmmmmm####|
  |####()MMMMMMMMMMMMMMMMMMmmmmmmmmmmmmmmmmmmmm####|
  |################################################|
  |################################################|
  +------------------------------------------------+
  () thermometer  MM its carton  mm other cartons  ## ice  // spacer  .. air
  Each square is up to 20 mm.

Its lowest should be 0.0 °C and its highest 5.0 °C. It should read:
  07:00           0.1 °C
  08:00           0.0 °C
  09:00           0.0 °C
  10:00           0.0 °C
  11:00           0.1 °C
  12:00           0.1 °C
  13:00           0.1 °C
  14:00           0.1 °C
  15:00           0.1 °C
  16:00           0.1 °C
  17:00           0.1 °C
  18:00           0.1 °C
  19:00           0.1 °C
  20:00           0.1 °C
  21:00           0.1 °C
  22:00           0.1 °C
  23:00           0.0 °C
  00:00 on day 2  0.0 °C
  01:00 on day 2  0.0 °C
  02:00 on day 2  0.0 °C
  03:00 on day 2  0.0 °C
  04:00 on day 2  0.0 °C
  05:00 on day 2  0.0 °C
  06:00 on day 2  0.0 °C
  07:00 on day 2  0.0 °C
  08:00 on day 2  0.0 °C
  09:00 on day 2  0.1 °C
  10:00 on day 2  0.1 °C
  11:00 on day 2  0.1 °C
  12:00 on day 2  0.1 °C
  13:00 on day 2  0.1 °C
  14:00 on day 2  0.1 °C
  15:00 on day 2  0.1 °C
  16:00 on day 2  0.1 °C
  17:00 on day 2  0.1 °C
  18:00 on day 2  0.1 °C

The box gains 1097.4 kJ in all.
