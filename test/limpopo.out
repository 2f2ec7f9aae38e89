From 06:00 to 18:00, with the lid open for 13 min.

   Layout                        Safe for   Coldest  Warmest  Ice left  Verdict
1  sweating ice on four sides     12 h 00    0.0 °C   5.3 °C       75%  safe throughout
2  sweating ice above and below    7 h 58    0.0 °C   8.2 °C       60%  measles too warm at 13:58
                                                                        insulin too warm at 14:05
3  sweating ice at the sides       0 h 50    0.0 °C  14.1 °C       57%  measles too warm at 06:50
                                                                        insulin too warm at 06:55
4  sweating ice underneath         0 h 38    0.0 °C  18.8 °C       65%  measles too warm at 06:38
                                                                        insulin too warm at 08:01
5  hard ice at the sides           0 h 00  -18.4 °C  14.0 °C       67%  measles FREEZES at 06:00
                                                                        insulin FREEZES at 06:00
                                                                        insulin too warm at 10:01
                                                                        measles too warm at 10:07

To check "sweating ice on four sides":
Put a thermometer just inside measles, at its front face.
That's 115 mm from the left wall, 5 mm from the front and 65 mm above the floor.
No medicine comes nearer to being too warm than there.

From above, with the back at the top:
  +------------------------------------------------+
  |......######mmmmmmmmmmmmmmmmmmmmmmmm######......|
  |......######mmmmmmmmmmmmmmmmmmmmmmmm######......|
  |......######mmmmmmmmmmmmmmmmmmmmmmmm######......|
  |......######mmmmmmmmmmmmmmmmmmmmmmmm######......|
  |......######mmmmmmmmmmmmmmmmmmmmmmmm######......|
  |......######mmmmmmmmmmmmmmmmmmmmmmmm######......|
  |......######mmmmmmmmmmmmmmmmmmmmmmmm######......|
  |......######mmmmmmmmmmmmmmmmmmmmmmmm######......|
  |......######MMMMMMMMMMMMMMMMMMMMMMMM######......|
  |......######MMMMMMMMMMMMMMMMMMMMMMMM######......|
  |......######MMMMMMMMMMMMMMMMMMMMMMMM######......|
  |......######MMMMMMMMMMMMMMMMMMMMMMMM######......|
  |......######MMMMMMMMMMMMMMMMMMMMMMMM######......|
  |......######MMMMMMMMMMMMMMMMMMMMMMMM######......|
  |......######MMMMMMMMMMMMMMMMMMMMMMMM######......|
  |......######MMMMMMMMMM()MMMMMMMMMMMM######......|
  +------------------------------------------------+

From the front:
  +------------------------------------------------+
  |................................................|
  |................................................|
  |................................................|
  |............########################............|
  |......####################################......|
  |......####################################......|
  |......######////////////////////////######......|
  |......######MMMMMMMMMMMMMMMMMMMMMMMM######......|
  |......######MMMMMMMMMMMMMMMMMMMMMMMM######......|
  |......######MMMMMMMMMM()MMMMMMMMMMMM######......|
  |......######MMMMMMMMMMMMMMMMMMMMMMMM######......|
  |......######MMMMMMMMMMMMMMMMMMMMMMMM######......|
  |......######MMMMMMMMMMMMMMMMMMMMMMMM######......|
  |......####################################......|
  |......####################################......|
  |......####################################......|
  +------------------------------------------------+
  () thermometer  MM its carton  mm other cartons  ## ice  // spacer  .. air
  Each square is 10 mm.

Its lowest should be 2.9 °C and its highest 5.3 °C. It should read:
  07:00  4.1 °C
  08:00  3.2 °C
  09:00  3.0 °C
  10:00  3.1 °C
  11:00  3.3 °C
  12:00  3.5 °C
  13:00  3.6 °C
  14:00  3.8 °C
  15:00  3.9 °C
  16:00  3.8 °C
  17:00  3.6 °C
  18:00  3.5 °C

The box gains 169.1 kJ in all.
