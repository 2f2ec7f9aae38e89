From 06:00 to 18:00 on day 2, with the lid open for 76 min.

   Layout                              Safe for  Coldest  Warmest  Ice left  Verdict
1  sweating ice all around              36 h 00   0.0 °C   5.1 °C       69%  safe throughout
2  sweating ice, one hard pack on top    0 h 08  -1.9 °C   5.2 °C       69%  insulin FREEZES at 06:08

To check "sweating ice all around":
Put a thermometer just inside insulin, at its bottom front edge.
That's 37 mm from the left wall, 32 mm from the front and 92 mm above the floor.
No medicine comes nearer to being too warm than there.

From above, with the back at the top:
  +--------------------------------------------------------------+
  |........################################################......|
  |........################################################......|
  |####mmmmmmmmmmmmmmmmmmmmmmmmmmmmmmmmmmmmmmmmmmmmmmmmmmmmmm####|
  |####mmmmmmmmmmmmmmmmmmmmmmmmmmmmmmmmmmmmmmmmmmmmmmmmmmmmmm####|
  |####mmmmmmmmmmmmmmmmmmmmmmmmmmmmmmmmmmmmmmmmmmmmmmmmmmmmmm####|
  |####mmmmmmmmmmmmmmmmmmmmmmmmmmmmmmmmmmmmmmmmmmmmmmmmmmmmmm####|
  |####mmmmmmmmmmmmmmmmmmmmmmmmmmmmmmmmmmmmmmmmmmmmmmmmmmmmmm####|
  |####mmmmmmmmmmmmmmmmmmmmmmmmmmmmmmmmmmmmmmmmmmmmmmmmmmmmmm####|
  |####mmmmmmmmmmmmmmmmmmmmmmmmmmmmmmmmmmmmmmmmmmmmmmmmmmmmmm####|
  |####mmmmmmmmmmmmmmmmmmmmmmmmmmmmmmmmmmmmmmmmmmmmmmmmmmmmmm####|
  |####MMMMMMMMMMMMMMMMMMMMMMMMMMMMmmmmmmmmmmmmmmmmmmmmmmmmmm####|
  |####MMMMMMMMMMMMMMMMMMMMMMMMMMMMmmmmmmmmmmmmmmmmmmmmmmmmmm####|
  |####MMMMMMMMMMMMMMMMMMMMMMMMMMMMmmmmmmmmmmmmmmmmmmmmmmmmmm####|
  |####MMMMMMMMMMMMMMMMMMMMMMMMMMMMmmmmmmmmmmmmmmmmmmmmmmmmmm####|
  |####MMMMMMMMMMMMMMMMMMMMMMMMMMMMmmmmmmmmmmmmmmmmmmmmmmmmmm####|
  |####MMMMMMMMMMMMMMMMMMMMMMMMMMMMmmmmmmmmmmmmmmmmmmmmmmmmmm####|
  |####MMMMMMMMMMMMMMMMMMMMMMMMMMMMmmmmmmmmmmmmmmmmmmmmmmmmmm####|
  |####MMMMMMMMMMMMMMMMMMMMMMMMMMMMmmmmmmmmmmmmmmmmmmmmmmmmmm####|
  |####MM()MMMMMMMMMMMMMMMMMMMMMMMMmmmmmmmmmmmmmmmmmmmmmmmmmm####|
  |........################################################......|
  |........################################################......|
  +--------------------------------------------------------------+

From the front:
  +--------------------------------------------------------------+
  |..............................................................|
  |..............................................................|
  |..............................................................|
  |..............................................................|
  |..............................................................|
  |####......................................................####|
  |##############################################################|
  |##############################################################|
  |####MMMMMMMMMMMMMMMMMMMMMMMMMMMMmmmmmmmmmmmmmmmmmmmmmmmmmm####|
  |####MMMMMMMMMMMMMMMMMMMMMMMMMMMMmmmmmmmmmmmmmmmmmmmmmmmmmm####|
  |####MMMMMMMMMMMMMMMMMMMMMMMMMMMMmmmmmmmmmmmmmmmmmmmmmmmmmm####|
  |####MMMMMMMMMMMMMMMMMMMMMMMMMMMMmmmmmmmmmmmmmmmmmmmmmmmmmm####|
  |####MM()MMMMMMMMMMMMMMMMMMMMMMMMmmmmmmmmmmmmmmmmmmmmmmmmmm####|
  |####mmmmmmmmmmmmmmmmmmmmmmmmmmmmmmmmmmmmmmmmmmmmmmmmmmmmmm####|
  |####mmmmmmmmmmmmmmmmmmmmmmmmmmmmmmmmmmmmmmmmmmmmmmmmmmmmmm####|
  |####mmmmmmmmmmmmmmmmmmmmmmmmmmmmmmmmmmmmmmmmmmmmmmmmmmmmmm####|
  |####mmmmmmmmmmmmmmmmmmmmmmmmmmmmmmmmmmmmmmmmmmmmmmmmmmmmmm####|
  |##############################################################|
  |##############################################################|
  +--------------------------------------------------------------+
  () thermometer  MM its carton  mm other cartons  ## ice  // spacer  .. air
  Each square is up to 15 mm.

Its lowest should be 0.0 °C and its highest 5.1 °C. It should read:
  07:00           0.1 °C
  08:00           0.1 °C
  09:00           0.0 °C
  10:00           0.0 °C
  11:00           0.1 °C
  12:00           0.0 °C
  13:00           0.1 °C
  14:00           0.1 °C
  15:00           0.1 °C
  16:00           0.1 °C
  17:00           0.0 °C
  18:00           0.0 °C
  19:00           0.0 °C
  20:00           0.0 °C
  21:00           0.0 °C
  22:00           0.0 °C
  23:00           0.0 °C
  00:00 on day 2  0.0 °C
  01:00 on day 2  0.0 °C
  02:00 on day 2  0.0 °C
  03:00 on day 2  0.0 °C
  04:00 on day 2  0.0 °C
  05:00 on day 2  0.0 °C
  06:00 on day 2  0.0 °C
  07:00 on day 2  0.0 °C
  08:00 on day 2  0.0 °C
  09:00 on day 2  0.0 °C
  10:00 on day 2  0.0 °C
  11:00 on day 2  0.0 °C
  12:00 on day 2  0.1 °C
  13:00 on day 2  0.1 °C
  14:00 on day 2  0.1 °C
  15:00 on day 2  0.1 °C
  16:00 on day 2  0.1 °C
  17:00 on day 2  0.1 °C
  18:00 on day 2  0.1 °C

The box gains 1100.4 kJ in all.
