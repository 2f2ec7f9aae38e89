From 06:00 to 10:00, with the lid open for 3 min.

   Layout      Safe for  Coldest  Warmest  Ice left  Verdict
1  turn about    4 h 00   3.7 °C   6.6 °C       95%  safe throughout

To check "turn about":
Put a thermometer just inside insulin, at its bottom face.
That's 30 mm from the left wall, 30 mm from the front and 50 mm above the floor.
No medicine comes nearer to freezing than there.
The carton's surface there falls to 3.7 °C.

From above, with the back at the top:
  +--------+
  |MMMMMMMM|
  |MM()MMMM|
  |MMMMMMMM|
  +--------+

From the front:
  +--------+
  |########|
  |////////|
  |MMMMMMMM|
  |MM()MMMM|
  |////////|
  |########|
  +--------+
  () thermometer  MM its carton  mm other cartons  ## ice  // spacer  .. air
  Each square is 20 mm.

Its lowest should be 4.4 °C and its highest 5.9 °C. It should read:
  07:00  4.5 °C
  08:00  5.5 °C
  09:00  5.9 °C
  10:00  4.6 °C

At 07:00, swap cool for sweating.
At 07:00, swap sweating (97% ice left) for cool.
At 09:00, swap cool for cold.

The box gains 5.3 kJ through its walls and lid, and loses 30.1 kJ at stops.
