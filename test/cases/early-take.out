From 06:00 to 09:00, with the lid open for 1 min.

   Layout  Safe for  Coldest  Warmest  Ice left  Verdict
1  on ice    3 h 00   0.0 °C  16.7 °C       80%  safe throughout

To check "on ice":
Put a thermometer just inside measles, at its top front left corner.
That's 5 mm from the left wall, 5 mm from the front and 55 mm above the floor.
No medicine comes nearer to being too warm than there.

From above, with the back at the top:
  +------------------------+
  |MMMMMMMMMMMMmmmmmmmmmmmm|
  |MMMMMMMMMMMMmmmmmmmmmmmm|
  |MMMMMMMMMMMMmmmmmmmmmmmm|
  |MMMMMMMMMMMMmmmmmmmmmmmm|
  |MMMMMMMMMMMMmmmmmmmmmmmm|
  |()MMMMMMMMMMmmmmmmmmmmmm|
  +------------------------+

From the front:
  +------------------------+
  |()MMMMMMMMMMmmmmmmmmmmmm|
  |MMMMMMMMMMMMmmmmmmmmmmmm|
  |MMMMMMMMMMMMmmmmmmmmmmmm|
  |MMMMMMMMMMMMmmmmmmmmmmmm|
  |########################|
  |########################|
  +------------------------+
  () thermometer  MM its carton  mm other cartons  ## ice  // spacer  .. air
  Each square is 10 mm.

Its lowest should be 5.0 °C and its highest 7.9 °C. It should read:
  06:20  7.9 °C
It comes out with measles at 06:20.

At 06:20, take out measles.

The box gains 9.5 kJ through its walls and lid, and loses 0.3 kJ at stops.
