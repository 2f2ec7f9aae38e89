From 06:00 to 06:10, with the lid open for 1 min.

   Layout        Safe for  Coldest  Warmest  Ice left  Verdict
1  a short look    0 h 10   1.9 °C   6.0 °C         -  safe throughout

To check "a short look":
Put a thermometer just inside insulin, at its top face.
That's 30 mm from the left wall, 30 mm from the front and 30 mm above the floor.
No medicine comes nearer to freezing than there.
The carton's surface there falls to 1.9 °C.

From above, with the back at the top:
  +------+
  |MMMMMM|
  |MM()MM|
  |MMMMMM|
  +------+

From the front:
  +------+
  |......|
  |MM()MM|
  |MMMMMM|
  +------+
  () thermometer  MM its carton  mm other cartons  ## ice  // spacer  .. air
  Each square is 20 mm.

Its lowest should be 5.9 °C and its highest 6.0 °C. It should read:
  06:10  5.9 °C

The box loses 0.6 kJ in all.
