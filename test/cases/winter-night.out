From 04:00 to 06:00, with the lid open for 0 min.

   Layout          Safe for  Coldest  Warmest  Ice left  Verdict
1  a winter night    0 h 42  -2.9 °C   5.0 °C         -  insulin FREEZES at 04:42

No layout keeps every medicine safe until 06:00.

To check "a winter night":
Put a thermometer just inside insulin, at its bottom front left corner.
That's 10 mm from the left wall, 10 mm from the front and 10 mm above the floor.
No medicine freezes sooner than there.
The carton's surface there falls to -2.9 °C.

From above, with the back at the top:
  +------+
  |MMMMMM|
  |MMMMMM|
  |()MMMM|
  +------+

From the front:
  +------+
  |MMMMMM|
  |MMMMMM|
  |()MMMM|
  +------+
  () thermometer  MM its carton  mm other cartons  ## ice  // spacer  .. air
  Each square is 20 mm.

Its lowest should be -2.6 °C and its highest 5.0 °C. It should read:
  05:00  -0.3 °C
  06:00  -2.5 °C

The box loses 2.4 kJ in all.
