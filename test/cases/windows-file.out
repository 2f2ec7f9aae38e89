From 06:30 to 08:15, with the lid open for 0 min.

   Layout      Safe for  Coldest  Warmest  Ice left  Verdict
1  on the ice    1 h 45   0.2 °C   6.2 °C       85%  safe throughout

To check "on the ice":
Put a thermometer inside vial, halfway through its thickness.
That's 30 mm from the left wall, 10 mm from the front and 30 mm above the floor.
No medicine comes nearer to being too warm than there.

From above, with the back at the top:
  +------+
  |......|
  |..()..|
  +------+

From the front:
  +------+
  |......|
  |..()..|
  |######|
  +------+
  () thermometer  MM its carton  mm other cartons  ## ice  // spacer  .. air
  Each square is 20 mm.

Its lowest should be 3.9 °C and its highest 6.2 °C. It should read:
  07:00  4.8 °C
  08:00  5.9 °C
  08:15  6.2 °C

The box gains 2.5 kJ in all.
