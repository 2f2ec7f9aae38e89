From 06:00 to 08:00, with the lid open for 1 min.

   Layout                    Safe for  Coldest  Warmest  Ice left  Verdict
1  sweating ice at a corner    2 h 00   0.3 °C   6.3 °C       94%  safe throughout
2  cold ice at a corner        1 h 00  -5.4 °C   6.2 °C       99%  insulin FREEZES at 07:00

To check "sweating ice at a corner":
Put a thermometer just inside insulin, at its top back right corner.
That's 110 mm from the left wall, 110 mm from the front and 50 mm above the floor.
No medicine comes nearer to being too warm than there.

From above, with the back at the top:
  +------------+
  |......MMMM()|
  |......MMMMMM|
  |......MMMMMM|
  |............|
  |............|
  |............|
  +------------+

From the front:
  +------------+
  |......MMMM()|
  |......MMMMMM|
  |......//////|
  +------------+
  () thermometer  MM its carton  mm other cartons  ## ice  // spacer  .. air
  Each square is 20 mm.

Its lowest should be 5.0 °C and its highest 6.3 °C. It should read:
  07:00  5.8 °C
  08:00  6.2 °C

The box gains 1.6 kJ in all.

To check "cold ice at a corner":
Put a thermometer just inside insulin, at its bottom front left corner.
That's 70 mm from the left wall, 70 mm from the front and 30 mm above the floor.
No medicine freezes sooner than there.
The carton's surface there falls to -5.4 °C.

From above, with the back at the top:
  +------------+
  |......MMMMMM|
  |......MMMMMM|
  |......()MMMM|
  |............|
  |............|
  |............|
  +------------+

From the front:
  +------------+
  |......MMMMMM|
  |......()MMMM|
  |......//////|
  +------------+
  () thermometer  MM its carton  mm other cartons  ## ice  // spacer  .. air
  Each square is 20 mm.

Its lowest should be 3.5 °C and its highest 5.0 °C. It should read:
  07:00  4.2 °C
  08:00  3.9 °C

At 07:00, swap sweating (97% ice left) for cold.

The box gains 1.7 kJ through its walls and lid, and loses 1.3 kJ at stops.
