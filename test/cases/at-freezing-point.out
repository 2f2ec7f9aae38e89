From 06:00 to 07:00, with the lid open for 0 min.

   Layout                Safe for  Coldest  Warmest  Ice left  Verdict
1  between sweating ice    1 h 00   0.0 °C   1.1 °C       96%  safe throughout

To check "between sweating ice":
Put a thermometer just inside insulin, at its front left edge.
That's 15 mm from the left wall, 15 mm from the front and 35 mm above the floor.
No medicine comes nearer to being too warm than there.

From above, with the back at the top:
  +----------+
  |..........|
  |..MMMMMM..|
  |..MMMMMM..|
  |..()MMMM..|
  |..........|
  +----------+

From the front:
  +----------+
  |##########|
  |##########|
  |..MMMMMM..|
  |..()MMMM..|
  |..MMMMMM..|
  |##########|
  |##########|
  +----------+
  () thermometer  MM its carton  mm other cartons  ## ice  // spacer  .. air
  Each square is 10 mm.

Its lowest should be 0.0 °C and its highest 1.1 °C. It should read:
  07:00  1.0 °C

The box gains 2.0 kJ in all.
