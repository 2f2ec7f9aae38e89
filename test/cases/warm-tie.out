From 06:00 to 10:00, with the lid open for 0 min.

   Layout        Safe for  Coldest  Warmest  Ice left  Verdict
1  sweating ice    4 h 00   2.0 °C   8.0 °C       92%  safe throughout
2  hard ice        4 h 00   0.1 °C   8.0 °C       97%  safe throughout

To check "sweating ice":
Put a thermometer just inside insulin, at its top front left corner.
That's 5 mm from the left wall, 5 mm from the front and 65 mm above the floor.
No medicine comes nearer to being too warm than there.

From above, with the back at the top:
  +------------------------+
  |MMMMMMMMMMMMMMMMMMMMMMMM|
  |MMMMMMMMMMMMMMMMMMMMMMMM|
  |MMMMMMMMMMMMMMMMMMMMMMMM|
  |MMMMMMMMMMMMMMMMMMMMMMMM|
  |MMMMMMMMMMMMMMMMMMMMMMMM|
  |MMMMMMMMMMMMMMMMMMMMMMMM|
  |MMMMMMMMMMMMMMMMMMMMMMMM|
  |()MMMMMMMMMMMMMMMMMMMMMM|
  +------------------------+

From the front:
  +------------------------+
  |........................|
  |........................|
  |........................|
  |()MMMMMMMMMMMMMMMMMMMMMM|
  |MMMMMMMMMMMMMMMMMMMMMMMM|
  |MMMMMMMMMMMMMMMMMMMMMMMM|
  |MMMMMMMMMMMMMMMMMMMMMMMM|
  |////////////////////////|
  |########################|
  |########################|
  +------------------------+
  () thermometer  MM its carton  mm other cartons  ## ice  // spacer  .. air
  Each square is 10 mm.

Its lowest should be 5.2 °C and its highest 8.0 °C. It should read:
  07:00  6.8 °C
  08:00  6.1 °C
  09:00  5.6 °C
  10:00  5.3 °C

The box gains 3.3 kJ in all.

To check "hard ice":
Put a thermometer just inside insulin, at its top front left corner.
That's 5 mm from the left wall, 5 mm from the front and 65 mm above the floor.
No medicine comes nearer to being too warm than there.

From above, with the back at the top:
  +------------------------+
  |MMMMMMMMMMMMMMMMMMMMMMMM|
  |MMMMMMMMMMMMMMMMMMMMMMMM|
  |MMMMMMMMMMMMMMMMMMMMMMMM|
  |MMMMMMMMMMMMMMMMMMMMMMMM|
  |MMMMMMMMMMMMMMMMMMMMMMMM|
  |MMMMMMMMMMMMMMMMMMMMMMMM|
  |MMMMMMMMMMMMMMMMMMMMMMMM|
  |()MMMMMMMMMMMMMMMMMMMMMM|
  +------------------------+

From the front:
  +------------------------+
  |........................|
  |........................|
  |........................|
  |()MMMMMMMMMMMMMMMMMMMMMM|
  |MMMMMMMMMMMMMMMMMMMMMMMM|
  |MMMMMMMMMMMMMMMMMMMMMMMM|
  |MMMMMMMMMMMMMMMMMMMMMMMM|
  |////////////////////////|
  |########################|
  |########################|
  +------------------------+
  () thermometer  MM its carton  mm other cartons  ## ice  // spacer  .. air
  Each square is 10 mm.

Its lowest should be 4.6 °C and its highest 8.0 °C. It should read:
  07:00  5.9 °C
  08:00  4.8 °C
  09:00  4.7 °C
  10:00  4.8 °C

The box gains 4.3 kJ in all.
