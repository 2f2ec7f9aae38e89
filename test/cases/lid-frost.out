From 06:00 to 06:20, with the lid open for 5 min.

   Layout        Safe for  Coldest  Warmest  Ice left  Verdict
1  a pad on top    0 h 20   0.0 °C   2.6 °C       99%  safe throughout
2  bare on top     0 h 10  -1.5 °C   2.7 °C       99%  insulin FREEZES at 06:10

To check "a pad on top":
Put a thermometer just inside insulin, at its bottom front left corner.
That's 5 mm from the left wall, 5 mm from the front and 25 mm above the floor.
No medicine comes nearer to freezing than there.
The carton's surface there falls to 0.0 °C.

From above, with the back at the top:
  +------------------------+
  |MMMMMMMMMMMMMMMMMMMMMMMM|
  |MMMMMMMMMMMMMMMMMMMMMMMM|
  |MMMMMMMMMMMMMMMMMMMMMMMM|
  |MMMMMMMMMMMMMMMMMMMMMMMM|
  |MMMMMMMMMMMMMMMMMMMMMMMM|
  |MMMMMMMMMMMMMMMMMMMMMMMM|
  |MMMMMMMMMMMMMMMMMMMMMMMM|
  |()MMMMMMMMMMMMMMMMMMMMMM|
  +------------------------+

From the front:
  +------------------------+
  |........................|
  |////////////////////////|
  |MMMMMMMMMMMMMMMMMMMMMMMM|
  |MMMMMMMMMMMMMMMMMMMMMMMM|
  |MMMMMMMMMMMMMMMMMMMMMMMM|
  |()MMMMMMMMMMMMMMMMMMMMMM|
  |########################|
  |########################|
  +------------------------+
  () thermometer  MM its carton  mm other cartons  ## ice  // spacer  .. air
  Each square is 10 mm.

Its lowest should be 0.4 °C and its highest 2.0 °C. It should read:
  06:20  0.4 °C

The box loses 1.8 kJ in all.

To check "bare on top":
Put a thermometer just inside insulin, at its top face.
That's 45 mm from the left wall, 35 mm from the front and 55 mm above the floor.
No medicine freezes sooner than there.
The carton's surface there falls to -1.5 °C.

From above, with the back at the top:
  +------------------------+
  |MMMMMMMMMMMMMMMMMMMMMMMM|
  |MMMMMMMMMMMMMMMMMMMMMMMM|
  |MMMMMMMMMMMMMMMMMMMMMMMM|
  |MMMMMMMMMMMMMMMMMMMMMMMM|
  |MMMMMMMM()MMMMMMMMMMMMMM|
  |MMMMMMMMMMMMMMMMMMMMMMMM|
  |MMMMMMMMMMMMMMMMMMMMMMMM|
  |MMMMMMMMMMMMMMMMMMMMMMMM|
  +------------------------+

From the front:
  +------------------------+
  |........................|
  |........................|
  |MMMMMMMM()MMMMMMMMMMMMMM|
  |MMMMMMMMMMMMMMMMMMMMMMMM|
  |MMMMMMMMMMMMMMMMMMMMMMMM|
  |MMMMMMMMMMMMMMMMMMMMMMMM|
  |########################|
  |########################|
  +------------------------+
  () thermometer  MM its carton  mm other cartons  ## ice  // spacer  .. air
  Each square is 10 mm.

Its lowest should be 0.7 °C and its highest 2.3 °C. It should read:
  06:20  1.0 °C

The box loses 1.9 kJ in all.
