From 06:00 to 07:00, with the lid open for 0 min.

   Layout           Safe for  Coldest  Warmest  Ice left  Verdict
1  on sweating ice    0 h 22   0.0 °C   9.0 °C       94%  insulin too warm at 06:22
2  on cold ice        0 h 00  -1.6 °C   5.0 °C       96%  insulin FREEZES at 06:00

No layout keeps every medicine safe until 07:00.

To check "on sweating ice":
Put a thermometer just inside insulin, at its top front left corner.
That's 5 mm from the left wall, 5 mm from the front and 55 mm above the floor.
No medicine gets too warm sooner than there.

From above, with the back at the top:
  +----------------+
  |MMMMMMMMMMMMMMMM|
  |MMMMMMMMMMMMMMMM|
  |MMMMMMMMMMMMMMMM|
  |MMMMMMMMMMMMMMMM|
  |MMMMMMMMMMMMMMMM|
  |()MMMMMMMMMMMMMM|
  +----------------+

From the front:
  +----------------+
  |................|
  |................|
  |()MMMMMMMMMMMMMM|
  |MMMMMMMMMMMMMMMM|
  |MMMMMMMMMMMMMMMM|
  |MMMMMMMMMMMMMMMM|
  |################|
  |################|
  +----------------+
  () thermometer  MM its carton  mm other cartons  ## ice  // spacer  .. air
  Each square is 10 mm.

Its lowest should be 5.0 °C and its highest 9.0 °C. It should read:
  07:00  8.9 °C

The box gains 1.8 kJ in all.

To check "on cold ice":
Put a thermometer just inside insulin, at its bottom face.
That's 15 mm from the left wall, 15 mm from the front and 25 mm above the floor.
No medicine freezes sooner than there.
The carton's surface there falls to -1.6 °C.

From above, with the back at the top:
  +----------------+
  |MMMMMMMMMMMMMMMM|
  |MMMMMMMMMMMMMMMM|
  |MMMMMMMMMMMMMMMM|
  |MMMMMMMMMMMMMMMM|
  |MM()MMMMMMMMMMMM|
  |MMMMMMMMMMMMMMMM|
  +----------------+

From the front:
  +----------------+
  |################|
  |################|
  |MMMMMMMMMMMMMMMM|
  |MMMMMMMMMMMMMMMM|
  |MMMMMMMMMMMMMMMM|
  |MM()MMMMMMMMMMMM|
  |################|
  |################|
  +----------------+
  () thermometer  MM its carton  mm other cartons  ## ice  // spacer  .. air
  Each square is 10 mm.

Its lowest should be 0.8 °C and its highest 5.0 °C. It should read:
  07:00  0.8 °C

The box gains 2.5 kJ in all.
