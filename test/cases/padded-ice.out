From 06:00 to 07:00, with the lid open for 0 min.

   Layout                  Safe for  Coldest  Warmest  Ice left  Verdict
1  cold ice under a pad      1 h 00   0.9 °C   9.8 °C       99%  safe throughout
2  colder ice under a pad    0 h 08  -0.5 °C   9.4 °C      100%  insulin FREEZES at 06:08

To check "cold ice under a pad":
Put a thermometer just inside insulin, at its bottom face.
That's 35 mm from the left wall, 25 mm from the front and 35 mm above the floor.
No medicine comes nearer to freezing than there.
The carton's surface there falls to 0.9 °C.

From above, with the back at the top:
  +--------------+
  |MMMMMMMMMMMMMM|
  |MMMMMMMMMMMMMM|
  |MMMMMM()MMMMMM|
  |MMMMMMMMMMMMMM|
  |MMMMMMMMMMMMMM|
  +--------------+

From the front:
  +--------------+
  |MMMMMMMMMMMMMM|
  |MMMMMMMMMMMMMM|
  |MMMMMMMMMMMMMM|
  |MMMMMM()MMMMMM|
  |//////////////|
  |##############|
  |##############|
  +--------------+
  () thermometer  MM its carton  mm other cartons  ## ice  // spacer  .. air
  Each square is 10 mm.

Its lowest should be 2.2 °C and its highest 5.0 °C. It should read:
  07:00  4.3 °C

The box gains 1.7 kJ in all.

To check "colder ice under a pad":
Put a thermometer just inside insulin, at its bottom face.
That's 35 mm from the left wall, 25 mm from the front and 35 mm above the floor.
No medicine freezes sooner than there.
The carton's surface there falls to -0.5 °C.

From above, with the back at the top:
  +--------------+
  |MMMMMMMMMMMMMM|
  |MMMMMMMMMMMMMM|
  |MMMMMM()MMMMMM|
  |MMMMMMMMMMMMMM|
  |MMMMMMMMMMMMMM|
  +--------------+

From the front:
  +--------------+
  |MMMMMMMMMMMMMM|
  |MMMMMMMMMMMMMM|
  |MMMMMMMMMMMMMM|
  |MMMMMM()MMMMMM|
  |//////////////|
  |##############|
  |##############|
  +--------------+
  () thermometer  MM its carton  mm other cartons  ## ice  // spacer  .. air
  Each square is 10 mm.

Its lowest should be 1.1 °C and its highest 5.0 °C. It should read:
  07:00  3.2 °C

The box gains 1.9 kJ in all.
