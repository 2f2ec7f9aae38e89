From 06:00 to 10:00, with the lid open for 1 min.

   Layout                   Safe for  Coldest  Warmest  Ice left  Verdict
1  cold ice as hexa leaves    4 h 00  -3.7 °C   5.0 °C       94%  safe throughout
2  cold ice on hexa           0 h 00  -3.4 °C   5.0 °C       87%  hexa FREEZES at 06:00

To check "cold ice as hexa leaves":
Put a thermometer just inside hexa, at its bottom front left corner.
That's 10 mm from the left wall, 10 mm from the front and 30 mm above the floor.
No medicine comes nearer to being too warm than there.

From above, with the back at the top:
  +------------+
  |MMMMMMmmmmmm|
  |MMMMMMmmmmmm|
  |()MMMMmmmmmm|
  +------------+

From the front:
  +------------+
  |............|
  |############|
  |MMMMMMmmmmmm|
  |()MMMMmmmmmm|
  |############|
  +------------+
  () thermometer  MM its carton  mm other cartons  ## ice  // spacer  .. air
  Each square is 20 mm.

Its lowest should be 1.8 °C and its highest 5.0 °C. It should read:
  07:00  1.9 °C
  07:30  1.8 °C
It comes out with hexa at 07:30.

At 07:30, swap sweating (95% ice left) for cold.
At 07:30, take out hexa and put in wadding.

The box gains 12.1 kJ through its walls and lid, and loses 5.9 kJ at stops.

To check "cold ice on hexa":
Put a thermometer just inside hexa, at its top face.
That's 30 mm from the left wall, 30 mm from the front and 50 mm above the floor.
No medicine freezes sooner than there.
The carton's surface there falls to -3.4 °C.

From above, with the back at the top:
  +------------+
  |MMMMMMmmmmmm|
  |MM()MMmmmmmm|
  |MMMMMMmmmmmm|
  +------------+

From the front:
  +------------+
  |............|
  |############|
  |MM()MMmmmmmm|
  |MMMMMMmmmmmm|
  |############|
  +------------+
  () thermometer  MM its carton  mm other cartons  ## ice  // spacer  .. air
  Each square is 20 mm.

Its lowest should be 0.7 °C and its highest 5.0 °C. It should read:
  07:00  0.8 °C
  07:30  0.7 °C
It comes out with hexa at 07:30.

At 07:30, take out hexa and put in wadding.

The box gains 11.9 kJ through its walls and lid, and loses 0.1 kJ at stops.
