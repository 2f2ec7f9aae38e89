From 06:00 to 00:00 on day 2, with the lid open for 1 min.

   Layout      Safe for  Coldest  Warmest  Ice left  Verdict
1  on a pad     18 h 00   0.0 °C   7.5 °C       63%  safe throughout
2  on the ice   18 h 00   0.0 °C   7.4 °C       60%  safe throughout

To check "on a pad":
Put a thermometer just inside measles, at its top front left corner.
That's 5 mm from the left wall, 5 mm from the front and 75 mm above the floor.
No medicine comes nearer to being too warm than there.

From above, with the back at the top:
  +------------------------+
  |MMMMMMMMMMMM............|
  |MMMMMMMMMMMM............|
  |MMMMMMMMMMMM............|
  |MMMMMMMMMMMM............|
  |MMMMMMMMMMMM............|
  |()MMMMMMMMMM............|
  +------------------------+

From the front:
  +------------------------+
  |()MMMMMMMMMM............|
  |MMMMMMMMMMMM............|
  |MMMMMMMMMMMM............|
  |MMMMMMMMMMMM............|
  |////////////mmmmmmmmmmmm|
  |////////////mmmmmmmmmmmm|
  |############mmmmmmmmmmmm|
  |############mmmmmmmmmmmm|
  +------------------------+
  () thermometer  MM its carton  mm other cartons  ## ice  // spacer  .. air
  Each square is 10 mm.

Its lowest should be 5.0 °C and its highest 7.2 °C. It should read:
  07:00  6.5 °C
  08:00  6.9 °C
  09:00  7.1 °C
It comes out with measles at 09:00.

At 09:00, take out measles.

The box gains 7.1 kJ through its walls and lid, and loses 0.7 kJ at stops.

To check "on the ice":
Put a thermometer just inside measles, at its bottom face.
That's 35 mm from the left wall, 25 mm from the front and 25 mm above the floor.
No medicine comes nearer to freezing than there.
The carton's surface there falls to 0.0 °C.

From above, with the back at the top:
  +------------------------+
  |MMMMMMMMMMMMmmmmmmmmmmmm|
  |MMMMMMMMMMMMmmmmmmmmmmmm|
  |MMMMMMMMMMMMmmmmmmmmmmmm|
  |MMMMMM()MMMMmmmmmmmmmmmm|
  |MMMMMMMMMMMMmmmmmmmmmmmm|
  |MMMMMMMMMMMMmmmmmmmmmmmm|
  +------------------------+

From the front:
  +------------------------+
  |........................|
  |........................|
  |MMMMMMMMMMMM............|
  |MMMMMMMMMMMM............|
  |MMMMMMMMMMMMmmmmmmmmmmmm|
  |MMMMMM()MMMMmmmmmmmmmmmm|
  |############mmmmmmmmmmmm|
  |############mmmmmmmmmmmm|
  +------------------------+
  () thermometer  MM its carton  mm other cartons  ## ice  // spacer  .. air
  Each square is 10 mm.

Its lowest should be 0.8 °C and its highest 5.0 °C. It should read:
  07:00  0.9 °C
  08:00  0.9 °C
  09:00  0.9 °C
It comes out with measles at 09:00.

At 09:00, take out measles.

The box gains 7.5 kJ through its walls and lid, and loses 0.3 kJ at stops.
