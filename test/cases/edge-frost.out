From 06:00 to 08:00, with the lid open for 0 min.

   Layout                Safe for  Coldest  Warmest  Ice left  Verdict
1  ice against the wall    2 h 00   2.0 °C   7.5 °C       96%  safe throughout
2  ice beside the pad      0 h 00  -4.4 °C   7.5 °C       97%  insulin FREEZES at 06:00

To check "ice against the wall":
Put a thermometer just inside insulin, at its bottom front right corner.
That's 155 mm from the left wall, 5 mm from the front and 25 mm above the floor.
No medicine comes nearer to being too warm than there.

From above, with the back at the top:
  +--------------------------------+
  |####....MMMMMMMMMMMMMMMMMMMMMMMM|
  |####....MMMMMMMMMMMMMMMMMMMMMMMM|
  |####....MMMMMMMMMMMMMMMMMMMMMMMM|
  |####....MMMMMMMMMMMMMMMMMMMMMMMM|
  |####....MMMMMMMMMMMMMMMMMMMMMMMM|
  |####....MMMMMMMMMMMMMMMMMMMMMMMM|
  |####....MMMMMMMMMMMMMMMMMMMMMMMM|
  |####....MMMMMMMMMMMMMMMMMMMMMMMM|
  |####....MMMMMMMMMMMMMMMMMMMMMMMM|
  |####....MMMMMMMMMMMMMMMMMMMMMMMM|
  |####....MMMMMMMMMMMMMMMMMMMMMMMM|
  |####....MMMMMMMMMMMMMMMMMMMMMM()|
  +--------------------------------+

From the front:
  +--------------------------------+
  |................................|
  |................................|
  |................................|
  |................................|
  |................................|
  |................................|
  |........MMMMMMMMMMMMMMMMMMMMMMMM|
  |........MMMMMMMMMMMMMMMMMMMMMMMM|
  |####....MMMMMMMMMMMMMMMMMMMMMMMM|
  |####....MMMMMMMMMMMMMMMMMMMMMM()|
  |####....////////////////////////|
  |####....////////////////////////|
  +--------------------------------+
  () thermometer  MM its carton  mm other cartons  ## ice  // spacer  .. air
  Each square is 10 mm.

Its lowest should be 5.0 °C and its highest 7.5 °C. It should read:
  07:00  6.8 °C
  08:00  7.4 °C

The box gains 2.6 kJ in all.

To check "ice beside the pad":
Put a thermometer just inside insulin, at its bottom left edge.
That's 45 mm from the left wall, 15 mm from the front and 25 mm above the floor.
No medicine freezes sooner than there.
The carton's surface there falls to -4.4 °C.

From above, with the back at the top:
  +--------------------------------+
  |........MMMMMMMMMMMMMMMMMMMMMMMM|
  |........MMMMMMMMMMMMMMMMMMMMMMMM|
  |........MMMMMMMMMMMMMMMMMMMMMMMM|
  |........MMMMMMMMMMMMMMMMMMMMMMMM|
  |........MMMMMMMMMMMMMMMMMMMMMMMM|
  |........MMMMMMMMMMMMMMMMMMMMMMMM|
  |........MMMMMMMMMMMMMMMMMMMMMMMM|
  |........MMMMMMMMMMMMMMMMMMMMMMMM|
  |........MMMMMMMMMMMMMMMMMMMMMMMM|
  |........MMMMMMMMMMMMMMMMMMMMMMMM|
  |........()MMMMMMMMMMMMMMMMMMMMMM|
  |........MMMMMMMMMMMMMMMMMMMMMMMM|
  +--------------------------------+

From the front:
  +--------------------------------+
  |................................|
  |................................|
  |................................|
  |................................|
  |................................|
  |................................|
  |........MMMMMMMMMMMMMMMMMMMMMMMM|
  |........MMMMMMMMMMMMMMMMMMMMMMMM|
  |........MMMMMMMMMMMMMMMMMMMMMMMM|
  |........()MMMMMMMMMMMMMMMMMMMMMM|
  |########////////////////////////|
  |########////////////////////////|
  +--------------------------------+
  () thermometer  MM its carton  mm other cartons  ## ice  // spacer  .. air
  Each square is 10 mm.

Its lowest should be 2.3 °C and its highest 5.1 °C. It should read:
  07:00  2.7 °C
  08:00  2.8 °C

The box gains 2.5 kJ in all.
