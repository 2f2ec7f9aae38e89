From 06:00 to 07:00, with the lid open for 1 min.

   Layout           Safe for  Coldest  Warmest  Ice left  Verdict
1  on sweating ice    0 h 25  -0.1 °C   5.0 °C       98%  insulin FREEZES at 06:25

No layout keeps every medicine safe until 07:00.

To check "on sweating ice":
Put a thermometer just inside insulin, at its bottom front left corner.
That's 85 mm from the left wall, 5 mm from the front and 25 mm above the floor.
No medicine freezes sooner than there.
The carton's surface there falls to -0.1 °C.

From above, with the back at the top:
  +--------------------------------+
  |mmmmmmmmmmmmmmmmMMMMMMMMMMMMMMMM|
  |mmmmmmmmmmmmmmmmMMMMMMMMMMMMMMMM|
  |mmmmmmmmmmmmmmmmMMMMMMMMMMMMMMMM|
  |mmmmmmmmmmmmmmmmMMMMMMMMMMMMMMMM|
  |mmmmmmmmmmmmmmmmMMMMMMMMMMMMMMMM|
  |mmmmmmmmmmmmmmmmMMMMMMMMMMMMMMMM|
  |mmmmmmmmmmmmmmmmMMMMMMMMMMMMMMMM|
  |mmmmmmmmmmmmmmmmMMMMMMMMMMMMMMMM|
  |mmmmmmmmmmmmmmmmMMMMMMMMMMMMMMMM|
  |mmmmmmmmmmmmmmmmMMMMMMMMMMMMMMMM|
  |mmmmmmmmmmmmmmmmMMMMMMMMMMMMMMMM|
  |mmmmmmmmmmmmmmmm()MMMMMMMMMMMMMM|
  +--------------------------------+

From the front:
  +--------------------------------+
  |................................|
  |................................|
  |mmmmmmmmmmmmmmmmMMMMMMMMMMMMMMMM|
  |mmmmmmmmmmmmmmmmMMMMMMMMMMMMMMMM|
  |mmmmmmmmmmmmmmmmMMMMMMMMMMMMMMMM|
  |mmmmmmmmmmmmmmmm()MMMMMMMMMMMMMM|
  |################################|
  |################################|
  +--------------------------------+
  () thermometer  MM its carton  mm other cartons  ## ice  // spacer  .. air
  Each square is 10 mm.

Its lowest should be 0.3 °C and its highest 5.0 °C. It should read:
  07:00  0.4 °C

At 06:25, take out measles.

The box loses 1.7 kJ through its walls and lid, and loses 0.9 kJ at stops.
