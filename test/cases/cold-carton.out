From 06:00 to 06:30, with the lid open for 0 min.

   Layout    Safe for   Coldest  Warmest  Ice left  Verdict
1  apart       0 h 30  -15.0 °C   5.8 °C         -  safe throughout
2  touching    0 h 00  -15.0 °C   5.2 °C         -  hexa FREEZES at 06:00

To check "apart":
Put a thermometer just inside hexa, at its bottom front right corner.
That's 85 mm from the left wall, 5 mm from the front and 5 mm above the floor.
No medicine comes nearer to being too warm than there.

From above, with the back at the top:
  +------------------+
  |mmmmmm//////MMMMMM|
  |mmmmmm//////MMMMMM|
  |mmmmmm//////MMMM()|
  +------------------+

From the front:
  +------------------+
  |mmmmmm//////MMMMMM|
  |mmmmmm//////MMMMMM|
  |mmmmmm//////MMMM()|
  +------------------+
  () thermometer  MM its carton  mm other cartons  ## ice  // spacer  .. air
  Each square is 10 mm.

Its lowest should be 5.0 °C and its highest 5.8 °C. It should read:
  06:30  5.7 °C

The box gains 0.3 kJ in all.

To check "touching":
Put a thermometer just inside hexa, at its bottom left edge.
That's 35 mm from the left wall, 15 mm from the front and 5 mm above the floor.
No medicine freezes sooner than there.
The carton's surface there falls to -5.0 °C.

From above, with the back at the top:
  +------------------+
  |mmmmmmMMMMMM//////|
  |mmmmmm()MMMM//////|
  |mmmmmmMMMMMM//////|
  +------------------+

From the front:
  +------------------+
  |mmmmmmMMMMMM//////|
  |mmmmmmMMMMMM//////|
  |mmmmmm()MMMM//////|
  +------------------+
  () thermometer  MM its carton  mm other cartons  ## ice  // spacer  .. air
  Each square is 10 mm.

Its lowest should be 1.9 °C and its highest 5.0 °C. It should read:
  06:30  2.8 °C

The box gains 0.2 kJ in all.
