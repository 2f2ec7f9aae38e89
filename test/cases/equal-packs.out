From 06:00 to 06:30, with the lid open for 0 min.

   Layout            Safe for  Coldest  Warmest  Ice left  Verdict
1  ice at both ends    0 h 30   0.0 °C   5.0 °C       98%  safe throughout

To check "ice at both ends":
Put a thermometer just inside measles, at its bottom front edge.
That's 135 mm from the left wall, 5 mm from the front and 5 mm above the floor.
No medicine comes nearer to being too warm than there.

From above, with the back at the top:
  +------------------------------------------------+
  |####MMMMMMMMMMMMMMMMMMMMmmmmmmmmmmmmmmmmmmmm####|
  |####MMMMMMMMMMMMMMMMMMMMmmmmmmmmmmmmmmmmmmmm####|
  |####MMMMMMMMMM()MMMMMMMMmmmmmmmmmmmmmmmmmmmm####|
  +------------------------------------------------+

From the front:
  +------------------------------------------------+
  |####........................................####|
  |####MMMMMMMMMMMMMMMMMMMMmmmmmmmmmmmmmmmmmmmm####|
  |####MMMMMMMMMM()MMMMMMMMmmmmmmmmmmmmmmmmmmmm####|
  +------------------------------------------------+
  () thermometer  MM its carton  mm other cartons  ## ice  // spacer  .. air
  Each square is up to 20 mm.

Its lowest should be 5.0 °C and its highest 5.0 °C. It should read:
  06:30  5.0 °C

The box gains 0.2 kJ in all.
