From 09:00 to 09:10, with the lid open for 2 min.

   Layout                              Safe for  Coldest  Warmest  Ice left  Verdict
1  sweating ice, one hard pack on top    0 h 08  -0.1 °C   5.2 °C       99%  insulin FREEZES at 09:08

No layout keeps every medicine safe until 09:10.

To check "sweating ice, one hard pack on top":
Put a thermometer just inside insulin, at its top left edge.
That's 32 mm from the left wall, 77 mm from the front and 147 mm above the floor.
No medicine freezes sooner than there.
The carton's surface there falls to -0.1 °C.

From above, with the back at the top:
  +--------------------------------------------------------------+
  |..............................................................|
  |..............................................................|
  |####mmmmmmmmmmmmmmmmmmmmmmmmmmmmmmmmmmmmmmmmmmmmmmmmmmmmmm####|
  |####mmmmmmmmmmmmmmmmmmmmmmmmmmmmmmmmmmmmmmmmmmmmmmmmmmmmmm####|
  |####mmmmmmmmmmmmmmmmmmmmmmmmmmmmmmmmmmmmmmmmmmmmmmmmmmmmmm####|
  |####mmmmmmmmmmmmmmmmmmmmmmmmmmmmmmmmmmmmmmmmmmmmmmmmmmmmmm####|
  |####mmmmmmmmmmmmmmmmmmmmmmmmmmmmmmmmmmmmmmmmmmmmmmmmmmmmmm####|
  |####mmmmmmmmmmmmmmmmmmmmmmmmmmmmmmmmmmmmmmmmmmmmmmmmmmmmmm####|
  |####mmmmmmmmmmmmmmmmmmmmmmmmmmmmmmmmmmmmmmmmmmmmmmmmmmmmmm####|
  |####mmmmmmmmmmmmmmmmmmmmmmmmmmmmmmmmmmmmmmmmmmmmmmmmmmmmmm####|
  |####MMMMMMMMMMMMMMMMMMMMMMMMMMMMmmmmmmmmmmmmmmmmmmmmmmmmmm####|
  |####MMMMMMMMMMMMMMMMMMMMMMMMMMMMmmmmmmmmmmmmmmmmmmmmmmmmmm####|
  |####MMMMMMMMMMMMMMMMMMMMMMMMMMMMmmmmmmmmmmmmmmmmmmmmmmmmmm####|
  |####MMMMMMMMMMMMMMMMMMMMMMMMMMMMmmmmmmmmmmmmmmmmmmmmmmmmmm####|
  |####MMMMMMMMMMMMMMMMMMMMMMMMMMMMmmmmmmmmmmmmmmmmmmmmmmmmmm####|
  |####()MMMMMMMMMMMMMMMMMMMMMMMMMMmmmmmmmmmmmmmmmmmmmmmmmmmm####|
  |####MMMMMMMMMMMMMMMMMMMMMMMMMMMMmmmmmmmmmmmmmmmmmmmmmmmmmm####|
  |####MMMMMMMMMMMMMMMMMMMMMMMMMMMMmmmmmmmmmmmmmmmmmmmmmmmmmm####|
  |####MMMMMMMMMMMMMMMMMMMMMMMMMMMMmmmmmmmmmmmmmmmmmmmmmmmmmm####|
  |..............................................................|
  |..............................................................|
  +--------------------------------------------------------------+

From the front:
  +--------------------------------------------------------------+
  |..............................................................|
  |..............................................................|
  |..............................................................|
  |....############################..............................|
  |....############################..............................|
  |####//////////////////////////////////////////////////////####|
  |##############################################################|
  |##############################################################|
  |####()MMMMMMMMMMMMMMMMMMMMMMMMMMmmmmmmmmmmmmmmmmmmmmmmmmmm####|
  |####MMMMMMMMMMMMMMMMMMMMMMMMMMMMmmmmmmmmmmmmmmmmmmmmmmmmmm####|
  |####MMMMMMMMMMMMMMMMMMMMMMMMMMMMmmmmmmmmmmmmmmmmmmmmmmmmmm####|
  |####MMMMMMMMMMMMMMMMMMMMMMMMMMMMmmmmmmmmmmmmmmmmmmmmmmmmmm####|
  |####MMMMMMMMMMMMMMMMMMMMMMMMMMMMmmmmmmmmmmmmmmmmmmmmmmmmmm####|
  |####mmmmmmmmmmmmmmmmmmmmmmmmmmmmmmmmmmmmmmmmmmmmmmmmmmmmmm####|
  |####mmmmmmmmmmmmmmmmmmmmmmmmmmmmmmmmmmmmmmmmmmmmmmmmmmmmmm####|
  |####mmmmmmmmmmmmmmmmmmmmmmmmmmmmmmmmmmmmmmmmmmmmmmmmmmmmmm####|
  |####mmmmmmmmmmmmmmmmmmmmmmmmmmmmmmmmmmmmmmmmmmmmmmmmmmmmmm####|
  |##############################################################|
  |##############################################################|
  +--------------------------------------------------------------+
  () thermometer  MM its carton  mm other cartons  ## ice  // spacer  .. air
  Each square is up to 15 mm.

Its lowest should be 0.0 °C and its highest 5.0 °C. It should read:
  09:10  0.1 °C

The box gains 28.9 kJ in all.
