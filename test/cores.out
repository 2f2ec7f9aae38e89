From 09:00 to 09:10, with the lid open for 2 min.

   Layout                              Safe for  Coldest  Warmest  Ice left  Verdict
1  sweating ice, one hard pack on top    0 h 10   0.0 °C   5.2 °C       99%  safe throughout

To check "sweating ice, one hard pack on top":
Put a thermometer just inside measles, at its bottom front left corner.
That's 32 mm from the left wall, 32 mm from the front and 32 mm above the floor.
No medicine comes nearer to freezing than there.

From above, with the back at the top:
  +------------------------------------------------------------+
  |....####################################################....|
  |....####################################################....|
  |####mmmmmmmmmmmmmmmmmmmmmmmmmmmmmmmmmmmmmmmmmmmmmmmmmmmm####|
  |####mmmmmmmmmmmmmmmmmmmmmmmmmmmmmmmmmmmmmmmmmmmmmmmmmmmm####|
  |####mmmmmmmmmmmmmmmmmmmmmmmmmmmmmmmmmmmmmmmmmmmmmmmmmmmm####|
  |####mmmmmmmmmmmmmmmmmmmmmmmmmmmmmmmmmmmmmmmmmmmmmmmmmmmm####|
  |####mmmmmmmmmmmmmmmmmmmmmmmmmmmmmmmmmmmmmmmmmmmmmmmmmmmm####|
  |####mmmmmmmmmmmmmmmmmmmmmmmmmmmmmmmmmmmmmmmmmmmmmmmmmmmm####|
  |####mmmmmmmmmmmmmmmmmmmmmmmmmmmmmmmmmmmmmmmmmmmmmmmmmmmm####|
  |####mmmmmmmmmmmmmmmmmmmmmmmmmmmmmmmmmmmmmmmmmmmmmmmmmmmm####|
  |####MMMMMMMMMMMMMMMMMMMMMMMMMMmmmmmmmmmmmmmmmmmmmmmmmmmm####|
  |####MMMMMMMMMMMMMMMMMMMMMMMMMMmmmmmmmmmmmmmmmmmmmmmmmmmm####|
  |####MMMMMMMMMMMMMMMMMMMMMMMMMMmmmmmmmmmmmmmmmmmmmmmmmmmm####|
  |####MMMMMMMMMMMMMMMMMMMMMMMMMMmmmmmmmmmmmmmmmmmmmmmmmmmm####|
  |####MMMMMMMMMMMMMMMMMMMMMMMMMMmmmmmmmmmmmmmmmmmmmmmmmmmm####|
  |####MMMMMMMMMMMMMMMMMMMMMMMMMMmmmmmmmmmmmmmmmmmmmmmmmmmm####|
  |####MMMMMMMMMMMMMMMMMMMMMMMMMMmmmmmmmmmmmmmmmmmmmmmmmmmm####|
  |####()MMMMMMMMMMMMMMMMMMMMMMMMmmmmmmmmmmmmmmmmmmmmmmmmmm####|
  |....####################################################....|
  |....####################################################....|
  +------------------------------------------------------------+

From the front:
  +------------------------------------------------------------+
  |............................................................|
  |............................................................|
  |............................................................|
  |....##########################..............................|
  |....##########################..............................|
  |####////////////////////////////////////////////////////####|
  |############################################################|
  |############################################################|
  |####mmmmmmmmmmmmmmmmmmmmmmmmmmmmmmmmmmmmmmmmmmmmmmmmmmmm####|
  |####mmmmmmmmmmmmmmmmmmmmmmmmmmmmmmmmmmmmmmmmmmmmmmmmmmmm####|
  |####mmmmmmmmmmmmmmmmmmmmmmmmmmmmmmmmmmmmmmmmmmmmmmmmmmmm####|
  |####mmmmmmmmmmmmmmmmmmmmmmmmmmmmmmmmmmmmmmmmmmmmmmmmmmmm####|
  |####MMMMMMMMMMMMMMMMMMMMMMMMMMmmmmmmmmmmmmmmmmmmmmmmmmmm####|
  |####MMMMMMMMMMMMMMMMMMMMMMMMMMmmmmmmmmmmmmmmmmmmmmmmmmmm####|
  |####MMMMMMMMMMMMMMMMMMMMMMMMMMmmmmmmmmmmmmmmmmmmmmmmmmmm####|
  |####()MMMMMMMMMMMMMMMMMMMMMMMMmmmmmmmmmmmmmmmmmmmmmmmmmm####|
  |############################################################|
  |############################################################|
  +------------------------------------------------------------+
  () thermometer  MM its carton  mm other cartons  ## ice  // spacer  .. air
  Each square is up to 15 mm.

Its lowest should be 0.0 °C and its highest 5.0 °C. It should read:
  09:10  0.0 °C

The box gains 28.9 kJ in all.
