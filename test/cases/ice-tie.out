From 06:00 to 08:00, with the lid open for 0 min.

   Layout                   Safe for  Coldest  Warmest  Ice left  Verdict
1  large pack on the right    2 h 00   4.3 °C   8.0 °C       96%  safe throughout
2  large pack on the left     2 h 00   4.3 °C   8.0 °C       96%  safe throughout
3  small pack                 2 h 00   4.8 °C   8.0 °C       92%  safe throughout

To check "large pack on the right":
Put a thermometer just inside insulin, at its bottom front left corner.
That's 10 mm from the left wall, 10 mm from the front and 10 mm above the floor.
No medicine comes nearer to being too warm than there.

From above, with the back at the top:
  +------------+
  |MMMM....####|
  |MMMM....####|
  |()MM....####|
  +------------+

From the front:
  +------------+
  |............|
  |MMMM....####|
  |()MM....####|
  +------------+
  () thermometer  MM its carton  mm other cartons  ## ice  // spacer  .. air
  Each square is 20 mm.

Its lowest should be 5.9 °C and its highest 8.0 °C. It should read:
  07:00  6.6 °C
  08:00  5.9 °C

The box gains 0.9 kJ in all.
