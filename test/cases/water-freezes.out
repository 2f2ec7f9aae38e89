From 20:00 to 06:00 on day 2, with the lid open for 0 min.

   Layout                Safe for  Coldest  Warmest  Ice left  Verdict
1  water beside the ice   10 h 00  -7.3 °C   5.0 °C      169%  safe throughout

To check "water beside the ice":
Put a thermometer just inside tablets, at its bottom front left corner.
That's 50 mm from the left wall, 10 mm from the front and 10 mm above the floor.
No medicine comes nearer to being too warm than there.

From above, with the back at the top:
  +--------+
  |####MMMM|
  |####()MM|
  +--------+

From the front:
  +--------+
  |####MMMM|
  |####()MM|
  +--------+
  () thermometer  MM its carton  mm other cartons  ## ice  // spacer  .. air
  Each square is 20 mm.

Its lowest should be -3.7 °C and its highest 5.0 °C. It should read:
  21:00           -2.6 °C
  22:00           -3.5 °C
  23:00           -3.6 °C
  00:00 on day 2  -3.6 °C
  01:00 on day 2  -3.6 °C
  02:00 on day 2  -3.6 °C
  03:00 on day 2  -3.6 °C
  04:00 on day 2  -3.6 °C
  05:00 on day 2  -3.6 °C
  06:00 on day 2  -3.6 °C

The box loses 7.8 kJ in all.
