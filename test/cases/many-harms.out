From 23:30 to 00:45 on day 2, with the lid open for 0 min.

   Layout                  Safe for   Coldest  Warmest  Ice left  Verdict
1  hard ice in the middle    0 h 00  -18.4 °C  28.2 °C       66%  measles FREEZES at 23:30
                                                                  insulin FREEZES at 23:30
                                                                  insulin too warm at 23:31
                                                                  oxytocin too warm at 23:32
                                                                  measles too warm at 00:01 on day 2

No layout keeps every medicine safe until 00:45 on day 2.

To check "hard ice in the middle":
Put a thermometer just inside insulin, at its right face.
That's 45 mm from the left wall, 15 mm from the front and 15 mm above the floor.
No medicine freezes sooner than there.
The carton's surface there falls to -18.4 °C.

From above, with the back at the top:
  +--------------------------+
  |mmmmMMMMMM####mmmm..mmmmmm|
  |mmmmMMMM()####mmmm..mmmmmm|
  |mmmmMMMMMM####mmmm..mmmmmm|
  +--------------------------+

From the front:
  +--------------------------+
  |mmmm......................|
  |mmmmMMMMMM####mmmm..mmmmmm|
  |mmmmMMMM()####mmmm..mmmmmm|
  |mmmmMMMMMM####mmmm..mmmmmm|
  +--------------------------+
  () thermometer  MM its carton  mm other cartons  ## ice  // spacer  .. air
  Each square is 10 mm.

Its lowest should be -4.6 °C and its highest 7.0 °C. It should read:
  00:00 on day 2  5.7 °C
  00:45 on day 2  6.9 °C

The box gains 3.6 kJ in all.
