From 09:00 to 12:00, with the lid open for 20 min.

   Layout        Safe for  Coldest  Warmest  Ice left  Verdict
1  side by side    1 h 29   0.1 °C  16.4 °C       75%  south too warm at 10:29

No layout keeps every medicine safe until 12:00.

To check "side by side":
Put a thermometer just inside south, at its top front right corner.
That's 110 mm from the left wall, 10 mm from the front and 50 mm above the floor.
No medicine gets too warm sooner than there.

From above, with the back at the top:
  +------------+
  |mmmmmmMMMMMM|
  |mmmmmmMMMMMM|
  |mmmmmmMMMMMM|
  |mmmmmmMMMM()|
  +------------+

From the front:
  +------------+
  |............|
  |mmmmmmMMMM()|
  |mmmmmmMMMMMM|
  |############|
  +------------+
  () thermometer  MM its carton  mm other cartons  ## ice  // spacer  .. air
  Each square is 20 mm.

Its lowest should be 5.0 °C and its highest 16.4 °C. It should read:
  10:00  10.2 °C
  11:00  13.6 °C
  12:00  16.3 °C

At 10:00, take out north.

The box gains 15.6 kJ through its walls and lid, and loses 0.7 kJ at stops.
