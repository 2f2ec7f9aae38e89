From 14:00 to 12:00 on day 2, with the lid open for 2 min.

   Layout                 Safe for   Coldest  Warmest  Ice left  Verdict
1  sweating ice at night   22 h 00    0.0 °C   5.0 °C       16%  safe throughout
2  no change               14 h 02    0.0 °C  24.0 °C        0%  insulin too warm at 04:02 on day 2
3  hard ice at night       11 h 00  -16.7 °C   5.0 °C       53%  insulin FREEZES at 01:00 on day 2

To check "sweating ice at night":
Put a thermometer just inside insulin, at its bottom front left corner.
That's 10 mm from the left wall, 10 mm from the front and 30 mm above the floor.
No medicine comes nearer to being too warm than there.

From above, with the back at the top:
  +--------+
  |MMMMMMMM|
  |MMMMMMMM|
  |()MMMMMM|
  +--------+

From the front:
  +--------+
  |########|
  |MMMMMMMM|
  |()MMMMMM|
  |########|
  +--------+
  () thermometer  MM its carton  mm other cartons  ## ice  // spacer  .. air
  Each square is 20 mm.

Its lowest should be 3.2 °C and its highest 5.0 °C. It should read:
  15:00           3.6 °C
  16:00           3.6 °C
  17:00           3.6 °C
  18:00           3.6 °C
  19:00           3.5 °C
  20:00           3.5 °C
  21:00           3.5 °C
  22:00           3.5 °C
  23:00           3.8 °C
  00:00 on day 2  3.9 °C
  01:00 on day 2  4.1 °C
  02:00 on day 2  3.4 °C
  03:00 on day 2  3.4 °C
  04:00 on day 2  3.4 °C
  05:00 on day 2  3.4 °C
  06:00 on day 2  3.3 °C
  07:00 on day 2  3.3 °C
  08:00 on day 2  3.3 °C
  09:00 on day 2  3.3 °C
  10:00 on day 2  3.3 °C
  11:00 on day 2  3.7 °C
  12:00 on day 2  3.7 °C

At 01:00 on day 2, swap sweating (13% ice left) for sweating.

The box gains 70.9 kJ through its walls and lid, and loses 35.0 kJ at stops.

To check "no change":
Put a thermometer just inside insulin, at its top front left corner.
That's 10 mm from the left wall, 10 mm from the front and 50 mm above the floor.
No medicine gets too warm sooner than there.

From above, with the back at the top:
  +--------+
  |MMMMMMMM|
  |MMMMMMMM|
  |()MMMMMM|
  +--------+

From the front:
  +--------+
  |########|
  |()MMMMMM|
  |MMMMMMMM|
  |########|
  +--------+
  () thermometer  MM its carton  mm other cartons  ## ice  // spacer  .. air
  Each square is 20 mm.

Its lowest should be 3.3 °C and its highest 24.0 °C. It should read:
  15:00            3.6 °C
  16:00            3.6 °C
  17:00            3.6 °C
  18:00            3.6 °C
  19:00            3.5 °C
  20:00            3.5 °C
  21:00            3.5 °C
  22:00            3.5 °C
  23:00            3.8 °C
  00:00 on day 2   3.9 °C
  01:00 on day 2   4.1 °C
  02:00 on day 2   4.8 °C
  03:00 on day 2   5.5 °C
  04:00 on day 2   7.8 °C
  05:00 on day 2  11.2 °C
  06:00 on day 2  14.0 °C
  07:00 on day 2  16.5 °C
  08:00 on day 2  18.5 °C
  09:00 on day 2  20.3 °C
  10:00 on day 2  21.7 °C
  11:00 on day 2  23.0 °C
  12:00 on day 2  24.0 °C

The box gains 57.8 kJ in all.

To check "hard ice at night":
Put a thermometer just inside insulin, at its bottom face.
That's 30 mm from the left wall, 30 mm from the front and 30 mm above the floor.
No medicine freezes sooner than there.
The carton's surface there falls to -16.7 °C.

From above, with the back at the top:
  +--------+
  |MMMMMMMM|
  |MM()MMMM|
  |MMMMMMMM|
  +--------+

From the front:
  +--------+
  |########|
  |MMMMMMMM|
  |MM()MMMM|
  |########|
  +--------+
  () thermometer  MM its carton  mm other cartons  ## ice  // spacer  .. air
  Each square is 20 mm.

Its lowest should be -7.2 °C and its highest 5.0 °C. It should read:
  15:00            1.5 °C
  16:00            1.5 °C
  17:00            1.5 °C
  18:00            1.5 °C
  19:00            1.5 °C
  20:00            1.5 °C
  21:00            1.5 °C
  22:00            1.5 °C
  23:00            1.5 °C
  00:00 on day 2   1.6 °C
  01:00 on day 2   1.6 °C
  02:00 on day 2  -5.2 °C
  03:00 on day 2   0.6 °C
  04:00 on day 2   1.4 °C
  05:00 on day 2   1.4 °C
  06:00 on day 2   1.4 °C
  07:00 on day 2   1.4 °C
  08:00 on day 2   1.4 °C
  09:00 on day 2   1.4 °C
  10:00 on day 2   1.4 °C
  11:00 on day 2   1.4 °C
  12:00 on day 2   1.4 °C

At 01:00 on day 2, swap sweating (13% ice left) for hard.

The box gains 72.1 kJ through its walls and lid, and loses 41.7 kJ at stops.
