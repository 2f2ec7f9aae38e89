From 06:00 to 07:30, with the lid open for 1 min.

   Layout    Safe for  Coldest  Warmest  Ice left  Verdict
1  sandwich    1 h 30   1.8 °C   5.0 °C       86%  safe throughout
2  no ice      0 h 12   5.0 °C  25.6 °C         -  measles too warm at 06:12
3  hard        0 h 05  -2.4 °C   8.4 °C       92%  measles FREEZES at 06:05; measles too warm at 07:21
