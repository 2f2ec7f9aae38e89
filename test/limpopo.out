From 06:00 to 18:00, with the lid open for 13 min.

   Layout                        Safe for   Coldest  Warmest  Ice left  Verdict
1  sweating ice on four sides     12 h 00    0.0 °C   5.3 °C       75%  safe throughout
2  sweating ice above and below    7 h 58    0.2 °C   8.2 °C       60%  measles too warm at 13:58
3  sweating ice at the sides       0 h 50    0.4 °C  14.1 °C       57%  measles too warm at 06:50
4  sweating ice underneath         0 h 38    0.6 °C  18.8 °C       65%  measles too warm at 06:38
5  hard ice at the sides           0 h 01  -12.7 °C  14.0 °C       67%  measles FREEZES at 06:01; insulin too warm at 10:01
