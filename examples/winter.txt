Hanle, the night of 2027-01-08
Dark from 18:51:35 to 05:50:02 (UTC+05:30)

 #  Target   Wait  Turn     Start  Delay  Exposed      Az    Alt    Cable  Result
 1  M45         0   111  18:53:26      0     1800  100.7°  62.7°   108.3°  ok
 2  M1       2153    41  20:00:00      0     3600   96.8°  53.4°   110.0°  ok
 3  M77         0   113  21:01:53      0     1800  212.4°  52.8°   222.6°  ok
 4  M31         0   295  21:36:48    209     1200  298.1°  44.1°   -61.0°  ok, unwinds
 5  M33         0    28  21:57:16    209      900  281.3°  47.9°   -77.4°  LATE
 6  NGC 253     0     0         -      -        0       -      -   -77.4°  BLOCKED
 7  M74         0    29  22:12:45    209     3681  263.9°  39.3°   -87.5°  INTERRUPTED
 8  M42         0    88  23:15:34      0     2400  194.7°  50.8°  -150.8°  ok
 9  M81      3689   177  01:00:00      0     7200   16.2°  50.1°    -0.1°  ok
10  M51      5340    60  04:30:00      0     4802   49.3°  62.8°    26.1°  INTERRUPTED

#4 M31
  Unwinds -284.5° in 295 s: the short turn of +75.4° would have the cables past 270.0° by 21:33:19.

#5 M33
  Late: it starts 136 s after 21:55:00.
  Without the unwinding for #4 M31, it would start at 21:53:47 and be on time.

#6 NGC 253
  Blocked at 22:13:47: it's at altitude 4.8°, behind the 18.6° skyline at azimuth 235.9°.

#7 M74
  Interrupted at 23:14:06, after 3681 of 5400 s: it's at altitude 26.4°, behind the 26.4° skyline at azimuth 272.6°.
  Without the unwinding for #4 M31, it would start at 22:09:16 and get 209 s more.

#10 M51
  Interrupted at 05:50:02, after 4802 of 5400 s: it runs into dawn.

From 18:51:35 to 05:50:02, with 0 s left before dawn
27383 s exposing + 942 s turning + 11182 s waiting = 39507 s elapsed
7 complete, 2 interrupted, 1 blocked; 1 late
