# nightplan

Follows a night's observing list across the sky. It finds targets behind mountains, exposures that run into dawn and turns that would overwind the telescope's cables, and shows when a long unwinding turn makes later targets late.

    stet build
    tmp/main examples/hanle.json examples/winter.csv --date 2027-01-08

`--date` is the day on which the night begins. The mount leaves its parked position at dusk, or at the time that you give, as in `--start 21:00`. The exit code is 0 if every exposure is whole and on time, 1 if any is blocked, interrupted or late, and 2 if the list couldn't be checked.

This is part of that night's report, and [examples/winter.txt](examples/winter.txt) has all of it:

     #  Target   Wait  Turn     Start  Delay  Exposed      Az    Alt    Cable  Result
     3  M77         0   113  21:01:53      0     1800  212.4°  52.8°   222.6°  ok
     4  M31         0   295  21:36:48    209     1200  298.1°  44.1°   -61.0°  ok, unwinds
     5  M33         0    28  21:57:16    209      900  281.3°  47.9°   -77.4°  LATE
     6  NGC 253     0     0         -      -        0       -      -   -77.4°  BLOCKED
     7  M74         0    29  22:12:45    209     3681  263.9°  39.3°   -87.5°  INTERRUPTED

    #4 M31
      Unwinds -284.5° in 295 s: the short turn of +75.4° would have the cables past 270.0° by 21:33:19.

    #5 M33
      Late: it starts 136 s after 21:55:00.
      Without the unwinding for #4 M31, it would start at 21:53:47 and be on time.

    From 18:51:35 to 05:50:02, with 0 s left before dawn
    27383 s exposing + 942 s turning + 11182 s waiting = 39507 s elapsed

Wait, Turn, Delay and Exposed are in seconds. Delay is how much later the exposure starts because of unwinding turns. Az and Alt are where the target stands at the start, and Cable is how far the cables are wound at the end, clockwise from north.

## The observing list
This is a CSV file with a header, and a row for each exposure in the order to take them.

| Column | Holds |
|-|-|
| `name` | The target's name |
| `ra` | J2000 right ascension, as hours (`05:34:31.9` or `05 34 31.9`). A plain number is **degrees** (`83.633`) |
| `dec` | J2000 declination (`+22:00:52` or `22.014`) |
| `exposure` | Whole seconds |
| `not_before` | Optional. The telescope waits until this time on the site's clock (`01:30` or `01:30:15`) |
| `start_by` | Optional. The target is late if it starts after this time |
| `note` | Optional, and ignored |

## The site
This is a JSON file like [examples/hanle.json](examples/hanle.json), whose mount and skyline are made up. Angles are in degrees, and azimuth runs from north through east.

| Field | Holds |
|-|-|
| `name`, `latitude`, `longitude` | North and east are positive |
| `utc_offset` | The clock that all times are in, such as `"+05:30"` |
| `dark_below` | Optional. It's night while the Sun is below this altitude, which is -18 by default |
| `mount.azimuth`, `mount.altitude` | Each axis's `min`, `max`, `speed` in degrees a second, and `parked` position. The azimuth's limits are the cables', and may go past 360 |
| `mount.settle_seconds` | Optional. This is added to each turn |
| `skyline` | `[azimuth, altitude]` points in any order, joined by straight lines all the way around |

## What's proved, and what's tested
Every second of an exposure is sampled, including its first and last. Given the positions that the program calculates, these are proved for every site and list:
- At each sample the target is above the skyline, and the time is from dusk to dawn. The Sun is below `dark_below` for all of that time.
- At each sample the mount faces the target from within its cable and altitude limits. Neither turning nor tracking needs more than its speed.
- The winding never jumps or resets, and each target starts from the time and winding at which the one before it ended.
- Exposures, turns and waits add up exactly to the elapsed time. The only waits are for dusk and `not_before`.
- Every target is accounted for, in order. It gets its whole exposure, or the obstacle that's named really is there at the second where it stops.

These are only tested:
- The positions of the stars and the Sun, against the worked examples in Meeus's *Astronomical Algorithms*. The stars are also checked against a second model, in test/audit.py. Positions should be good to about 0.02° in this century, apart from refraction and proper motion, which are left out.
- That an exposure starts as soon as it can, and that the mount picks the best way to turn.
- Which targets are late, and what an unwinding turn cost them.
- Reading the two files, printing the report, and the exit code.
