# nightplan

nightplan checks an astronomer's observing list before it's sent to a telescope that runs with almost nobody on site. It follows the list through the night, and finds targets behind mountains, exposures that run into dawn and turns that would overwind the telescope's cables. It shows when a long unwinding turn makes later targets late. It can also repair a list that fails, and pin each row to its time.

## Checking a list
Run `stet build` in this folder, which builds the program as tmp/main. Then give it a site, a list and the day on which the night begins:

    $ cat examples/short.csv
    name,ra,dec,exposure,not_before,start_by
    M45,03:47:24,+24:07:00,1800,,
    M77,02:42:40.7,-00:00:48,1800,21:02,
    M31,00:42:44.3,+41:16:09,1200,,
    M33,01:33:50.9,+30:39:37,900,,21:55
    NGC 253,00:47:33.1,-25:17:18,900,,

    $ tmp/main examples/hanle.json examples/short.csv --date 2027-01-08
    Hanle, the night of 2027-01-08
    Dark from 18:51:35 to 05:50:02 (UTC+05:30)

    #  Target   Wait  Turn     Start  Delay  Exposed      Az    Alt   Cable  Result
    1  M45         0   111  18:53:26      0     1800  100.7°  62.7°  108.3°  ok
    2  M77      5799   115  21:02:00      0     1800  212.4°  52.8°  222.6°  ok
    3  M31         0   295  21:36:55    209     1200  298.1°  44.1°  -61.0°  ok, unwinds
    4  M33         0    28  21:57:23    209      900  281.3°  47.9°  -77.4°  LATE
    5  NGC 253     0     0         -      -        0       -      -  -77.4°  BLOCKED

    #3 M31
      Unwinds -284.5° in 295 s: the short turn of +75.4° would have the cables past 270.0° by 21:33:26.

    #4 M33
      Late: it starts 143 s after 21:55:00.
      Without the unwinding for #3 M31, it would start at 21:53:54 and be on time.

    #5 NGC 253
      Blocked at 22:13:54: it's at altitude 4.8°, behind the 18.6° skyline at azimuth 235.9°.

    From 18:51:35 to 22:12:23, with 27459 s left before dawn
    5700 s exposing + 549 s turning + 5799 s waiting = 12048 s elapsed
    4 complete, 0 interrupted, 1 blocked; 1 late

This list fails in two ways. The mount has to go the long way round to M31 to spare its cables, which makes M33 late, and NGC 253 has set by the time that it's reached. [examples/winter.txt](examples/winter.txt) is the report on a whole night's list, [examples/winter.csv](examples/winter.csv).

Wait, Turn, Delay and Exposed are in seconds, and Delay is how much later the exposure starts because of unwinding turns. Az and Alt are where the target stands at the start. Cable is how far the cables are wound at the end, clockwise from north.

The mount leaves its parked position at dusk, or at the time that you give, as in `--start 21:00`. The exit code is 0 if every exposure is whole and on time, 1 if any is blocked, interrupted or late, and 2 if the list couldn't be checked.

## The observing list
The list is a CSV file with a header, and a row for each exposure in the order to take them.

| Column | Holds |
|-|-|
| `name` | The target's name |
| `ra` | J2000 right ascension, as hours (`05:34:31.9` or `05 34 31.9`). A plain number is **degrees** (`83.633`) |
| `dec` | J2000 declination (`+22:00:52` or `22.014`) |
| `exposure` | Whole seconds |
| `not_before` | Optional. The telescope waits until this time on the site's clock (`01:30` or `01:30:15`) |
| `start_by` | Optional. The target is late if it starts after this time |
| `note` | Optional, and ignored |

A list has no comments, so **a row whose name begins with `#` is still observed,** and takes its time. To leave a row out, delete it.

An `ra` or `dec` that has just one colon and also a decimal point is refused, since a spreadsheet can save `05:14:32.3` as `14:32.3`. Give all three parts. Two parts are still read in the forms `05 34.5` and `+22:01`, so **a coordinate like `14:32` that has lost its hours still passes,** as another part of the sky.

Times are on the 24-hour clock. A `start_by` that's more than 3600 s after dawn is refused, which catches `09:30` written for `21:30`. **Not every 12-hour time can be caught.** If dawn is at 05:50, then `06:30` written for `18:30` is accepted, and is no deadline. A `not_before` isn't checked in this way.

For a time series, give each row the same `ra` and `dec`, and its own `not_before`. A repair won't delay those rows to put another back. The mount keeps tracking through the pauses, with no turn and no time to settle, unless its limits or the cables rule that out. Then it stands still and turns, as it does for a new target.

## The site
The site is a JSON file like [examples/hanle.json](examples/hanle.json), whose mount and skyline are made up. Angles are in degrees, and azimuth runs from north through east.

| Field | Holds |
|-|-|
| `name`, `latitude`, `longitude` | North and east are positive |
| `utc_offset` | The clock that all times are in, such as `"+05:30"` |
| `dark_below` | Optional. It's night while the Sun is below this altitude, which is -18 by default |
| `mount.azimuth`, `mount.altitude` | Each axis's `min`, `max`, `speed` in degrees a second, and `parked` position. The azimuth's limits are the cables', and may go past 360 |
| `mount.settle_seconds` | Optional. This is added to each turn |
| `skyline` | `[azimuth, altitude]` points in any order, joined by straight lines all the way around |

## Repairing a list
With `--repair`, the program writes a list that passes to a new file. It prints that list's report, which ends by saying what became of each row that was set aside:

    $ tmp/main examples/hanle.json examples/winter.csv --date 2027-01-08 --repair tmp/repaired.csv | tail -n 4
    Row 4 M31: now #6.
    Row 6 NGC 253: now #2.
    Row 7 M74: left out. It's clear for longest from 18:51:35 to 23:14:06 (15751 s).
    Row 10 M51: left out. It's clear for longest from 04:30:00 to 05:50:02 (4802 s).

"Row" gives the number in the old list, and `#` the number in the new one. If no row was set aside, the last line is `Nothing to repair.` A star is *clear* when it's above the skyline and within the mount's altitude limits. Its longest clear stretch is looked for from the latest of dusk, `--start` and the row's `not_before`, until dawn.

A repair never shortens an exposure. It calls a row *good* if it gets its whole exposure and isn't late, and it takes four steps:

1. **It keeps what works.** Each row in turn goes at the end of the new list if it's good there, and is otherwise set aside. A row with a `start_by` makes room if it can, by setting aside the fewest rows at the end instead. None of those may have a `start_by`.
2. **It puts the others back,** those with a `start_by` first. Each takes the latest place at which it's good and harms no other row. Where it isn't good as written, it's tried with a later `not_before`, which is the earliest whole minute that makes it good there.
3. **It prefers high stars.** A row that's being put back first has to stand at 30° or higher throughout its exposure. If no place serves, it's tried again without that.
4. **It searches the idle time,** before it leaves a row out. At each place that has a row after it, every later whole minute is tried as the `not_before`, so long as an exposure begun at that minute would end by the time that the next row now starts. The first try in which the row is good and harms no other is taken. The order is 30° before any height, then the latest place, then the earliest minute.

A row is *harmed* if it's no longer good, or if it's in a series and starts later than it did. Other rows may be pushed later. A row is in a *series* if it has a `not_before` in your list, and so does another row there with the same coordinates.

The rows are placed one at a time, so **this can leave out a row that a cleverer order would fit.**

The new list has the same columns, and each cell keeps its text, apart from a new `not_before`. That column is added last if it's needed and missing. The exit code is 0 if every row is in the new list, and 1 if any is left out. It's 2, with no report and no file, if the file already exists or can't be written, or the list has over 500 rows.

At Hanle in winter, on four cores, 100 rows take about a second. 500 take about ten, and 300 MB of memory.

## Pinning each row to its time
If a row is dropped on the night, the rows after it run early, at times that weren't checked. `--pin` holds them back. As the last step of a repair, each row gets its start time as its `not_before`, rounded down to the whole minute. So M45, which starts at 18:53:26, gets `18:53:00`:

    $ tmp/main examples/hanle.json examples/short.csv --date 2027-01-08 --repair tmp/pinned.csv --pin | tail -n 3
    Row 3 M31: now #5.
    Row 5 NGC 253: now #2.
    Pinned 4 rows.

    $ cat tmp/pinned.csv
    name,ra,dec,exposure,not_before,start_by
    M45,03:47:24,+24:07:00,1800,18:53:00,
    NGC 253,00:47:33.1,-25:17:18,900,19:25:00,
    M77,02:42:40.7,-00:00:48,1800,21:02,
    M33,01:33:50.9,+30:39:37,900,21:37:00,21:55
    M31,00:42:44.3,+41:16:09,1200,21:52:00,

`--pin` works on a list that needs no repair too, but it's refused without `--repair`, with exit code 2. The rows, their order and the exit code are the same as without it. The report is the pinned list's, so its Delay column may be smaller, and "with not_before" gives the time that's in the new list. Its last line counts the rows whose `not_before` was set or changed by pinning.

A row only gets its minute if its star is clear at every second from that minute, or from its own later `not_before` in that minute, to its start. Otherwise it's pinned to its start's very second. So a row that starts at 19:48:08, just after its star has risen over the ridge, gets `19:48:08`.

A row keeps its cell as it is, and isn't counted, in these cases:
- Its `not_before` is already that minute, or is later in that minute, as `22:01:05` is, and its star is clear from then to its start.
- It has no `not_before`, and the minute begins before the Sun's noon, which takes a polar night. That would be read as the next day's.
- Its pin, whether to the minute or to the second, would upset the night. That's rare, but the short way is judged at `not_before`, so a pin can send the mount the other way round to a star that's about 180° away. The pin is withheld if a row would then fail or start later, or if any start would move in a list that needed no repair. **Such a row can still run early,** so it's named on standard error, by its number in the report.

**A pinned list can still fail when a row is dropped.** A pinned row can run up to 59 s early, though only while its star is clear. But the cables can end up wound differently, so that a later row has to unwind. To be sure, check the list again without that row.

Pinning usually adds less than a second. It took 19 s for 500 rows in a polar night, with every turn about 180°.

## More about unwinding
A target can be lost to its own unwinding, if it sets or meets dawn during the long turn. A change of order might save it, so the report says what the short turn would have got. A target that's hidden anyway has no such line.

    $ cat examples/dawn.csv
    name,ra,dec,exposure
    M13,16:41:41,+36:27:36,60
    M104,12:39:59,-11:37:23,60
    M81,09:55:33.2,+69:03:55,120

    $ tmp/main examples/hanle.json examples/dawn.csv --date 2027-01-08 --start 05:41 | grep -A 3 '#3'
    #3 M81
      Would have to unwind: the short turn of +157.6° would have the cables past 270.0° by 05:49:30.
      Blocked: dawn comes before it can start.
      Without that unwinding, it would start at 05:49:30 and get 32 s.

Delay is measured against a quicker night, in which the unwinding turns are as quick as the short ones. That night has cables too, so Delay can be small or 0 after an unwinding, if that night would have needed an unwinding of its own. The same goes if it would have come to a target before it rose. [NOTES.md](NOTES.md) says where a delay stops being counted.

The short way is judged by where the target stands before the turn. A target can move on during the turn, as it does near the zenith, so the "short" turn can exceed 180°, and can even be longer than the unwinding that's taken in its place.

## What's proved, and what's tested
A rule that's *proved* has been shown by Stet's prover to hold for every input. One that's *tested* has only been tried on examples and random inputs. To check both, run `stet prove --thorough` and then `stet test --thorough --scripts`.

Every second of an exposure is sampled, including its first and last. The proofs begin with the site and the list as they were read, and with the positions that the program calculates for the stars and the Sun. They end before the report is printed. They cover every run that finishes, and don't show that a run does.

These are proved for every site and list:
- **The night.** The Sun is below `dark_below` from dusk to dawn, and the night couldn't begin a second sooner or end a second later within the 24 hours from noon. There's said to be no night only if every second of those is light.
- **The skyline.** A target counts as hidden exactly when it isn't above the straight line between the nearest surveyed points on its two sides, across north too. A survey is turned down only if it's empty or has two heights at one azimuth.
- **Exposures.** At each sample the target is above the skyline, the time is from dusk to dawn, and the mount faces the target from within its cable and altitude limits. Tracking never needs more than the mount's speed.
- **Tracking through a wait.** The mount tracks exactly when the row waits for the latest star that got any exposure, the mount can follow it at every second, and the exposure wouldn't then overwind. It stays within its cable limits, altitude limits and speeds. There's no turn, and the exposure starts or is blocked at `not_before`, with the winding that the tracking led to. Whether two rows have the same coordinates is only tested.
- **Turns.** Each one begins and ends within the limits, and has time to move and to settle. Unless its wait is tracked, an exposure starts at the first second at which it's allowed to and the mount can have settled. The only waits are for dusk and `not_before`, and a turn after a wait is no longer than it needs to be.
- **The way to turn.** When the mount turns, it goes the short way unless that would overwind. Then no way within two full turns of the short one would expose for longer, and the cables are said to block a target only if all of those would overwind.
- **A target lost to its own unwinding.** It's found exactly when the row would have to unwind and is blocked, and the short turn from the same time and position would get a second or more with no cable limits. The start and length are that exposure's, which keeps all the other rules for turns and exposures.
- **Winding and time.** The winding never jumps or resets, and each target starts from the time and winding at which the one before it ended. Exposures, turns and waits add up exactly to the elapsed time.
- **Each target** is accounted for, in order. It gets its whole exposure, or the obstacle that's named really is there at the second where it stops, with the cables wound as they are then. If it starts after `start_by`, it's late by exactly the difference. The list passes exactly when every exposure is whole and on time.
- **Delays.** The turn that a delay names is the latest one that really unwound. The exposure that the target would have had is longer, or as long and sooner, and is in the dark, above the skyline and no earlier than `not_before`.
- **The rows of a repair.** No row is planned twice, and none goes missing without being set aside. Each row's name, coordinates, exposure and `start_by` stay the same, and its `not_before` is never dropped or made earlier. A list that passes is kept as it is, with no row set aside.
- **A series, by the forecast.** The search goes by a quick forecast of each row. By that forecast, putting a row back never makes another series row start later. That the forecast agrees with the real night, and which rows are in a series, are only tested.
- **Pins.** Pinning keeps the planned rows and their order, and changes nothing but a `not_before`, which is never dropped or made earlier. Each row gets the minute in which it would start without pins, unless its `not_before` is later, that minute begins before noon, or its pin is withheld. It gets that start's very second instead exactly when its star isn't clear at every second from that minute, or from its own later time. Which pins are withheld is only tested.
- **A pinned row is clear** at every second from its `not_before` to its start, in a list that passes, unless its pin is withheld or would be before noon.
- **The pinned night.** A list that passed still does, and no row starts later. If the repair set no row aside, every start stays the same. This holds because the pins are checked on every run, and withheld if they fail. It's about the whole list: it isn't proved or checked that the list passes once a row is dropped.
- **Deadlines.** No list is accepted with a `start_by` that's read as more than 3600 s after dawn. That the others are accepted is only tested.
- **A clear stretch** is clear at every second, and is the longest in the time that's searched, or the earlier in a tie. A star is never clear only if no second of that time is.

Before a repair writes its file, it checks that the new list's text reads back as the planned rows, and passes by the rules above. The report is made from that reading. The program also checks as it runs that no number overflows, and that each angle is finite. If any of those checks fails, it stops with a panic.

These are only tested:
- **The sky.** The positions of the stars and the Sun, and the time of the Sun's noon, are compared with the worked examples in Meeus's *Astronomical Algorithms*, and with a second model in test/second_sky.py. Positions should be good to about 0.02° in this century, apart from refraction and proper motion, which are left out.
- **The rest of a delay.** Random nights are compared with a mount that has no cables. That tests whether every delay is found, how long it is, how many unwindings it counts, that the quicker night tracks by the same rule, and that the mount could have made the sooner exposure.
- **A repair's choices.** Random lists are compared with a slow model, for which rows are kept, where the others go and which `not_before` they get. The forecast is compared with the real visit. Random repairs are also followed for real, to check that no series is delayed, and that no row is left out which a minute of idle time would serve.
- **Withheld pins.** Tests check that a pin is only withheld if it would upset the night, that such rows are named, and that the pinned rows are counted.
- **What a repair writes.** Tests check that the new list's cells keep their text, what's printed for each row that was set aside, the time that's searched for its clear stretch, and that a refusal leaves no file.
- **Input and output.** Tests cover reading the two files and `--start`, printing the report, and the exit code.

test/audit.py runs the built program at random sites, and checks its reports against its own model of the sky and the telescope. That includes dusk and dawn, each turn, tracked wait, start and stop, lateness, the Delay column, and what a target's own unwinding cost it. test/repairs.py repairs and pins lists at such sites, and checks that each new one passes with the same report, accounts for every row and has the right pins. test/readme.py runs the examples on this page, in order.
