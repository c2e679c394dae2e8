# Reviews

## 2027-01-09, after `--pin`
**No bug was found.** This is what I tried with the built program:
- About 7,800 random lists, each checked, repaired and pinned, with the new list checked again. They had stars at the zenith and the pole, repeated stars, narrow cable limits, very slow mounts and polar nights. None panicked, each new list passed with the same report, and each row had its start's minute or was named as not pinned.
- test/audit.py's model of the telescope, at 400 new seeds.
- Odd lists: byte-order marks, blank lines, mixed line endings, ditto marks, repeated columns, control characters, no rows, the largest exposure, times around noon, and the years 0 and 9999.
- Files: a site cut short, a list from a pipe or a link, NEW being the list, a link or the report's own file, four repairs to one NEW at once, a closed output, and pinning twice.
- Twelve kinds of 500-row repair, with slow mounts, zenith fields and time series. The slowest took 8 s, and the largest 309 MB.

### For the owner to decide
**Since decided:** gap 1 is mended, and the others stay.

Each of these follows the ticket, README.md or NOTES.md, but could cost an observer a target. All are at examples/hanle.json on 2027-01-08. The stars are those of examples/winter.csv, and M44 is at `08:40:24`, `+19:40:00`.

1. **A pinned row can still be behind the ridge when another is dropped,** since rounding down lets it run up to 59 s early. From `--start 19:00`, take M45 for 2640 s and M44 for 600 s. M44 starts at 19:48:08 and is pinned to 19:48:00. Drop M45, and M44 is blocked and gets nothing. That's the ticket's own harm, and `--pin` gives no warning. Should it warn, or pin such a row to its second?
2. **A pin doesn't hold the cables' winding.** From `--start 20:00`, pin M77 (60 s), M45 (300 s), M31 (60 s) and M33 (300 s, `start_by` 20:15). Drop M77, and the mount goes the other way round to M45, M31 has to unwind, and M33 is 1 s late. There's no warning here either.
3. **A row that isn't pinned is only named on standard error.** From `--start 22:36`, with M42 (600 s) and M81 (60 s), M42 gets no pin. The exit code is 0, and a saved report says just `Pinned 1 row.` This goes with the open question in NOTES.md.
4. **A right ascension in decimal hours is read as degrees.** `M1,5.5755,22.014,600` passes, with the telescope on another part of the sky. Should a list whose plain numbers are all below 24 get a warning?
5. **A late row may not be traced to the unwinding before it.** Park the azimuth at 260, and from `--start 19:41` take 60 s each of M31, M44 and M1 (`start_by` 19:49). M31's unwinding costs 282 s and M1 is 209 s late, but M1's Delay is 0 and no unwinding is named. The delay ends at M44, which the quicker night would reach before it rose.
6. **A repair can leave out one of just three rows that would all fit.** Of M45 (10800 s), M31 (7200 s) and M74 (7200 s), it leaves out M74, though the order M31, M74, M45 passes. The row is named and the exit code is 1.

## 2027-01-09, a second look
**No bug was found.** This is what I tried with the built program, where the review above hadn't looked:
- 295 whole-night repairs, on dates over two years, against a model that I wrote from the repair's ticket. It judges each place and minute by the plain check. Every new list was the same. Five more were too near 30° for my model to call.
- Delay and its sentences in 16,000 random lists, with four ranges of cable. Those that unwound were compared with a mount that has no cables. No delay was negative. I read six of the 67 differences that my script flagged, and each follows NOTES.md.
- About 150 odd ways to write an option, a date, a time, a coordinate, an exposure, a list or a site. Each was read rightly or refused, apart from gaps 3 to 5 below.
- Repairs with four kinds of signal, a limit on file size, a stalled reader, the list replaced, and NEW made by someone else meanwhile. None left part of a file or harmed another.
- Names with line breaks, escapes and wide characters. Checks of 100,000 stars, a series of 19,000 rows and a skyline of 360,000 points, each in under a second.

### For the owner to decide
**Since decided:** gaps 1 to 4 are mended, and gap 5 stays.

These are beside the six above. None breaks a written rule, but each could cost an observer data. All are at examples/hanle.json on 2027-01-08, from dusk, with the stars named above.

1. **A repair can upset a time series without naming its rows.** Take three 60 s rows of WASP-12 (`06:30:32.8`, `+29:40:20`) with `not_before` 19:00, 19:05 and 19:10, and then 600 s of M15 (`21:29:58.3`, `+12:10:01`). M15 is put first, so the series starts at 19:06:36, 19:07:36 and 19:10:00. The exit code is 0, and the only "Row" line is M15's. A `start_by` on each row prevents it, but README.md's advice on a time series only asks for `not_before`. Should it ask for both, or should a repair name the rows that it pushes past their `not_before`?
2. **A repair can leave out a row while the telescope stands idle for six hours.** Take M1 (600 s, `not_before` 01:30), M81 (1800 s, `start_by` 01:43) and M45 (1800 s). M45 is left out, with exit code 1. Put first as written, it winds the cables so that M81 is late, and NOTES.md gives it only that one try. In the same place with `not_before` 21:00, the list passes. Unlike gap 6 above, no other row has to move. Should later minutes be tried?
3. **A right ascension that has lost its hours can be read as another star's.** A spreadsheet cell in the format `mm:ss.0` shows Rigel's `05:14:32.3` as `14:32.3`, which is read as 14 h 32.3 min. `Rigel,14:32.3,-08:12:06,600` with `not_before` 05:00 passes, though Rigel has set. README.md doesn't mention the form with two parts. Should it be refused?
4. **A `start_by` on the 12-hour clock is no deadline at all.** After M45 (14400 s), M1 (600 s, `start_by` 09:30) starts at 22:54:37 and passes, since 09:30 is the next morning. With 21:30 the list fails. Should a `start_by` that's hours after dawn get a warning?
5. **A row that's commented out still takes its time.** `#M45` (3600 s) and then M44 (600 s) pass, and the table shows `#M45` as a target. If whoever runs the list skips that line, M44 is behind the ridge. Should a name that begins with `#` be refused?
