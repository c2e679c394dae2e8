# Reviews

## 2027-01-09, after `--pin`
**No bug was found.** This is what I tried with the built program:
- About 7,800 random lists, each checked, repaired and pinned, with the new list checked again. They had stars at the zenith and the pole, repeated stars, narrow cable limits, very slow mounts and polar nights. None panicked, each new list passed with the same report, and each row had its start's minute or was named as not pinned.
- test/audit.py's model of the telescope, at 400 new seeds.
- Odd lists: byte-order marks, blank lines, mixed line endings, ditto marks, repeated columns, control characters, no rows, the largest exposure, times around noon, and the years 0 and 9999.
- Files: a site cut short, a list from a pipe or a link, NEW being the list, a link or the report's own file, four repairs to one NEW at once, a closed output, and pinning twice.
- Twelve kinds of 500-row repair, with slow mounts, zenith fields and time series. The slowest took 8 s, and the largest 309 MB.

### For the owner to decide
Each of these follows the ticket, README.md or NOTES.md, but could cost an observer a target. All are at examples/hanle.json on 2027-01-08. The stars are those of examples/winter.csv, and M44 is at `08:40:24`, `+19:40:00`.

1. **A pinned row can still be behind the ridge when another is dropped,** since rounding down lets it run up to 59 s early. From `--start 19:00`, take M45 for 2640 s and M44 for 600 s. M44 starts at 19:48:08 and is pinned to 19:48:00. Drop M45, and M44 is blocked and gets nothing. That's the ticket's own harm, and `--pin` gives no warning. Should it warn, or pin such a row to its second?
2. **A pin doesn't hold the cables' winding.** From `--start 20:00`, pin M77 (60 s), M45 (300 s), M31 (60 s) and M33 (300 s, `start_by` 20:15). Drop M77, and the mount goes the other way round to M45, M31 has to unwind, and M33 is 1 s late. There's no warning here either.
3. **A row that isn't pinned is only named on standard error.** From `--start 22:36`, with M42 (600 s) and M81 (60 s), M42 gets no pin. The exit code is 0, and a saved report says just `Pinned 1 row.` This goes with the open question in NOTES.md.
4. **A right ascension in decimal hours is read as degrees.** `M1,5.5755,22.014,600` passes, with the telescope on another part of the sky. Should a list whose plain numbers are all below 24 get a warning?
5. **A late row may not be traced to the unwinding before it.** Park the azimuth at 260, and from `--start 19:41` take 60 s each of M31, M44 and M1 (`start_by` 19:49). M31's unwinding costs 282 s and M1 is 209 s late, but M1's Delay is 0 and no unwinding is named. The delay ends at M44, which the quicker night would reach before it rose.
6. **A repair can leave out one of just three rows that would all fit.** Of M45 (10800 s), M31 (7200 s) and M74 (7200 s), it leaves out M74, though the order M31, M74, M45 passes. The row is named and the exit code is 1.
