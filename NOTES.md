# Notes

## Open questions
There are none.

## Rules that must always hold
1. No exposure looks at a mountain: the target is above the skyline at every sampled moment.
2. No exposure begins before dusk or runs past dawn.
3. The cables' winding carries over from one target to the next, and never jumps or resets, at north or in a wait.
4. The mount never passes its cable or altitude limits, or moves faster than it can, whether it's turning, exposing or tracking through a wait.
5. Exposures, turns and waits add up exactly to the night's elapsed time, in whole seconds.
6. Every target is accounted for, in order. It gets its whole exposure, or I'm told what stopped it.
7. A repaired list passes when it's checked with the same site, date and start, with the very report that I was shown.
8. Every row is in the repaired list exactly once, or is named as left out. Nothing in a row changes, except that it may get a later `not_before`.
9. Repairing a list that already passes keeps its order and its times.
10. No refusal changes a file or leaves one behind.
11. Pinning never changes which rows are in the repaired list, or their order.
12. Putting a row back never makes another row of a series start later.
13. Unless its pin is withheld or would be before noon, a pinned list's row is clear from its `not_before` to its start.

## Other rules
- The telescope keeps to the list's order. It skips a hidden target without turning or losing time, and never waits for it to rise or comes back to it. An exposure that meets an obstacle stops there, and isn't resumed.
- An exposure is sampled at every whole second, including its first and its last.
- The mount is altitude-azimuth. Its axes move together at their full speeds, with no time to accelerate, and a turn is rounded up to whole seconds. A mount that needn't move needn't settle. The camera takes no time to read out.
- The short way is judged by where the target stands before the turn, at the first second at which the exposure would be allowed to start. The mount follows the target from there.
- The mount looks ahead before it turns. It goes the short way unless that would overwind the cables, in the turn or during the exposure. Then, of the ways within two laps of that one, it takes the one that exposes for longest. In a tie it takes the fewest laps, and then the shorter turn.
- The mount keeps tracking through a row's wait if all of these hold:
  - The row's `ra` and `dec` have the same values as those of the latest row that got any exposure, however they're written. Names don't matter, and nor do blocked rows in between.
  - At every second of the wait, including `not_before` itself, the mount can follow that star within its cable limits, altitude limits and speeds. The skyline and the dawn don't matter.
  - The exposure that follows wouldn't overwind the cables.
- A pause that's tracked is all Wait, with no turn or settling, and the exposure starts at `not_before` with the winding that the tracking led to. If it would get no second, the row is blocked as of that time, and costs no time or winding.
- In any other wait, the mount stands still, and then turns just in time.
- A target that's exactly on the skyline is hidden. The mount may be exactly at a limit.
- A target is late if it starts after its `start_by`, and is still observed. One with no `start_by` is never late, but its delay is still shown. An unwinding turn that harms no target is reported, but the list passes.
- A row that would have to unwind, and is blocked, is also tried by the short turn from the same time and position, as if the cables had no limits. If that would get a second or more, its start and length come straight after the "Blocked" sentence, and before any sentence about an earlier row's unwinding. This changes nothing else in the report.
- A delay is measured against the same night with its unwinding turns as quick as the short ones. That night has cables too, so an unwinding that only it would need takes its full time. The delay ends at the first target for which that night is no further ahead, or gets less time. A target that both nights skip doesn't end it, and nor does one that the delay blocks.
- That quicker night tracks by the same rule, within the real cable limits. So where the cables rule out tracking, it too stands still, and its quick turn has to settle.
- At each unwinding, the earlier ones are only counted if they add to what it costs. Otherwise the delay is measured from this one alone.
- The elapsed time runs from the start to the end of the last exposure. The time left before dawn is shown apart from it, and parking isn't counted.
- A clock time means the one between the Sun's noon on `--date` and the next. A `--start` before dusk waits for dusk, and one after dawn is refused, as is a date with no darkness.
- Near a pole it can be dark twice between two noons. The night is the stretch that has the darkest minute.
- Angles and speeds are rounded to a thousandth of a degree, apart from `ra` and `dec`. Two of those have the same value if they're within a trillionth of a degree.
- An unknown column or field is refused, and so is a `start_by` that's earlier than its `not_before`.
- A quoted cell may have several lines, but not with as many commas as a row and a bare whole number between them. That's refused, since it's how two stray quotes, such as ditto marks, would hide a target.
- A repair numbers the rows as the report does, so a spreadsheet's empty rows aren't counted, even toward the limit of 500. They aren't copied to the new list.
- Until the last search, a row that's being put back gets one try at each place. If it's good there as written, or at the earliest minute that makes it good, but harms another row, the search goes on to the next place.
- In the last search, the turns don't count toward ending by the next row's start. So that row can still be pushed later, if it isn't harmed.
- A row is in a series even if the rest of that series is left out. A series row that was itself set aside is put back like any other, so it may get a later `not_before`.
- The 30° is only asked of a row while it's being put back. A row that's put back after it may move it lower.
- A star that's clear for just one sampled second has a stretch of 0 s. A row whose `not_before` is after dawn is never clear from that time on.
- The new list keeps the old one's header text, byte-order mark and kind of line ending. Cells are only quoted where they have to be.
- If a repair's report can't be written, the exit code is 2 and the new list is removed, since nothing would name the rows that were left out. A reader that just stops early, as `head` does, leaves it in place.
- Pins upset the night if any row would no longer be good, or would start later than it does without `--pin`. In a list that needed no repair, no row may start sooner either. If they don't upset it, every row gets its pin. Otherwise a row only goes without if its pin, with those of the rows before it, would do so.
- A row that starts in the same minute as dusk or `--start` is pinned to that minute too, even though it's earlier. Its star has to be clear from that minute on, or it gets its second.
- A row whose pin to the second is withheld keeps the `not_before` that it had, and doesn't get its minute instead.
- With `--pin`, a "Row" line only says "with not_before" if the repair itself gave the row one.
