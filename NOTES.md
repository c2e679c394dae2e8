# Notes

## Open questions
There are none.

## Rules that must always hold
1. No exposure looks at a mountain: the target is above the skyline at every sampled moment.
2. No exposure begins before dusk or runs past dawn.
3. The cables' winding carries over from one target to the next, and never jumps or resets, at north or in a wait.
4. The mount never passes its cable or altitude limits, or moves faster than it can, whether it's turning, exposing or tracking through a wait.
5. Exposures, turns and waits add up exactly to the night's elapsed time, in whole seconds.
6. Every target is accounted for, in order. It gets its whole exposure, or I'm told what stopped it.
7. A repaired list passes when it's checked with the same site, date and start, with the very report that I was shown.
8. Every row is in the repaired list exactly once, or is named as left out. Nothing in a row changes, except that it may get a later `not_before`.
9. Repairing a list that already passes keeps its order and its times.
10. No refusal changes a file or leaves one behind.
11. Pinning never changes which rows are in the repaired list, or their order.
12. Putting a row back never makes another row of a series start later.
13. Unless its pin is withheld or would be before noon, a pinned list's row is clear from its `not_before` to its start.

## Other rules
These are the ones that neither SPEC.md nor README.md gives.

### The input
- A clock time means the one between the Sun's noon on `--date` and the next. A `--start` before dusk waits for dusk, and one after dawn is refused, as is a date with no darkness.
- Near a pole it can be dark twice between two noons. The night is the stretch that has the darkest minute.
- Angles and speeds are rounded to a thousandth of a degree, apart from `ra` and `dec`. Two of those are the same if they're within a trillionth of a degree, however they're written.
- An unknown column or field is refused, and so is a `start_by` that's earlier than its `not_before`.
- A quoted cell may have several lines, but not with as many commas as a row and a bare whole number between them. That's refused, since it's how two stray quotes, such as ditto marks, would hide a target.
- A spreadsheet's empty rows aren't numbered, counted toward a repair's limit of 500, or copied to the new list.

### The telescope
- It skips a hidden target without turning or losing time, and never waits for it to rise or comes back to it. An exposure that meets an obstacle stops there, and isn't resumed. A late target is still observed.
- The mount is altitude-azimuth, and may be exactly at a limit. Its axes move together at their full speeds, with no time to accelerate, and a turn is rounded up to whole seconds. A mount that needn't move needn't settle. The camera takes no time to read out.
- The short way is judged at the first second at which the exposure would be allowed to start, and is left if it would overwind in the turn or during the exposure. If other ways expose for equally long, the mount takes the fewest laps, and then the shorter turn.
- Whether a wait is tracked doesn't depend on the rows' names, the skyline or the dawn, but the mount has to be able to follow the star at `not_before` itself. A tracked pause is all Wait, unless the row is then blocked, which costs no time or winding. A mount that stands still for a wait turns just in time.

### The report
- What a row's own unwinding cost it comes straight after its "Blocked" sentence, and before any sentence about an earlier row's unwinding.
- In the quicker night that a delay is measured against, an unwinding that only it would need takes its full time. It tracks within the real cable limits, so where those rule out tracking, it too stands still, and its quick turn has to settle.
- A delay ends at the first target for which the quicker night is no further ahead, or gets less time. A target that both nights skip doesn't end it, and nor does one that the delay blocks. At each unwinding, the earlier ones are only counted if they add to what it costs. Otherwise the delay is measured from this one alone.
- The elapsed time runs from the start to the end of the last exposure, and parking isn't counted.

### Repairs
- In steps 2 and 3, a row gets one try at each place. If it's good there as written, or at the earliest minute that makes it good, but harms another row, the search goes on to the next place.
- In step 4, the turns don't count toward ending by the next row's start. So that row can still be pushed later, if it isn't harmed.
- The 30° is only asked of a row while it's being put back. A row that's put back after it may move it lower.
- A row is in a series even if the rest of that series is left out. A series row that was itself set aside is put back like any other, so it may get a later `not_before`.
- A star that's clear for just one sampled second has a stretch of 0 s. A row whose `not_before` is after dawn is never clear from that time on.
- The new list keeps the old one's header text, byte-order mark and kind of line ending. Cells are only quoted where they have to be.
- If a repair's report can't be written, the exit code is 2 and the new list is removed, since nothing would name the rows that were left out. A reader that just stops early, as `head` does, leaves it in place.

### Pins
- If the pins together don't upset the night, every row gets its pin. Otherwise a row only goes without if its pin, with those of the rows before it, would do so.
- A row that starts in the same minute as dusk or `--start` is pinned like any other, even though its minute begins before then.
- A "Row" line only says "with not_before" if the repair itself gave the row one.
