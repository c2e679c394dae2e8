# Notes

## Open questions
- **Does the mount keep tracking while it waits?** Here it stands still, so even a short pause between two exposures of one target costs a turn and the time to settle. At the example site, 60 s exposures that are timed 65 s apart are reported late. A mount that kept tracking would be on time.

## Rules that must always hold
1. No exposure looks at a mountain: the target is above the skyline at every sampled moment.
2. No exposure begins before dusk or runs past dawn.
3. The cables' winding carries over from one target to the next, and never resets at north.
4. The cables are never wound past their limits, and the mount never moves faster than it can.
5. Exposures, turns and waits add up exactly to the night's elapsed time, in whole seconds.
6. Every target is accounted for, in order. It gets its whole exposure, or I'm told what stopped it.

## Other rules
- The telescope keeps to the list's order. It skips a hidden target without turning or losing time, and never waits for it to rise or comes back to it. An exposure that meets an obstacle stops there, and isn't resumed.
- An exposure is sampled at every whole second, including its first and its last.
- The mount is altitude-azimuth. Its axes move together at their full speeds, with no time to accelerate, and a turn is rounded up to whole seconds. A mount that needn't move needn't settle. The camera takes no time to read out.
- The short way is judged by where the target stands before the turn, at the first second at which the exposure would be allowed to start. The mount follows the target from there.
- The mount looks ahead before it turns. It goes the short way unless that would overwind the cables, in the turn or during the exposure. Then, of the ways within two laps of that one, it takes the one that exposes for longest. In a tie it takes the fewest laps, and then the shorter turn.
- While it waits, the mount stands still, and then turns just in time.
- A target that's exactly on the skyline is hidden. The mount may be exactly at a limit.
- A target is late if it starts after its `start_by`, and is still observed. One with no `start_by` is never late, but its delay is still shown. An unwinding turn that harms no target is reported, but the list passes.
- A delay is measured against the same night with its unwinding turns as quick as the short ones. That night has cables too, so an unwinding that only it would need takes its full time. The delay ends at the first target for which that night is no further ahead, or gets less time. A target that both nights skip doesn't end it, and nor does one that the delay blocks.
- At each unwinding, the earlier ones are only counted if they add to what it costs. Otherwise the delay is measured from this one alone.
- The elapsed time runs from the start to the end of the last exposure. The time left before dawn is shown apart from it, and parking isn't counted.
- A clock time means the one between the Sun's noon on `--date` and the next. A `--start` before dusk waits for dusk, and one after dawn is refused, as is a date with no darkness.
- Near a pole it can be dark twice between two noons. The night is the stretch that has the darkest minute.
- Angles and speeds are rounded to a thousandth of a degree.
- An unknown column or field is refused, and so is a `start_by` that's earlier than its `not_before`.
- A quoted cell may have several lines, but not with as many commas as a row and a bare whole number between them. That's refused, since it's how two stray quotes, such as ditto marks, would hide a target.
