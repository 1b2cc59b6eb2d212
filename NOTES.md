# Notes

## Rules that must always hold
1. The bank accepts and rejects exactly the readings that a plain filter would, given them one at a time.
2. A reading outside the gate never changes a track's estimate, forecast or history, by itself or through a rival, unless the track restarts and the report says so.
3. Adding an object, removing it or sending it readings never disturbs another, and a removed object's id never finds or moves the one that takes its place.
4. An object that really has jumped is found again: however many too-vague readings come between them, enough surprises restart its track, and fewer never do. With agreement off, that's `surprises_to_restart` of them. With it on, it's that many that agree, or `surprises_to_give_up` that needn't, if that's no fewer. If a track's readings all have the same accuracy, none is too vague, so every accepted one clears the count.
5. With agreement on, a restarted track is, to the last bit, what a new track would be if given only its rival's readings. With it off, there's never a rival, and `surprises_to_give_up` changes no answer.
6. No reading, however broken, turns an estimate into NaN or infinity.
7. No reading dated after `now` plus `clock_slack` is accepted, or counts as a surprise.
8. No smoothed estimate or closest pass blends the two sides of a restart, or is for a time strictly between a restart and the point before it.
9. No point of a track's history is nearer to a place than its closest pass is.
10. A program that uses the package can be released, whichever of its calls it makes.

## Other rules
- A start or a restart clears the count of surprises. Gaps, and readings that are late, early or invalid, neither add to it nor clear it.
- A good reading that clears the count ends the rival even if it's dated before the rival's last. A reading inside the track's own gate never goes to the rival.
- A rival's estimate is at `now`, or at its last reading if that's later.
- After leaps have restarted a track with agreement off, three good readings bring it back from far away. From nearby it takes more, since the way back passes for a velocity: at a reading a second, a leap of 300 m takes six, and the estimate overshoots by 200 m.
- A reading exactly on the gate is inside it.
- A reading dated exactly `now + clock_slack`, as an F64 rounds that sum, is on time.
- Two readings with the same time both count, as if from two sensors, unless agreement is on and both are outside the gate.
- A history has no points for the surprises that led to a restart, even those that its rival was made from.
- Past a history's last point, `smoothed_at` gives a forecast.
- There's no closest pass if the history is empty, or the place is NaN or beyond ±1e15. A restart that's the history's first point isn't counted in `restarts`.
- Two passes tie if their distances differ by exactly the margin, as an F64 rounds that sum. A point and a nearer moment on the line that leaves it are one pass, so they never tie.
- Each reading gets a lane, and an object with no reading gets none, so it costs a batch nothing. The masking that SPEC.md describes is for readings that a lane can't use, and for the end of a batch.
