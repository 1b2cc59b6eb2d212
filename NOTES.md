# Notes

## Open questions
- **Are two dimensions enough?** SPEC.md speaks of a map, so a position is an x and a y on a flat plane, and a reading's error is the same in every direction. There's no altitude, and callers project latitude and longitude themselves.
- **Must repeated surprises agree with each other?** SPEC.md doesn't say, so they needn't. Three unrelated leaps in a row restart a track at the third. Three good readings bring it back from far away. From nearby it takes more, since the way back passes for a velocity: at a reading a second, a leap of 300 m takes six, and the estimate overshoots by 200 m.
- **Should a reading that arrives out of order still be used?** It's rejected as late, since using it would mean rewriting estimates that callers have already seen.
- **Should a track recover when the clock is set back?** It doesn't. One reading that's accepted under a `now` far in the future freezes its track: later ones are late until that time comes, or the caller replaces the track. Counting late readings as surprises would free it, but then a backlog of old readings could restart a healthy track.
- **May a device's clock run a little ahead of the caller's?** No, a reading that's 1 ms after `now` is rejected as early. A setting could allow some slack.
- **Should a bank refuse another bank's ids?** It can't tell them from its own, so removing one bank's first track from a second bank removes the second's. To refuse them, callers would have to give each bank a number, or grant the package random numbers.
- **Is a lane for each reading what SPEC.md means by masking?** An object with no reading gets no lane, which is faster than masking one and gives the same answers. Lanes are masked for readings that they can't use, and at the end of a batch.
- **Will callers sample a long history at many times?** With `smoothed_at`, the work grows as the square of its length. A call that took a list of times could do it in one pass.

## Rules that must always hold
1. The bank accepts and rejects exactly the readings that a plain filter would, given them one at a time.
2. A reading outside the gate never pulls my estimate, unless it restarts the track and I'm told so.
3. Removing one object never disturbs another, and nor does adding one or sending it readings.
4. A removed object's id never finds or moves the object that takes its place.
5. An object that really has jumped is found again: however many too-vague readings come between them, enough surprises restart its track, and fewer never do.
6. No reading, however broken, turns an estimate into NaN or infinity.
7. A smoothed history never blends the two sides of a restart.
8. A track whose readings all have the same accuracy has its count of surprises cleared by every accepted one.

## Other rules
- Restarting keeps nothing of the old estimate: the track begins at that reading, at rest, as a new one does.
- Only a reading outside the gate counts as a surprise. A start or a restart clears the count, and so does a correction that isn't too vague, as README.md defines it. Gaps, and readings that are late, early or invalid, do neither.
- A reading exactly on the gate is inside it.
- Two readings with the same time both count, as if from two sensors. A caller whose link repeats messages has to drop the copies.
- If the caller's `now` is set back, a track that has seen later readings stays at its last one, and rejects older ones as late until the clock catches up.
- A history keeps its points from before a restart, and has none for the surprises that led to it.
