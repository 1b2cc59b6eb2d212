# Notes

## Open questions
None.

## Rules that must always hold
1. The bank accepts and rejects exactly the readings that a plain filter would, given them one at a time.
2. A reading outside the gate never pulls my estimate, unless it restarts the track and I'm told so.
3. Removing one object never disturbs another, and nor does adding one or sending it readings.
4. A removed object's id never finds or moves the object that takes its place.
5. An object that really has jumped is found again: however many too-vague readings come between them, enough surprises restart its track, and fewer never do. With agreement off, that's `surprises_to_restart` of them. With it on, it's that many that agree, or `surprises_to_give_up` that needn't, if that's no fewer.
6. No reading, however broken, turns an estimate into NaN or infinity.
7. A smoothed history never blends the two sides of a restart, and nor does a closest pass.
8. A track whose readings all have the same accuracy has its count of surprises cleared by every accepted one.
9. No reading dated after `now` plus `clock_slack` is accepted, or counts as a surprise.
10. With agreement on, a restarted track is, to the last bit, what a new track would be if given only its rival's readings.
11. Until a restart is reported, a rival changes no track's estimate, forecast or history.
12. With agreement off, there's never a rival, and `surprises_to_give_up` changes no answer.
13. No point of a track's history is nearer to a place than its closest pass is.
14. A program that uses the package can be released, whichever of its calls it makes.
15. No smoothed estimate or closest pass is for a time strictly between a restart and the point before it.

## Other rules
- Restarting keeps nothing of the old estimate: with agreement off the track begins at that reading, at rest, as a new one does, and with it on the track becomes its rival.
- Only a reading outside the gate counts as a surprise, and with agreement on it has to be dated after the rival's last reading. A start or a restart clears the count, and so does a correction that isn't too vague, as README.md defines it. Gaps, and readings that are late, early or invalid, do neither.
- Whatever clears the count ends the rival, even a good reading that's dated before the rival's last.
- With agreement off, surprises needn't agree with each other, so three unrelated leaps restart a track at the third. Three good readings bring it back from far away. From nearby it takes more, since the way back passes for a velocity: at a reading a second, a leap of 300 m takes six, and the estimate overshoots by 200 m.
- A reading exactly on the gate is inside it.
- A reading dated exactly `now + clock_slack`, as an F64 rounds that sum, is on time.
- Two readings with the same time both count, as if from two sensors, unless agreement is on and both are outside the gate. A caller whose link repeats messages has to drop the copies.
- The caller's clock is trusted, so late readings never free a track that's ahead of `now`, however many there are.
- A history keeps its points from before a restart, and has none for the surprises that led to it, even those that its rival was made from.
- Two passes tie if their distances differ by exactly the margin, as an F64 rounds that sum. A point and a nearer moment on the line that leaves it are one pass, so they never tie.
- Each reading gets a lane, and an object with no reading gets none. Lanes are masked for readings that they can't use, and at the end of a batch. That meets what SPEC.md says of masking.
