# Reviews

## 2027-01-07, at fd216f4
**No bug found.** The gaps below are all allowed by README.md or NOTES.md, but could hurt a user.

### What was tried
All of it was through a separate program that added the package with `stet add`.
- 600 random fleets (657,000 readings), beside a textbook filter and smoother written afresh with 150 digits. They had leaps, jumps, repeated times, late and early readings, mixed accuracies, gaps of up to a year, Unix times, coordinates in the millions, removals, histories from 0 to 2^56, and agreement on and off. Every verdict matched. Forecasts, rivals, histories and `smoothed_at` were within 0.00003 of their stated errors, and closest passes within 1e-8. The AVX-512 and AVX2 builds printed the same.
- 3,000 tracks with extreme settings and readings, which gave no panic, NaN or infinity. The edges of the gate, the slack and the valid range, and the README's example, were as described.
- A million tracks that all restart at once, which took 0.17 s, and a day's history on seven kinds of route. `closest_pass` took about 1.5 times as long as `history`, and 2.3 times (0.7 ms) on a track that keeps restarting. Both are over ten times slower, at 42 to 45 ms, for an object that moves and then reports exactly (0, 0) all day.

### For the owner to decide
Worst first. The settings are the defaults, and readings are ± 4, unless given.

1. **On a slanting road, a tie often goes to the later pass.** Readings ten seconds apart, from time 0, go out and back along one line: (0, 0), (80, 60), (160, 120), (240, 180), (160, 120), (80, 60), (0, 0). The place (40, 30) gives time 54.983, on the way back. The same trip along the x axis gives 5.018, on the way out. Of 57 doors 10 m from the slanting road, 49 got the way back. The ticket asks for the earliest, and NOTES.md lets rounding decide. It needs readings with no sideways noise, such as ones snapped to a road or a rail. Should distances that differ only by rounding be a tie?
2. **A pass across a restart is missed, and the answer doesn't say so.** This is the open question in NOTES.md. A van is at (100i, 0) at time 10i, for i from 0 to 15, but its readings at 50, 60 and 70 leap to y = 3000. The door (700, 0), which it drove past, gives a distance of 299, or 300 with agreement on. The place (700, 3000), where it never was, gives under 0.1. Joining the points wouldn't mend that case. It would mend this one, which has no bad reading: a van that reports every second at 20 m/s turns sharply from east to north at (400, 0), and restarts. The door (400, 30), on its route, gives 30. Should a `Pass` say that the history has such a break?
3. **A pass doesn't say how far back it looked.** A van is at (100i, 0) at time 10i, for ten minutes. The door (1000, 0), which it passed at time 100, gives a distance of 1,800, since the default history begins at 280. That reads just like "the van never came".
4. **When readings are far apart, one leap becomes part of the route.** A van is at (600i, 0) at time 60i, for i from 0 to 11, but its reading at 300 leaps to y = 2000. That's accepted, and the good one after it is rejected, with agreement on or off. The door (3000, 0) gives 575, and (3000, 2000) gives 0.2. At that rate, a corner that's 300 m from the readings on each side of it is also missed by 212 m.
5. **With agreement on, a device whose clock sticks is never found again.** It's at (0, 0) at the times 0 to 9, and then sends (5000, 0) a hundred times, all dated 10. Each is an `outlier`, and the estimate stays at (0, 0) ± 5. Only the verdicts and `rival` show it. The ticket has settled this one.
6. **Repeated messages make an estimate too sure of itself, even with agreement on.** A van is at (10i, 0) at the times 0 to 9, and then reports (108, 0) at time 10. One copy gives 105.1 ± 3.2, and a hundred give 108.0 ± 0.4. README.md recommends agreement for a link that repeats messages, and only NOTES.md says that the caller still has to drop the copies.
7. **`smoothed_at` is confidently wrong just before a restart.** An object that reports every second is at (0, 0) until time 9, and at (5000, 0) from 10. Even once the restart is known, time 11 gives (0, 0) ± 8. Should it be none there?
