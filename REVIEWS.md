# Reviews

## 2027-01-07, at fd216f4
**No bug found.** The gaps below are all allowed by README.md or NOTES.md, but could hurt a user.

### What was tried
All of it was through a separate program that added the package with `stet add`.
- 600 random fleets (657,000 readings), beside a textbook filter and smoother written afresh with 150 digits. They had leaps, jumps, repeated times, late and early readings, mixed accuracies, gaps of up to a year, Unix times, coordinates in the millions, removals, histories from 0 to 2^56, and agreement on and off. Every verdict matched. Forecasts, rivals, histories and `smoothed_at` were within 0.00003 of their stated errors, and closest passes within 1e-8. The AVX-512 and AVX2 builds printed the same.
- 3,000 tracks with extreme settings and readings, which gave no panic, NaN or infinity. The edges of the gate, the slack and the valid range, and the README's example, were as described.
- A million tracks that all restart at once, which took 0.17 s, and a day's history on seven kinds of route. `closest_pass` took about 1.5 times as long as `history`, and 2.3 times (0.7 ms) on a track that keeps restarting. Both are over ten times slower, at 42 to 45 ms, for an object that moves and then reports exactly (0, 0) all day.

### For the owner to decide
Worst first. The settings are the defaults, and readings are ± 4, unless given.

1. **On a slanting road, a tie often goes to the later pass.** Readings ten seconds apart, from time 0, go out and back along one line: (0, 0), (80, 60), (160, 120), (240, 180), (160, 120), (80, 60), (0, 0). The place (40, 30) gives time 54.983, on the way back. The same trip along the x axis gives 5.018, on the way out. Of 57 doors 10 m from the slanting road, 49 got the way back. The ticket asks for the earliest, and NOTES.md lets rounding decide. It needs readings with no sideways noise, such as ones snapped to a road or a rail. Should distances that differ only by rounding be a tie?
2. **A pass across a restart is missed, and the answer doesn't say so.** This is the open question in NOTES.md. A van is at (100i, 0) at time 10i, for i from 0 to 15, but its readings at 50, 60 and 70 leap to y = 3000. The door (700, 0), which it drove past, gives a distance of 299, or 300 with agreement on. The place (700, 3000), where it never was, gives under 0.1. Joining the points wouldn't mend that case. It would mend this one, which has no bad reading: a van that reports every second at 20 m/s turns sharply from east to north at (400, 0), and restarts. The door (400, 30), on its route, gives 30. Should a `Pass` say that the history has such a break?
3. **A pass doesn't say how far back it looked.** A van is at (100i, 0) at time 10i, for ten minutes. The door (1000, 0), which it passed at time 100, gives a distance of 1,800, since the default history begins at 280. That reads just like "the van never came".
4. **When readings are far apart, one leap becomes part of the route.** A van is at (600i, 0) at time 60i, for i from 0 to 11, but its reading at 300 leaps to y = 2000. That's accepted, and the good one after it is rejected, with agreement on or off. The door (3000, 0) gives 575, and (3000, 2000) gives 0.2. At that rate, a corner that's 300 m from the readings on each side of it is also missed by 212 m.
5. **With agreement on, a device whose clock sticks is never found again.** It's at (0, 0) at the times 0 to 9, and then sends (5000, 0) a hundred times, all dated 10. Each is an `outlier`, and the estimate stays at (0, 0) ± 5. Only the verdicts and `rival` show it. The ticket has settled this one.
6. **Repeated messages make an estimate too sure of itself, even with agreement on.** A van is at (10i, 0) at the times 0 to 9, and then reports (108, 0) at time 10. One copy gives 105.1 ± 3.2, and a hundred give 108.0 ± 0.4. README.md recommends agreement for a link that repeats messages, and only NOTES.md says that the caller still has to drop the copies.
7. **`smoothed_at` is confidently wrong just before a restart.** An object that reports every second is at (0, 0) until time 9, and at (5000, 0) from 10. Even once the restart is known, time 11 gives (0, 0) ± 8. Should it be none there?

## 2027-01-07, a second review, at 46963c5
**One bug found: a program that uses the package can't be released.** No wrong answer was found.

### The bug
**Input.** In a new folder:
```sh
stet new caller tool empty && cd caller
stet add PATH/TO/THIS/FOLDER fleet/motion
# Put README.md's example, unchanged, in src/main.stet.
stet release
```
**The right answer** is a release in out/. SPEC.md asks for a package that other programs import, and `stet release` is how they ship. The same steps do give one with the package as it was at eeffe7d, before agreement was added. They fail at 02a87af, after it.

**What it did.** It exited with 1, and built nothing:
```text
deps/fleet.motion/batch.stet:29: not proved: it needs a `proved require` to give an answer here, and that leads to `Trails.has_archives`, which is ordinary code that may panic or never return
release: FAILED: the claim at deps/fleet.motion/batch.stet:29 isn't proved.
```
- The caller's `stet prove` fails too. Neither `--thorough`, `--no-tests` nor running `stet prove deps` first gets a release.
- Other callers fail at other claims, so try several. One that calls only `Bank.new`, `add` and `has` fails at motion.stet:60, where Stet says that it may have a gap of its own. One that adds, removes, updates and asks for every kind of estimate, with settings read at run time, fails at history.stet:134 and trails.stet:99. One that only sends an empty batch is released.
- It's easy to miss. The caller's `stet add`, `stet run`, `stet build` and `stet prove deps` all pass, and so do `stet release` of the package itself and of demo/main.stet. test/add.sh stops at `stet add`.

### What else was tried
- 3,000 tracks (72,000 readings) with settings far from the defaults, gaps from a nanosecond to an hour, and accuracies from 0.001 to a million, beside 400-digit matrices. Every verdict matched. Smoothed positions and velocities were within 0.002 of their stated errors for a `start_speed` of up to a million. At 1e15, with readings a nanosecond apart, rounding could exceed the stated errors.
- Other builds. On 73,000 readings, in batches on each side of 8, 64 and 128, a `--dev` build and a run under valgrind printed what the optimized build did, with no memory error. A JavaScript build matched on 43,000 numbers. So did copies of a bank in eight tasks. Ids work as a Map's keys, and the `of` checks that README.md names work from a caller.
- Vans on known routes, reporting from ten times a second to every 30 s. At 14 m/s, none restarted. At 22 m/s and a reading every 5 s, slowing for ordinary corners made 8 restarts in 3,755 honest readings, so gap 2 above needs no unusual driving.
- Small batches in a bank of a million tracks, removing and adding them all, and ten days of history. No call's time grew faster than its input. `closest_pass` took two to three times as long as `history` for an object that circles the place.
- Memory, which didn't grow over 400,000 replaced tracks. Long histories took 48 to 81 bytes a reading for the whole process, and 90 for 100 tracks with a day each, where README.md says 40 to 80.

### For the owner to decide
These follow the first review's list, worst first. The settings are the defaults, and readings are ± 4, unless given. Agreement changes none of 8 to 11.

8. **Vague readings can still hide a jump.** An object is at (0, 0) every 5 s until time 45. From 50, every reading says (850, 0), alternately ± 4 and ± 240. The vague ones pull the estimate along, so the third sharp one is inside the gate, and clears the count. The track never restarts. It sails past, rejects the next two sharp readings, and is at x = 1,615 ± 134 at time 90. That follows the rules, but is much like the fault that the ticket on vague readings set out to mend.
9. **For a van that stops at the door, a pass's time needn't be its arrival.** A van is at (100i, 0) at time 10i, and reaches (900, 0) at time 90. It's silent for eight hours, reports (900, 0) again at 28,890, and drives on as before. The door (900, 10) gives time 14,490, four hours after it came, since smoothing moves the two points slightly apart.
10. **A pass looks exact, however little is known.** Ten readings at (100i, 500) ± 1,000, ten seconds apart, give a distance of 0 for (450, 500), where `smoothed_at` says ± 333. A first reading at (0, 0), and then ten from (5000, 5000) an hour later, give 0 for (2500, 2500), where it says ± 33,000. Should a `Pass` have an error, or README.md say to ask `smoothed_at` for one?
11. **Surprises never expire while readings are vague.** An object reports (0, 0) ± 4 at the times 0 to 9, and then (0, 0) ± 300 each second. Just once an hour, a reading leaps to x = -1000, then 1000, then -1000, each ± 4. The third restarts it at -1000 ± 4. With agreement on, those three even agree, since the rival's gate has grown for an hour.
12. **With long histories, one batch can stall for a second.** 1,000 tracks with a `history_size` of 86,400 each report every second. A batch takes 0.04 ms on average, but the one at time 81,956 took 1.0 to 1.3 s, in three runs. README.md says only that such a history about doubles a batch's time.
13. **Three limits that earlier tickets settled are as described, and can lose data.** A backlog of eleven readings that's sent newest first has ten rejected as `late`, so a door on that stretch was missed by 300 m. One reading accepted under a `now` of 9,000 makes the good one at time 11 `late`. Two banks' first ids are equal, so one's id moves and removes the other's object, with no warning.
