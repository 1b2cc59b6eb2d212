# motion
A Stet package that smooths the noisy positions of thousands of moving objects. It keeps a Kalman filter for each, steps eight at a time in SIMD lanes, coasts through gaps, rejects leaps, and restarts a track that keeps being surprised.

Add it with `stet add PATH/TO/THIS/FOLDER fleet/motion`, and then:

```stet
import fleet/motion { Bank, Reading, Settings }

fn main() {
  var bank = Bank.new(Settings { history_size: 100 })
  van = bank.add()

  // The first argument is the time now, by your own clock.
  report = bank.update(3.0, [
    Reading { track: van, time: 0.0, x: 0.4, y: 0.0, accuracy: 2.0 },
    Reading { track: van, time: 1.0, x: 9.1, y: 0.3, accuracy: 2.0 },
    Reading { track: van, time: 2.0, x: 950.0, y: 0.0, accuracy: 2.0 },
    Reading { track: van, time: 3.0, x: 30.5, y: -0.2, accuracy: 2.0 },
  ])

  Console.print("accepted {report.accepted()}, rejected {report.rejected()}")
  if bank.forecast(van, 2.0) is some(soon) {
    Console.print("at time {soon.time}, x is {soon.x.to_fixed(1)} ± {soon.position_error.to_fixed(1)}")
  }
}
```
```text
accepted [0, 1, 3], rejected [2]
at time 5, x is 51.1 ± 6.2
```

Positions are on a flat plane, in any one unit, so project latitude and longitude first. Times are in seconds. A reading's `accuracy` and an estimate's errors are standard deviations along each axis. demo/main.stet is a longer example, which `stet run demo/main.stet` runs.

| Call | What it does |
|-|-|
| `add()`, `remove(track)` | Adds an object and returns its `TrackId`, or forgets one. Use an id only with its own bank, since in another it may name some other object. |
| `has(track)`, `tracks()`, `size` | Says which objects there are. |
| `update(now, readings)` | Applies a batch, as if one reading at a time. An object may have no readings in it, or several. |
| `estimate(track)`, `forecast(track, seconds)` | Gives position, velocity and their errors, at `now` or that long after. A track can be ahead of `now`, as described below. |
| `last_seen(track)` | Gives the time of the last accepted reading. A silent track coasts until you remove it. |
| `rival(track)` | Gives a `Rival`, with an `estimate` and a count of `readings`, while the track's position is in doubt. See Agreement, below. |
| `history(track)` | Gives a backward-smoothed estimate for each of the last accepted readings, and marks restarts. |
| `smoothed_at(track, time)` | Gives one for any time since that history began, even inside a gap. It's none strictly between a restart and the point before it, since nobody knows where the object was then. Each call smooths all the points after that time. |
| `closest_pass(track, x, y)` | Gives a `Pass`, with the `time` when the object was nearest to a place, its `x` and `y` then, and the `distance`. Its `since`, `until` and `restarts` say what was searched. See Closest pass, below. |

`update` returns a report, whose `accepted()`, `rejected()` and `restarted()` list positions in the batch. Its `verdicts` say why:

| Verdict | The reading |
|-|-|
| `corrected` | was inside the gate, and was blended in |
| `started`, `restarted` | began the track, as its first reading or as one surprise too many |
| `outlier` | was rejected as outside the gate |
| `late`, `early` | was rejected as older than the track's last accepted one, or as dated after `now` plus `clock_slack` |
| `invalid` | was rejected for a NaN, a number beyond ±1e15, or an accuracy under 1e-15 |
| `unknown_track` | was rejected because its track has been removed |

A reading outside the gate is a *surprise*, and its *miss* is its distance from the position that was predicted for its time. A `corrected` reading clears the count of surprises only if `gate` times its accuracy is less than the latest miss. Otherwise it's too vague to say that the surprise was wrong, so it's blended in and the count stays as it was.

The default settings suit road vehicles, in meters.

| Setting | Default | Meaning |
|-|-|-|
| `velocity_drift` | 2 | How much velocity typically changes in a second. More follows turns better, and smooths less. |
| `start_speed` | 30 | How fast a new object might be going. One that's more than `gate` times as fast keeps restarting. |
| `gate` | 4 | How many standard deviations a reading may lie from the prediction. |
| `surprises_to_restart` | 3 | How many surprises restart a track, if nothing clears the count between them. With agreement on, they have to agree. |
| `surprises_must_agree` | false | Turns agreement on. |
| `surprises_to_give_up` | 10 | With agreement on, how many surprises restart a track even though they don't agree. If it's less than `surprises_to_restart`, it acts as that. |
| `history_size` | 32 | How many accepted readings a history holds. Room for the first 32 is taken when a track is added, at 42 bytes each. A longer history grows as it fills, to between 40 and 80 bytes a reading. 0 keeps none. |
| `clock_slack` | 0 | How many seconds after `now` a reading may be dated, from 0 to 1e15, for a device whose clock runs ahead of yours. Keep it small, since a reading that's wrongly dated within it can make the track's next ones late for that long. |

While a track's last accepted reading is after `now`, because of the slack or because your clock was set back, its estimate is at that reading's time, and forecasts count from there.

**Take `now` from your own clock, and never from the readings.** The bank trusts it. If a reading is accepted under a `now` that's far in the future, its track freezes until that time, and doesn't recover by itself. Its good readings are all `late`, and its `last_seen` is after your clock's time plus `clock_slack`. To replace it, `remove` it, `add` a new track, and give the object's readings the new id. Its old history is lost.

No reading causes a panic. Your own settings and times have ranged types (see inputs.stet), and one that's out of range does, so check a number from outside with `motion.Scale.of`, `motion.Seconds.of` or `motion.Time.of`.

An estimate's errors leave out rounding, which is about 1e-16 of the largest position that went into it. After a reading at 1e15 ± 1e15, one at 12.3 ± 0.01 gives 12.25 ± 0.01.

## Agreement
By default, any three surprises restart a track, at rest on the last of them. Turn on `surprises_must_agree` if positions leap in bursts, as they do among tall buildings, if your link repeats messages, or if a restarted track should know its velocity at once.

- The first surprise begins a *rival*, a second estimate that starts as a new track would. A later surprise *agrees* if it's inside the rival's gate, and then corrects it. One that doesn't begins a new rival in its place. Both kinds add to the count.
- A reading outside the track's gate that's dated no later than the rival's last, such as a repeated message, is an `outlier` that changes nothing.
- The track restarts when its rival is made from `surprises_to_restart` readings, or when the count reaches `surprises_to_give_up`. It then becomes the rival, with its position, velocity and errors, and the history gains one point. The earlier surprises are reported as `outlier`.
- A reading inside the track's own gate never goes to the rival. Whatever clears the count ends the rival.

`rival(track)` gives the rival's estimate at `now`, or at its last reading if that's later, and how many readings it's made from. It's none if there's no rival, the id has been removed or agreement is off.

Agreement has its limits:
- Wrong readings that agree still restart a track.
- An object that's too fast for `start_speed` restarts only by giving up.
- It helps little when readings are far apart, since the gate is then wide.
- Surprises count only while their times advance. If a device's clock sticks, or one surprise is dated far ahead, the track can't restart until a reading is dated after that, or a correction ends the rival.

## Closest pass
`closest_pass(track, x, y)` says how near an object got to a place, and when. It goes by the smoothed history, as `history` gives it now, and takes the object to have moved from each point to the next in a straight line at a steady speed, however long the gap. If several passes are equally near, it gives the earliest. It's none if the id has been removed, the history is empty, or `x` or `y` is NaN or beyond ±1e15.

A `Pass` also says what was searched. `since` and `until` are the times of the history's first and last points, and `restarts` is the number of breaks in it. Every restart counts, wherever it is, unless it's the history's first point. A track's first start never counts. So when the `distance` is too far for a visit:

| The answer means | If |
|-|-|
| It never came | all the time that you care about is from `since` to `until`, and `restarts` is 0 |
| I can't say | that time begins before `since` or ends after `until`, or `restarts` is more than 0 |

`history` shows when each break was, so you can rule out those at other times. Even "it never came" goes by straight lines, as below.

- **It sees only the last `history_size` readings.** At a reading every ten seconds, the default is about five minutes, so raise it to ask about a whole day. It looks no further back than the first point, and makes no forecast past the last.
- **A straight line cuts corners when readings are far apart.** The object may then have been nearer than it says, or never where it says.
- **It draws no line across a restart,** since nobody knows how the object got there. The points on both sides count, but a pass between them is missed, and only `restarts` warns of that.

Two passes are equally near if their distances differ by no more than **0.000001** of your unit, which in meters is a thousandth of a millimeter. So an object that goes out and back along one line gets the way out. The margin has its limits:
- It's the same for any unit and any place. It covers rounding at coordinates of up to about 100 million, and beyond that rounding can still decide. In kilometers it's a millimeter, so choose a unit in which it's too small to matter.
- It's measured from the nearest pass, so the `distance` can be that much more than the least.
- A tie never makes the answer farther away than a point of the history. So if the way back has a point just where it passes the place, rounding can still give the way back.

## What's proved
These hold for every input, of the code that callers run, lanes and all. The claims are in motion.stet, report.stet, estimate.stet, passes.stet, models/plain.stet and proved.stet.

The proofs take the formulas as they're written. That those are the right formulas, and that their answers are never NaN or infinite, is only tested.

- **A batch matches the plain filter.** Every verdict and every track's filter is what the filter in models/plain.stet gives, one reading at a time, and `estimate`, `forecast` and `rival` are made from its predictions.
- **The lists match the verdicts.** `accepted()`, `rejected()` and `restarted()` have just the right positions, in order.
- **The gate protects the estimate.** A reading outside a started track's gate is rejected, unless it's reported as a restart. A rejected reading leaves every estimate, forecast, history and closest pass as it would have been without it. It can still count toward a later restart, and with agreement on, the restarted track may be made partly from it.
- **A good reading is used.** One that's valid, and neither late nor early, starts its track if it's the first, and otherwise corrects it if it's inside the gate.
- **The slack is kept to.** A reading dated after `now` plus `clock_slack` is rejected, and doesn't count as a surprise. No other is `early`.
- **Restarts come on time.** With agreement off, a track restarts exactly when its count of surprises reaches the limit, and `estimate` then has it at that reading's position, at rest. With it on, a track restarts exactly when enough surprises agree or it gives up, and a reading that's dated no later than the rival's last doesn't count. Both hold however many too-vague readings come between the surprises. Only a start, a restart or a correction that isn't too vague clears the count.
- **A rival is a new track.** To the last bit, it's what a new track would be if given only the rival's readings. So is a track that restarts from it.
- **A rival waits for its restart.** Until a track's restart is reported, its estimates, forecasts, history and closest passes are what a batch's accepted readings alone would give.
- **Tracks are independent.** A track's estimates, forecasts, history, closest passes and rival are the same to the last bit, whatever other tracks' readings are in a batch, and when another is added or removed.
- **A history has the right points.** It has one for each of the track's last `history_size` accepted readings, with starts and restarts marked. Each is the filter's state from that time, smoothed by the points after it as far as the next restart, and by none beyond. `smoothed_at` uses the same points.
- **`smoothed_at` makes no guess across a restart.** It gives nothing for a time that's strictly between a restart and the point before it, and gives an estimate for every other time since the history began. A history's points are in order of time.
- **No point of a history is nearer to a place than the closest pass is.** There's a pass whenever the history has a point and the place is in range, and never otherwise. Its `distance` is from its `x` and `y` to the place.
- **A closest pass is within 0.000001 of the nearest of the moments that were tried.** Those are the history's points, and the nearest moment on each line between two, except across a restart. Finding that moment is only tested. It's the earliest of them that's within the margin and no farther than any point, leaving out a point if the line from it comes nearer.
- **A closest pass says what was searched.** Its `since` and `until` are the times of the history's first and last points, and `restarts` counts the restarts after the first point.
- **Ids are kept straight.** A removed id finds nothing, whatever is added, removed or updated later. `tracks()` lists each track once, and `size` counts them.
- **No filter's variance goes negative,** nor any rival's, however extreme the readings.
- **Every call returns, with no panic,** given settings and times that are in range, until 2^56 tracks have been added. `stet add` reports two guards, which are on those counts of tracks. It proves the others again, which takes most of a minute the first time.

The proofs assume that memory doesn't run out, and don't cover the compiler or the processor.

## What's only tested
- That the formulas are a Kalman filter and a Rauch-Tung-Striebel smoother. That includes the gate's, and turning a filter's state into an `Estimate`. They're compared with textbook matrices, and their stated errors with simulated motion. The smoother is also compared bit for bit with the one in models/plain_smoother.stet.
- That the moment which `closest_pass` works out between two points is on their line, and is its nearest, to within rounding. It's compared with the plain bank's, and with samples along simulated routes.
- That a closest pass's time is between those of its two points, and so is never inside a break.
- That the margin covers rounding, on roads of any heading at coordinates of up to 100 million.
- That extreme settings and readings leave every estimate, rival, history and closest pass finite, in the lanes and outside them.
- That with agreement off, the answers are those from before there was such a setting, apart from `smoothed_at` just before a restart. test/fleet.sh compares a summary of them.
- That agreement keeps simulated bursts of leaps from restarting a track.
- That a surprise's miss is its distance from the forecast for its time.
- That a track whose readings all have the same accuracy never finds one of them too vague.
- That real vector instructions give the answers of the plain bank in models/plain_bank.stet. The scripts in test/ try AVX-512 and AVX2, with large fleets, long histories and extreme settings, and with agreement on and off.
- That a program which uses the package can be released. test/release.sh and slow/callers.sh try each call. A release only proves the package's claims again if the program's own proofs need them. A program that says `must not panic` is still refused if it calls `add` or `update`, since that line doesn't accept their guards.
- That ordinary readings do go through the lanes, which only matters for speed.

## Speed
These times are for one core of a shared Xeon with AVX-512. With AVX2, a batch takes 5 to 30% longer.

`stet build fleet/main.stet -o tmp/fleet && tmp/fleet` follows 20,000 vehicles for an hour, with the default settings. The package's calls take about 5.2 s, and the program peaks at 33 MB.

| Each second of the hour | Takes |
|-|-:|
| 18,000 shuffled readings, in one batch or in ten | 0.61 ms |
| The accepted, rejected and restarted lists | 0.03 ms |
| 20,000 estimates and 20,000 forecasts | 0.27 ms |
| 200 histories, and a smoothed estimate within each | 0.51 ms |

`stet build bench.stet -o tmp/bench && tmp/bench` times `update` beside the plain bank. These are nanoseconds a reading for 10,000 tracks.

| Tracks with a reading | History | Plain | Bank, AVX-512 | Bank, AVX2 |
|-|-|-:|-:|-:|
| 90%, in the order they were added | 32 | 108 | 29 | 34 |
| 90%, shuffled | 32 | 149 | 36 | 37 |
| 10%, shuffled | 32 | 142 | 32 | 36 |
| 90%, in the order they were added | 0 | 13 | 10 | 12 |
| 90%, shuffled | 0 | 28 | 13 | 15 |
| 10%, shuffled | 0 | 23 | 12 | 16 |

Most of a batch's time goes to writing histories, so set `history_size` to 0 if you don't read them. One of more than 32 readings about doubles a batch's time. A million tracks take about 1.5 GB, and 0.05 s a batch.

Agreement costs nothing for a reading that's inside the gate. With 2% outliers, it makes a batch up to 8% slower, and `tmp/bench --agree` times it. Once there are rivals, a track takes 80 bytes more. It also keeps the state of each of its last `history_size` restarts, which with the default takes from 0.3 KB for the first to 2.4 KB for them all.

Read a long history with `history`. For a day of readings a second apart, that takes 4 ms, while calling `smoothed_at` for each second takes two minutes. `closest_pass` takes about one and a half times as long as `history`, which is 6 ms for that day, and `tmp/bench --passes` times the two.
