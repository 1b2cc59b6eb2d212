# motion
The positions that vehicles and robots report jitter, skip and sometimes leap across the map. This Stet package turns them into steady tracks, for thousands of objects at once. It keeps a Kalman filter for each object, which is a running estimate of its position and velocity, and of how uncertain they are. You can then ask where an object is, where it's going and where it has been.

## Getting started
Add the package with `stet add PATH/TO/THIS/FOLDER fleet/motion`. Make a `Bank`, add a track for each object, and pass it the readings in batches.

```stet
import fleet/motion { Bank, Reading, Settings }

fn main() {
  var bank = Bank.new(Settings { history_size: 100 })
  van = bank.add()

  // The first argument is the time now, by your own clock.
  report = bank.update(3.0, [
    Reading { track: van, time: 0.0, x: 0.4, y: 0.0, accuracy: 2.0 },
    Reading { track: van, time: 1.0, x: 9.1, y: 0.3, accuracy: 2.0 },
    Reading { track: van, time: 2.0, x: 950.0, y: 0.0, accuracy: 2.0 },
    Reading { track: van, time: 3.0, x: 30.5, y: -0.2, accuracy: 2.0 },
  ])

  Console.print("accepted {report.accepted()}, rejected {report.rejected()}")
  if bank.forecast(van, 2.0) is some(soon) {
    Console.print("at time {soon.time}, x is {soon.x.to_fixed(1)} ± {soon.position_error.to_fixed(1)}")
  }
}
```
The leap to 950 is rejected, and the forecast follows the other three readings:
```text
accepted [0, 1, 3], rejected [2]
at time 5, x is 51.1 ± 6.2
```

Positions are on a flat plane, in any one unit, so project latitude and longitude first. Times are in seconds. A reading's `accuracy` and an estimate's errors are standard deviations along each axis. For a longer example, try `stet run demo/main.stet`.

Two jobs are left to you:
- **Take `now` from your own clock, and never from the readings.** If a reading is accepted under a `now` that's far in the future, its track rejects every good reading until then. You can spot such a track by its `last_seen`, and have to remove it and add a new one.
- **Drop repeated messages, even with [agreement](#agreement) on.** Each accepted copy counts as a new reading, so copies make an estimate too sure of itself, and fill its history.

## What you can ask
| Call | What it gives |
|-|-|
| `estimate(track)` | Position, velocity and their errors at `now`, or at the last accepted reading if that's later. A silent track coasts until you `remove` it. |
| `forecast(track, seconds)` | The same, that long after the estimate. |
| `last_seen(track)` | The time of the last accepted reading. |
| `history(track)` | A point for each of the last accepted readings, smoothed by the readings after it, with restarts marked. |
| `smoothed_at(track, time)` | A smoothed estimate for a time since that history began, even inside a gap. |
| `closest_pass(track, x, y)` | When that history [came nearest to a place](#closest-passes). |
| `has(track)`, `tracks()`, `size` | Which tracks there are. |

Use a track's id only with its own bank, since in another it may name some other object.

## What happens to a reading
A batch is applied as if one reading at a time, and may have any number for each track. Each is compared with where its track was predicted to be. If it's close enough, or *inside the gate*, it's blended in. Otherwise it's a *surprise*, and is rejected. By default, the third surprise means that the object really has jumped, so its track *restarts* there, at rest.

A reading inside the gate clears the count of surprises, unless it's too *vague* to show that they were wrong. It's too vague if `gate` times its accuracy is at least the distance by which the latest surprise missed.

A restart leaves a *break* in the history, since nobody knows how the object got there. Nothing is smoothed across a break, and `smoothed_at` gives nothing for a time strictly inside one.

A report's `accepted()`, `rejected()` and `restarted()` list positions in the batch, and its `verdicts` say why.

| Verdict | The reading |
|-|-|
| `corrected` | was blended in |
| `started`, `restarted` | began the track, as its first reading or as one surprise too many |
| `outlier` | was rejected as outside the gate |
| `late`, `early` | was rejected as older than the track's last accepted one, or as dated after `now` plus `clock_slack` |
| `invalid` | was rejected for a NaN, a number beyond ±1e15, or an accuracy under 1e-15 |
| `unknown_track` | was rejected because its track has been removed |

## Settings
The defaults suit road vehicles, in meters.

| Setting | Default | Meaning |
|-|-|-|
| `velocity_drift` | 2 | How much velocity typically changes in a second. More follows turns better, and smooths less. |
| `start_speed` | 30 | How fast a new object might be going. One that's more than `gate` times as fast keeps restarting. |
| `gate` | 4 | How many standard deviations a reading may lie from the prediction. |
| `history_size` | 32 | How many accepted readings a history holds. 0 keeps none. |
| `clock_slack` | 0 | How many seconds after `now` a reading may be dated. Keep it small, since a wrongly dated reading can make the next ones late for that long. |
| `surprises_to_restart` | 3 | How many surprises restart a track. |
| `surprises_must_agree` | false | Whether agreement is on. |
| `surprises_to_give_up` | 10 | With agreement on, how many surprises restart a track even if they don't agree. Less than `surprises_to_restart` acts as that. |

A setting or a time of your own that's out of range causes a panic, so check a number from outside with `motion.Scale.of`, `motion.Seconds.of` or `motion.Time.of`. The ranges are in inputs.stet.

## Agreement
Turn on `surprises_must_agree` if positions leap in bursts, as they do among tall buildings, or if a restarted track should know its velocity at once.

The first surprise then begins a *rival*, a second estimate that starts as a new track would. A later surprise *agrees* if it's inside the rival's gate, and corrects it. One that doesn't agree begins a new rival. The track restarts by becoming its rival, once that's made from `surprises_to_restart` readings, or the count of all its surprises reaches `surprises_to_give_up`. Whatever clears the count ends the rival. While there is one, `rival(track)` gives its `estimate` and its number of `readings`.

Wrong readings that agree still restart a track, and an object that's too fast for `start_speed` restarts only by giving up. A surprise is ignored unless it's dated after the rival's last, so a track can't restart while its device's clock is stuck.

## Closest passes
`closest_pass` takes an object to have moved straight and steadily between the points of its history, so it cuts corners when they're far apart. The `Pass` that it returns has the `time` when the object was nearest to the place, its `x` and `y` then, and the `distance`.

It only searches the history, so raise `history_size` to ask about a whole day. It draws no line across a break. A pass's `since` and `until` are the times of the history's ends, and `restarts` counts its breaks. So a large distance means that the object never came only if those times cover all that you care about, and `restarts` is 0.

Passes within 0.000001 of the nearest are a tie. The earliest wins, unless it's farther away than a point of the history.

A pass's time needn't be the arrival of a van that stops, and can be any time during its stay. A pass also has no error of its own, so ask `smoothed_at` for the error at its time.

## Where a track can go wrong
- Vague readings can pull a track through a jump with no restart, and it may overshoot. Surprises don't expire while readings are vague, so leaps that are hours apart can add up to a restart.
- When readings are far apart, the gate is wide. A leap can then be accepted and become part of the route, even with agreement on.
- An estimate's errors leave out rounding, which is about 1e-16 of the largest position that went into it.

## Speed and memory
The bank steps eight filters at a time, in SIMD lanes. These times are for 20,000 vehicles with the default settings, on one core of a shared Xeon with AVX-512. With AVX2, a batch takes 5 to 30% longer. To measure your own machine, run `stet build fleet/main.stet -o tmp/fleet && tmp/fleet`.

| Work | Takes |
|-|-:|
| A batch of 18,000 shuffled readings | 0.61 ms |
| 20,000 estimates and 20,000 forecasts | 0.27 ms |
| 200 histories, and a smoothed estimate within each | 0.51 ms |

A million tracks take about 1.5 GB. Agreement makes a batch up to 8% slower, and adds up to 2.5 KB to a track that keeps restarting. Most of a batch's time goes to writing histories, so set `history_size` to 0 if you don't read them.

Histories of more than 32 readings about double a batch's time, and grow as they fill, to between 40 and 90 bytes a reading. With very long ones, an occasional batch stalls for a second or more as they grow.

For a day of readings a second apart, `history` takes 4 ms and `closest_pass` 6 ms. Calling `smoothed_at` for each second would take two minutes, since each call smooths all the later points.

## What's proved
These hold for every input, of the code that you run. The proofs take the formulas as they're written, assume that memory doesn't run out, and don't cover the compiler or the processor. Each line names the files that have its claims.

- **A batch matches a plain filter** that takes one reading at a time, in every verdict, estimate, forecast and rival. The report's lists match its verdicts. (motion.stet, report.stet)
- **A good reading is used, and a bad one moves nothing.** A valid reading that's on time starts its track, or corrects it if it's inside the gate. One outside the gate is rejected, unless it's reported as a restart. A rejected reading changes no estimate, forecast, history or pass, though a surprise can count toward a later restart. A reading that's dated after the slack is rejected, and is no surprise. (laws/readings.stet)
- **A track restarts exactly when described above,** however many vague readings come between its surprises. (laws/restarts.stet, models/plain.stet)
- **A rival is what a new track would be** if given only its readings, to the last bit. It changes none of its track's answers until the restart is reported. (laws/rivals.stet)
- **Tracks are independent.** Adding or removing another, or sending it readings, changes none of a track's answers. (laws/neighbors.stet)
- **A removed id finds nothing,** whatever happens later, and `tracks()` lists each track once. (laws/ids.stet, motion.stet)
- **A history has the right points,** in order of time, and none is smoothed across a break. `smoothed_at` answers for every time since the history began, except inside a break. (motion.stet, laws/past.stet)
- **No point of a history is nearer than its closest pass.** The pass is within 0.000001 of the nearest of the moments that were tried, and its `since`, `until` and `restarts` are right. (motion.stet, passes.stet)
- **No filter's variance goes negative,** however extreme the readings. (models/plain.stet)
- **Every call returns without a panic,** whatever the readings, given settings and times that are in range, until 2^56 tracks have been added. The two guards that `stet add` reports are on those counts. (motion.stet, laws/ids.stet)

## What's only tested
- The formulas are compared with a textbook's Kalman filter and Rauch-Tung-Striebel smoother, and their stated errors with simulated motion. That includes the gate, and the distance by which a surprise missed.
- Only tests show that `closest_pass` finds the nearest moment between two points, that its time is between theirs, and that its margin for ties covers rounding at coordinates of up to 100 million.
- Extreme settings and readings are tried, to see that no answer is NaN or infinite.
- Simulations show that agreement withstands bursts of leaps, and that readings which all have the same accuracy are never too vague.
- Scripts compare real AVX-512 and AVX2 builds with a plain bank, and release programs that make each call. A program that says `must not panic` is refused if it calls `add` or `update`, since that line doesn't accept their guards.

To work on the package itself, start with AGENTS.md, which says what each file is for.
