// Works out a track's smoothed history from its trail.
//
// A Rewind gives the states that the filter had, and the smoother walks back through them.

part proofs/history

import cpu/simd512
import ./estimate { Estimate }
import ./inputs { Settings }
import ./kalman { State }
import ./rewind { Rewind, stretches_in }
import ./smoother
import ./trails { Trail }

pub data HistoryPoint {
  estimate: Estimate,
  // The track started or restarted here, so don't join this point to the one before it.
  is_start: Bool,
}

// The smoothed state at the point that's this many before a trail's newest. Nothing is blended in
// from the far side of a start.
pub spec fn smoothed(trail: Trail, back: Int, settings: Settings) -> State {
  decreases back
  claim identical(result.time, trail.point(back, settings).state.time)

  state = trail.point(back, settings).state
  if back <= 0 or trail.point(back - 1, settings).is_start { return state }
  smoother.smoothed(state, smoothed(trail, back - 1, settings), settings)
}

pub spec fn history_point(trail: Trail, back: Int, settings: Settings) -> HistoryPoint {
  HistoryPoint {
    estimate: estimate.of_state(smoothed(trail, back, settings)),
    is_start: trail.point(back, settings).is_start,
  }
}

// The estimate for a time, from the newest point that isn't after it, looking from `back` on. If
// there's no next point, it's just a forecast. If the next is a start, there's none but at the
// point's own time.
pub spec fn estimate_at(trail: Trail, time: F64, back: Int, settings: Settings) -> Estimate? {
  decreases trail.count() - back

  if back >= trail.count() { return none }
  point = trail.point(back, settings)
  if not point.state.time <= time { return estimate_at(trail, time, back + 1, settings) }

  if back > 0 and trail.point(back - 1, settings).is_start and point.state.time < time {
    return none
  }

  state = point.state.predicted(time, settings)
  if back <= 0 or trail.point(back - 1, settings).is_start { return estimate.of_state(state) }
  estimate.of_state(smoother.smoothed(state, smoothed(trail, back - 1, settings), settings))
}

// What comes after a point: nothing, a restart, or a point that it's linked to. That point's
// smoothed state is passed beside this as `later`, since holding it in here makes smoothing a tenth
// slower.
type Next = nothing | restart | linked

// Smooths a point, which then becomes `next` and `later` for the one before it.
inline fn smooth(rewind: Rewind, back: Int, edit next: Next, edit later: State) {
  if next == :linked {
    later = rewind.link_to_next(back).follow(rewind.state(back), later)
  } else {
    later = rewind.state(back)
  }

  next = if rewind.is_start(back) { :restart } else { :linked }
}

internal simd fn points(trail: Trail, settings: Settings) -> List<HistoryPoint> {
  proved require trail.is_well_formed()
  claim result.size == trail.count()
  claim every back in 0..result.size {
    identical(result[result.size - 1 - back], history_point(trail, back, settings))
  }

  simd512.enable()
  trail.prefetch()
  size = trail.size()
  var found =
    List.filled(size, HistoryPoint { estimate: estimate.of_state(State {}), is_start: false })

  var rewind = Rewind.new(), next = Next.nothing, later = State {}
  for done in 0..stretches_in(trail) {
    invariant rewind.is_in(trail, settings) and rewind.replayed() == done
    invariant is_next(next, later, trail, rewind.to, settings)

    rewind.replay_older(trail, settings)
    for back in rewind.from..rewind.to {
      invariant is_next(next, later, trail, back, settings)
        and has_newest(found, back, trail, settings)

      proof rewind.has_point(back, trail, settings)
      smooth(rewind, back, edit next, edit later)
      prove identical(later, smoothed(trail, back, settings))
      found[size - 1 - back] = HistoryPoint {
        estimate: estimate.of_state(later),
        is_start: rewind.is_start(back),
      }
    }
  }

  found
}

internal simd fn smoothed_at(trail: Trail, time: F64, settings: Settings) -> Estimate? {
  proved require trail.is_well_formed()
  claim identical(result, estimate_at(trail, time, 0, settings))

  spec answer = estimate_at(trail, time, 0, settings)
  simd512.enable()
  trail.prefetch()
  var rewind = Rewind.new(), next = Next.nothing, later = State {}
  for done in 0..stretches_in(trail) {
    invariant rewind.is_in(trail, settings) and rewind.replayed() == done
    invariant is_next(next, later, trail, rewind.to, settings)
    invariant identical(estimate_at(trail, time, rewind.to, settings), answer)

    rewind.replay_older(trail, settings)
    for back in rewind.from..rewind.to {
      invariant is_next(next, later, trail, back, settings)
      invariant identical(estimate_at(trail, time, back, settings), answer)

      proof rewind.has_point(back, trail, settings)
      if rewind.state(back).time <= time {
        return estimate_after(rewind.state(back), next, later, time, settings)
      }

      smooth(rewind, back, edit next, edit later)
    }
  }

  none
}

// The estimate for a time from a point's own until the next's. It treats that time as one more
// point, which had no reading.
inline fn estimate_after(
  point: State,
  next: Next,
  later: State,
  time: F64,
  settings: Settings,
) -> Estimate? {
  state = point.predicted(time, settings)
  match next {
    :linked => estimate.of_state(smoother.smoothed(state, later, settings))
    // Nobody knows how the object got to a restart.
    :restart if point.time < time => none
    :restart | :nothing => estimate.of_state(state)
  }
}
