// Replays a trail's points from the newest back, a stretch at a time.

part stretch, proofs/stretch

import cpu/simd512
import ./cursors { notes_per_segment, points_per_segment }
import ./inputs { Settings }
import ./kalman { State }
import ./rows { Lane, Row, StateRows, has_lane, lanes, with_lane }
import ./smoother { Link }
import ./trails { Note, Point, Segment, Trail }

// Give every call the same trail and settings.
pub type Rewind {
  stretch: Stretch = Stretch {},
  // The stretch has the points that are `from..to` before the newest.
  pub readonly from: Int = 0,
  pub readonly to: Int = 0,
  // Where lane 0's last point would be. That's before `from` if its segment isn't complete.
  origin: Int = 0,
  // How many segments are newer than the next stretch.
  segments: Size = 0,
  // How many starts those have. They're only counted if the trail keeps their states.
  starts: Int = 0,
}

pub inline fn Rewind.new() -> Rewind { Rewind {} }

// How many stretches a trail's history takes.
internal inline fn stretches_in(trail: Trail) -> Int {
  proved require trail.is_well_formed()

  if trail.size() == 0 { 0 } else { oldest_age(trail) / lanes + 1 }
}

// How many segments before the newest the history's first point is.
inline fn oldest_age(trail: Trail) -> Int {
  proved require trail.is_well_formed()

  max(trail.size() - trail.newest_size(), 0).ceil_div(points_per_segment)
}

// Moves on to the next stretch, which there has to be.
internal inline fn Rewind.replay_older(edit self, trail: Trail, settings: Settings) {
  proved require @is_in(trail, settings) and @to < trail.count()
  claim @is_in(trail, settings) and @from == old @to and @replayed() == (old self).replayed() + 1

  @stretch.replay(trail, @segments, edit @starts, settings)
  @origin = (@segments - 1) * points_per_segment + trail.newest_size()
  @from = @to
  @to = min(@origin + lanes * points_per_segment, trail.size())
  @segments += lanes
}

// Where the stretch has the point that's this many before the newest.
inline fn Rewind.place(self, back: Int) -> (Step, Lane) {
  proved require @holds(back)

  offset = u8(back - @origin)
  (notes_per_segment - offset % points_per_segment, offset / points_per_segment)
}

// The filter's state at that point.
internal inline fn Rewind.state(self, back: Int) -> State {
  proved require @holds(back)

  (step, lane) = @place(back)
  @stretch.state(step, lane)
}

internal inline fn Rewind.is_start(self, back: Int) -> Bool {
  proved require @holds(back)

  (step, lane) = @place(back)
  @stretch.is_start(step, lane)
}

// It means nothing if there's no next point, or that's a start.
internal inline fn Rewind.link_to_next(self, back: Int) -> Link {
  proved require @holds(back)

  (step, lane) = @place(back)
  @stretch.link(step, lane)
}

// How many stretches it has been through.
pub spec fn Rewind.replayed(self) -> Int { @segments / lanes }

pub spec fn Rewind.holds(self, back: Int) -> Bool {
  0 <= back - @origin < lanes * points_per_segment
}

// It has replayed nothing yet, or its stretch is the trail's from `from` to `to`.
pub spec fn Rewind.is_in(self, trail: Trail, settings: Settings) -> Bool {
  trail.is_well_formed()
    and @segments % lanes == 0
    and if @segments < lanes {
      (@segments, @to, @starts) == (0, 0, 0)
    } else {
      @origin == back_of(trail, @segments - lanes, notes_per_segment)
        and @from == max(@origin, 0)
        and @to == min(@origin + lanes * points_per_segment, trail.count())
        and @stretch.is_replay_of(trail, @segments - lanes, @starts, settings)
    }
}

// So each of those points reads as the trail's.
internal proof fn Rewind.has_point(self, back: Int, trail: Trail, settings: Settings) {
  spec point = trail.point(back, settings)
  spec prediction = point.state.predicted(trail.point(back - 1, settings).state.time, settings)

  require @is_in(trail, settings) and 0 <= @from <= back < @to

  claim identical(@state(back), point.state) and @is_start(back) == point.is_start
  claim back == 0
    or trail.is_start(back - 1)
    or identical(@link_to_next(back), smoother.link(point.state, prediction, settings))

  (step, lane) = @place(back)
  age = @segments - lanes + lane
  prove back == back_of(trail, age, step) and step < points_in(trail, age)
  prove lane < lanes_from(trail, @segments - lanes)
}
