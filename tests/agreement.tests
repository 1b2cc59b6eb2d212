// How rivals grow, end and restart their tracks, when surprises must agree.

import ../motion { Estimate, HistoryPoint, Rival, Settings }
import ./helpers { Crowd, Fix, at_rest, fixes_at, leap, parked }

const agreeing = Settings { surprises_must_agree: true }

// Sends each x with an accuracy of 4, a second apart from time 10.
fn Crowd.leap_to(edit self, xs: [F64]) -> Text { @follow(xs.map(x => (x, 4.0))) }

// The x, the vx and their errors, to three places.
fn rounded(estimate: Estimate) -> Text {
  "{estimate.x.to_fixed(3)} ± {estimate.position_error.to_fixed(3)}"
    + " at {estimate.vx.to_fixed(3)} ± {estimate.velocity_error.to_fixed(3)}"
}

test "a burst of leaps restarts a track only if they needn't agree" {
  (surprises_must_agree, ending) = each((true, "outlier corrected"), (false, "restarted outlier"))
  var crowd = Crowd(parked(), Settings { surprises_must_agree })
  expect crowd.leap_to([1000.0, -2000.0, 3000.0, 0.0]) == "outlier outlier {ending}"
}

test "surprises that agree restart a track as a new one that's given them" {
  var crowd = Crowd(parked(), agreeing), fresh = Crowd([], agreeing)
  expect crowd.leap_to([1000.0, 1020.0, 1040.0]) == "outlier outlier restarted"
  expect rounded(crowd.estimate()) == "1039.831 ± 3.652 at 19.853 ± 3.252"
  expect fresh.leap_to([1000.0, 1020.0, 1040.0]) == "started corrected corrected"
  expect crowd.estimate() == fresh.estimate()

  points = crowd.bank.history(crowd.tracks[0]) else []
  expect points.size == 11 and points[..10].all(point => point.estimate.x == 0.0)
  expect points[10].is_start and points[10].estimate.time == 12.0
  expect rounded(points[10].estimate) == rounded(crowd.estimate())
  expect points[10]
    == HistoryPoint { ..(fresh.bank.history(fresh.tracks[0]) else [])[2], is_start: true }
}

test "a leap among surprises that agree makes them begin again" {
  var crowd = Crowd(parked(), agreeing)
  expect crowd.leap_to([1000.0, 1000.0, 5000.0, 1000.0, 1000.0, 1000.0])
    == "outlier outlier outlier outlier outlier restarted"
  expect rounded(crowd.estimate()).starts_with("1000.000 ± 3.652 ")
}

fn copies_and_stragglers() -> List<Fix> {
  fixes_at([10.0, 10.0, 10.0, 12.0], 1000.0) + fixes_at([11.0], 5000.0) + fixes_at([13.0], 1000.0)
}

test "copies and stragglers count toward neither kind of restart" {
  var crowd = Crowd(parked(), Settings { ..agreeing, surprises_to_give_up: each(3, 10) })
  expect crowd.send(13.0, copies_and_stragglers())
    == "outlier outlier outlier outlier outlier restarted"
  expect rounded(crowd.estimate()).starts_with("1000.000 ± 3.423 ")
}

test "a straggler doesn't become the latest miss" {
  var crowd = Crowd(parked(), agreeing)
  vague = Fix(12.0, 0.0, accuracy: 500.0)
  fixes =
    fixes_at([11.0], 1000.0) + fixes_at([10.0], 5000.0) + [vague] + fixes_at([13.0, 14.0], 1000.0)
  expect crowd.send(14.0, fixes) == "outlier outlier corrected outlier restarted"
}

test "vague corrections don't stop surprises from agreeing" {
  var crowd = Crowd(parked(), agreeing)
  expect crowd.follow([leap, (500.0, 500.0), leap, (500.0, 500.0), leap])
    == "outlier corrected outlier corrected restarted"
  expect crowd.estimate().x == 1000.0 and crowd.estimate().vx == 0.0
  expect crowd.estimate().position_error.to_fixed(3) == "3.716"
}

test "a track gives up on surprises that never agree, though not before it could restart" {
  (surprises_to_give_up, count) = each((agreeing.surprises_to_give_up, 10), (1, 3))
  var crowd = Crowd(parked(), Settings { ..agreeing, surprises_to_give_up })
  xs = List.filled_by(count, i => if i % 2 == 0 { 1000.0 } else { -1000.0 })
  expect crowd.leap_to(xs) == "outlier ".repeat(count - 1) + "restarted"
  expect crowd.estimate() == at_rest(F64(9 + count), xs[count - 1])
}

test "a track that gives up becomes its rival too" {
  var crowd = Crowd(parked(), Settings { ..agreeing, surprises_to_give_up: 4 })
  expect crowd.leap_to([1000.0, 1000.0, -1000.0, -1000.0]) == "outlier outlier outlier restarted"
  expect rounded(crowd.estimate()).starts_with("-1000.000 ± 3.966 ")
}

test "an object that's too fast for a new track restarts only by giving up" {
  var crowd = Crowd(parked(), agreeing)
  expect crowd.leap_to(List.filled_by(10, i => 1000.0 + 200.0 * F64(i)))
    == "outlier ".repeat(9) + "restarted"
}

test "a burst leaves a rival at its last leap, until a good reading ends it" {
  var crowd = Crowd(parked(), agreeing)
  expect crowd.rival() is none
  _ = crowd.leap_to([1000.0, -2000.0, 3000.0])
  expect crowd.estimate().x == 0.0
  expect crowd.rival() == Rival { estimate: at_rest(12.0, 3000.0), readings: 1 }
  expect crowd.send(13.0, fixes_at([13.0], 0.0)) == "corrected" and crowd.rival() is none
}

test "with agreement off, there's never a rival" {
  var crowd = Crowd(parked())
  _ = crowd.leap_to([1000.0, -2000.0, 3000.0, 0.0].first_items(each(1..=4)))
  expect crowd.rival() is none
}

test "a rival learns a velocity, coasts to now, and ends at the restart" {
  var crowd = Crowd(parked(), agreeing)
  _ = crowd.leap_to([1000.0, 1020.0])
  expect crowd.rival() is some(rival)
    and rival.readings == 2
    and (rival.estimate.x.to_fixed(3), rival.estimate.vx.to_fixed(3)) == ("1019.657", "19.329")

  _ = crowd.bank.update(12.0, [])
  expect crowd.rival() is some(rival)
    and (rival.estimate.time, rival.estimate.x.to_fixed(2)) == (12.0, "1038.99")
  expect crowd.send(12.0, fixes_at([12.0], 1040.0)) == "restarted" and crowd.rival() is none
}

test "a rival counts only the latest surprises that agree" {
  count = each(1..=5)
  var crowd = Crowd(parked(), agreeing)
  _ = crowd.leap_to([1000.0, 1000.0, 5000.0, 1000.0, 1000.0].first_items(count))
  expect crowd.rival()?.readings == [1, 2, 1, 1, 2][count - 1]
}

test "a rival doesn't count copies or stragglers" {
  count = each(1..=5)
  var crowd = Crowd(parked(), Settings { ..agreeing, surprises_to_give_up: each(3, 10) })
  _ = crowd.send(12.0, copies_and_stragglers().first_items(count))
  expect crowd.rival()?.readings == [1, 1, 1, 2, 2][count - 1]
}

test "a sharp correction ends the rival, and the next surprise begins another" {
  var crowd = Crowd(parked(), agreeing)
  expect crowd.leap_to([1000.0, 1000.0, 0.0, 1000.0]) == "outlier outlier corrected outlier"
  expect crowd.rival() == Rival { estimate: at_rest(13.0, 1000.0), readings: 1 }
}

test "vague, late, early and invalid readings leave the rival as it was" {
  (fix, verdict) = each(
    (Fix(11.0, 1000.0, accuracy: 500.0), "corrected"),
    (Fix(8.0, 1000.0), "late"),
    (Fix(12.0, 1000.0), "early"),
    (Fix(11.0, 1000.0, accuracy: 0.0), "invalid"),
  )

  var crowd = Crowd(parked(), agreeing)
  _ = crowd.send(11.0, fixes_at([10.0], 1000.0))
  before = crowd.rival()
  expect before is not none and crowd.send(11.0, [fix]) == verdict and crowd.rival() == before
}

test "a surprise agrees just if it's inside the rival's gate" {
  (x, expected) = each((1122.0, (2, "1119.909")), (1123.0, (1, "1123.000")))
  var crowd = Crowd(parked(), agreeing)
  expect crowd.leap_to([1000.0, x]) == "outlier outlier"
  expect crowd.rival() is some(rival) and (rival.readings, rival.estimate.x.to_fixed(3)) == expected
}

test "a rival can be ahead of now, and goes with its track" {
  var crowd = Crowd(parked(), Settings { ..agreeing, clock_slack: 2.0 })
  expect crowd.send(10.0, fixes_at([12.0], 1000.0)) == "outlier" and crowd.estimate().time == 10.0
  expect crowd.rival() == Rival { estimate: at_rest(12.0, 1000.0), readings: 1 }

  removed = crowd.tracks
  for track in removed { expect crowd.bank.remove(track) }
  crowd.tracks = removed.map(_ => crowd.bank.add())
  expect crowd.rival() is none and removed.all(track => crowd.bank.rival(track) is none)
  expect crowd.send(10.0, fixes_at([10.0], 0.0)) == "started" and crowd.rival() is none
}

test "a rival that's dated ahead holds off a restart until its time has passed" {
  var crowd = Crowd(parked(), Settings { ..agreeing, clock_slack: 20.0, surprises_to_give_up: 4 })
  expect crowd.send(10.0, fixes_at([20.0], -5000.0)) == "outlier"
  expect crowd.leap_to(List.filled(14, 5000.0)) == "outlier ".repeat(13) + "restarted"
}
