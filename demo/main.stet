// Follows a van that drives east at 10 meters a second. Its receiver jitters, leaps once and goes
// quiet in a tunnel, and is then moved to a bus that's parked across town.

import motion { Bank, Estimate, Reading, TrackId }
import random

const accuracy = 3.0

fn true_x(second: Int) -> F64 {
  if second < 15 { 10.0 * F64(second) } else { 2000.0 }
}

fn receive(edit rng: random.Rng, track: TrackId, second: Int) -> List<Reading> {
  if 8 <= second <= 10 { return [] }
  leap = if second == 5 { 700.0 } else { 0.0 }
  x = true_x(second) + leap + accuracy * rng.normal()
  [Reading { track, time: F64(second), x, y: accuracy * rng.normal(), accuracy }]
}

fn column(number: F64) -> Text { number.to_fixed(1).pad_start(9) }

fn describe(estimate: Estimate?) -> Text {
  found = estimate else return "none".pad_start(16)
  "{column(found.x)} ±{found.position_error.to_fixed(1).pad_start(5)}"
}

fn main() {
  var rng = random.new(3), bank = Bank.new(), rows = List<Text>()
  van = bank.add()
  for second in 0..22 {
    readings = receive(edit rng, van, second)
    report = bank.update(F64(second), readings)
    outcome = if readings.is_empty() {
      ""
    } else {
      "{column(readings[0].x)}  {report.verdicts[0].name}"
    }

    rows.push("{column(true_x(second))}{outcome.pad_end(20)}{describe(bank.estimate(van))}")
  }

  Console.print("time   true x  reading  verdict     live estimate        smoothed")
  for second, row in rows {
    Console.print("{second.text().pad_start(4)}{row}{describe(bank.smoothed_at(van, F64(second)))}")
  }

  Console.print("Forecast for 3 seconds later: {describe(bank.forecast(van, 3.0)).trim()}")
}
