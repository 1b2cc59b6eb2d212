// That removing, adding or updating other tracks changes none of a track's answers.

part of proved

pub fn remove_a_neighbor(edit bank: Bank, neighbor: TrackId, question: Question) {
  require neighbor != question.track
  claim not bank.has(neighbor)
  claim identical(answers(bank, question), answers(old bank, question))
  claim identical(bank.rival(question.track), (old bank).rival(question.track))

  _ = bank.remove(neighbor)
}

pub fn add_a_neighbor(edit bank: Bank, question: Question) {
  claim bank.size == (old bank).size + 1
  claim if (old bank).has(question.track) {
    identical(answers(bank, question), answers(old bank, question))
      and identical(bank.rival(question.track), (old bank).rival(question.track))
  }

  _ = bank.add()
}

// Applies a batch, and returns the bank that just one track's own readings would have left.
pub fn compare_own_readings(
  edit bank: Bank,
  now: Time,
  readings: [Reading],
  question: Question,
) -> Bank {
  // No other track's readings make any difference to it.
  claim identical(answers(bank, question), answers(result, question))
  claim identical(bank.rival(question.track), result.rival(question.track))

  spec first = bank.snapshot().at(question.track.slot)
  spec replay = Replay { readings, now, settings: bank.settings }
  var alone = copy bank
  _ = alone.update(now, readings.filter(reading => reading.track == question.track))
  _ = bank.update(now, readings)

  proof if (old bank).has(question.track) {
    only_own_readings_count(replay, readings.size, question.track, first.filter)
    added = points_after(replay, readings.size, question.track.slot, first.filter)
    same_points_same_answers(bank, alone, first.trail, added, question)
  } else {
    prove not bank.has(question.track) and not alone.has(question.track)
  }

  alone
}
