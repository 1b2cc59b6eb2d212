import random

test "the lists are those of a plain search, however long and however mixed" (seed: u32) {
  var rng = random.new(seed)
  for share in [0.0, 0.05, 0.3, 0.95, 1.0] {
    verdicts = List.filled_by(
      [0, 63, 64, 65, 128, rng.below(300)][rng.below(6)],
      _ => if rng.chance(share) {
        Verdict.all[rng.between(2, 7)]
      } else {
        Verdict.all[rng.below(2)]
      },
    )

    all = List.filled_by(verdicts.size, position => position)
    report = Report { verdicts }
    expect report.accepted() == all.filter(at => verdicts[at].is_accepted)
    expect report.rejected() == all.filter(at => not verdicts[at].is_accepted)
    expect report.restarted() == all.filter(at => verdicts[at] == :restarted)
  }
}
