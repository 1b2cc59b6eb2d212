#!/bin/sh
# Adds the package to a new program, as a caller would, and releases and runs programs that use it.
# Both steps prove things again, and can refuse what `stet prove` accepts here.
set -e
package=$PWD
folder=$(mktemp -d)
trap 'rm -rf "$folder"' EXIT

cd "$folder"
stet new caller tool empty
cd caller
stet add "$package" fleet/motion > ../added

# The two that are left are on the bank's counts of tracks. No loop is left unproved.
grep -q 'has 2 unproved guards that could panic\.' ../added

# Releases the program that's on standard input. It claims nothing, so it shouldn't have to prove
# any of the package's claims again, as it would for a `proved require` on a `pub` function.
release() {
  cat > src/main.stet
  if ! stet release > ../log 2>&1 || grep -q '^Proved .* claim' ../log; then
    cat ../log
    exit 1
  fi
}

from_readme() { sed -n "/^\`\`\`$1\$/,/^\`\`\`\$/p" "$package/README.md" | grep -v '^```'; }

from_readme stet | release
out/main > ../printed
from_readme text | diff - ../printed

release <<'END'
import fleet/motion { Bank }

fn main() {
  var bank = Bank.new()
  van = bank.add()
  Console.print("{bank.has(van)}")
}
END
test "$(out/main)" = true

release <<'END'
import fleet/motion { Bank, Count, Reading, Scale, Seconds, Settings }

fn number(at: Size) -> F64 { Env.args()[at].to_float() else panic("not a number") }

fn whole(at: Size) -> Int { Env.args()[at].to_int() else panic("not a whole number") }

fn show(value: F64?) -> Text { value.map(found => found.to_fixed(0)) else "none" }

fn main() {
  var bank = Bank.new(Settings {
    velocity_drift: Scale(number(0)),
    start_speed: Scale(number(1)),
    gate: Scale(number(2)),
    surprises_to_restart: Count(whole(3)),
    surprises_must_agree: whole(4) != 0,
    surprises_to_give_up: Count(whole(5)),
    history_size: Size(whole(6)),
    clock_slack: Seconds(number(7)),
  })

  van = bank.add()
  bus = bank.add()
  Console.print("{bank.remove(bus)} {bank.has(bus)} {bank.tracks() == [van]} {bank.size}")

  // The van jumps at time 10, and its last reading leaps back.
  report = bank.update(20.0, List.filled_by(21, i => {
    x = if 10 <= i < 20 { 5000.0 } else { 0.0 }
    Reading { track: van, time: F64(i), x, y: 0.0, accuracy: 4.0 }
  }))

  Console.print("{report.accepted().size} {report.rejected()} {report.restarted()}")
  numbers = [
    bank.estimate(van)?.x,
    bank.forecast(van, 2.0)?.time,
    bank.last_seen(van),
    bank.rival(van)?.estimate.x,
    bank.history(van).map(points => F64(points.size)),
    bank.smoothed_at(van, 15.5)?.x,
    bank.closest_pass(van, 3.0, 4.0)?.distance,
  ]
  Console.print(numbers.map(show).join(" "))
}
END
out/main 2 30 4 3 1 10 100 0.5 > ../printed
diff - ../printed <<END
true false true 1
18 [10, 11, 20] [12]
5000 22 19 0 18 5000 5
END
