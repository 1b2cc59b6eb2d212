#!/bin/sh
# Releases a program for each of the package's calls, alone and with all the others. Each is tried
# again with claims of its own, which makes its release prove the package's claims that those rest
# on. That proof sees only the code that the program reaches, so it can fail where `stet prove`
# passes here. Run this from the project's top after changing a claim or a spec function.
set -e
package=$PWD
folder=$(mktemp -d)
trap 'rm -rf "$folder"' EXIT

cd "$folder"
stet new caller tool empty > /dev/null
cd caller
stet add "$package" fleet/motion > /dev/null

cat > ../calls <<'END'
_ = bank.size
_ = bank.remove(van)
_ = bank.has(van)
_ = bank.tracks()
_ = bank.update(1.0, readings)
_ = bank.update(1.0, readings).accepted()
_ = bank.update(1.0, readings).rejected()
_ = bank.update(1.0, readings).restarted()
_ = bank.estimate(van)
_ = bank.forecast(van, 2.0)
_ = bank.last_seen(van)
_ = bank.rival(van)
_ = bank.history(van)
_ = bank.smoothed_at(van, 1.0)
_ = bank.closest_pass(van, 1.0, 2.0)
END

# Takes the settings, the claims and the calls.
try() {
  cat > src/main.stet <<END
import fleet/motion { Bank, Reading, Settings, TrackId }

fn ask(edit bank: Bank, van: TrackId, readings: [Reading]) {
  $2
  $3
}

fn main() {
  var bank = Bank.new(Settings { $1 })
  van = bank.add()
  ask(edit bank, van, [Reading { track: van, time: 0.0, x: 0.0, y: 0.0, accuracy: 4.0 }])
}
END
  if ! stet release > ../log 2>&1 || ! out/main; then
    cat src/main.stet ../log
    exit 1
  fi
}

for claims in "" "$(printf 'claim never panics\n  claim terminates')"; do
  while read -r call; do try "" "$claims" "$call"; done < ../calls

  for settings in "history_size: 0" "history_size: Env.args().size, surprises_must_agree: true"; do
    try "$settings" "$claims" "$(paste -s -d ';' ../calls)"
  done
done
