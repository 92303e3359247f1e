#!/bin/sh
# Adds the package to a new project, and releases programs there, as a user would.
#
# The package's own proofs don't show that this works. A user's release checks BedLog's methods again
# at the user's capacity, and without the package's claims.
#
# The gate doesn't run this, since it takes over a minute. Run it from the project's top.
set -eu

package=$PWD
work=$(mktemp -d)
trap 'rm -rf "$work"' EXIT

stet new "$work/logger" tool empty
cd "$work/logger"
stet add "$package" garden/soilcurve

# The examples in README.md.
release_example() {
  awk -v wanted="$1" '/^```/ { inside = $0 == "```stet" && ++count == wanted; next } inside' \
    "$package/README.md" > src/main.stet
  stet release
}
release_example 1
out/main | grep -x 'watered at 14400'
release_example 2
out/main | grep -x '48 readings'
release_example 3
out/main | grep -x 'soaked from 7200 to 18000'

# Each of BedLog's methods, at a capacity that the package's own proofs don't use.
cat > src/main.stet <<'END'
import garden/soilcurve { BedLog, Settings }

fn main() {
  var log = BedLog<100>.new(Settings { start: 0, interval: 60, tolerance: 0, watering_threshold: 30 })
  log.record(0, 200)
  log = BedLog<100>.resume(log.bytes())
  log = BedLog<100>.resume_with_state(log.bytes(), log.state())
  log.record(60, 400)
  if log.is_full() { return }
  for reading in log.history().readings() { Console.print("{reading.time}: {reading.moisture}") }
}
END
for method in $(sed -n 's/^pub fn BedLog\.\([a-z_]*\).*/\1/p' "$package/soilcurve.stet"); do
  grep -q "\.$method(" src/main.stet || { echo "this script has to call $method too"; exit 1; }
done
stet release
out/main | grep -x '60: 400'
