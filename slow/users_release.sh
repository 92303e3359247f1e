#!/bin/sh
# Adds the package to a new project, and releases programs there, as a user would.
#
# The package's own proofs don't show that this works. A user's release checks BedLog's methods again
# at the user's capacity, and without the package's claims.
#
# The gate doesn't run this, since it takes over a minute. Run it from the project's top.
set -eu

package=$PWD
work=$(mktemp -d)
trap 'rm -rf "$work"' EXIT

stet new "$work/logger" tool empty
cd "$work/logger"
stet add "$package" garden/soilcurve

# Prints the nth block of README.md that's in this language.
block() {
  awk -v fence="\`\`\`$1" -v wanted="$2" \
    '/^```/ { inside = $0 == fence && ++count == wanted; next } inside' "$package/README.md"
}

# Each example in README.md prints just what's shown after it.
for example in 1 2 3; do
  block stet $example > src/main.stet
  stet release
  out/main > "$work/printed"
  block text $example | diff - "$work/printed"
done

# Each of BedLog's methods, at a capacity that the package's own proofs don't use.
cat > src/main.stet <<'END'
import garden/soilcurve { BedLog, Settings }

fn main() {
  var log = BedLog<100>.new(Settings { start: 0, interval: 60, tolerance: 0, watering_threshold: 30 })
  log.record(0, 200)
  log = BedLog<100>.resume(log.bytes())
  log = BedLog<100>.resume_with_state(log.bytes(), log.state())
  log.record(60, 400)
  if log.is_full() { return }
  for reading in log.history().readings() { Console.print("{reading.time}: {reading.moisture}") }
}
END
for method in $(sed -n 's/^pub fn BedLog\.\([a-z_]*\).*/\1/p' "$package/soilcurve.stet"); do
  grep -q "\.$method(" src/main.stet || { echo "this script has to call $method too"; exit 1; }
done
stet release
out/main | grep -x '60: 400'
