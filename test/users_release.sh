#!/bin/sh
# Adds the package to a new project, and releases a program there, as a user would.
#
# The package's own proofs don't show that this works. A user's release checks BedLog's methods again
# at the user's capacity, and without the package's claims.
set -eu

package=$PWD
work=$(mktemp -d)
trap 'rm -rf "$work"' EXIT

stet new "$work/logger" tool empty
cd "$work/logger"
stet add "$package" garden/soilcurve

# The example in README.md.
sed -n '/^```stet$/,/^```$/p' "$package/README.md" | sed '/^```/d' > src/main.stet
stet release
out/main | grep -x 'watered at 14400'
