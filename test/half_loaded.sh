#!/bin/sh
# Opens the built server's board and wall display in Chromium, on lines that go while they load.
cd "$(dirname "$0")/.." || exit
exec 9<test/play.sh && flock --shared 9  # See that script.
exec node test/support/half_loaded.mjs "$PROGRAM"
