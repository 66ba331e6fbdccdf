#!/bin/sh
# Opens the built server's board and wall display in Chromium, on lines that go while they load.
cd "$(dirname "$0")/.." || exit
exec node test/support/half_loaded.mjs "$PROGRAM"
