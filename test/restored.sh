#!/bin/sh
# Takes the built server back to a backup, with pages open in Chromium.
cd "$(dirname "$0")/.." || exit
exec 9<test/play.sh && flock --shared 9  # See that script.
exec node test/support/restored.mjs "$PROGRAM"
