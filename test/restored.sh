#!/bin/sh
# Takes the built server back to a backup, with pages open in Chromium.
cd "$(dirname "$0")/.." || exit
exec node test/support/restored.mjs "$PROGRAM"
