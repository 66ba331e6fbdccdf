#!/bin/sh
# Fills the log of a built server twice over, with the longest names.
cd "$(dirname "$0")/.." || exit
exec node test/support/full_log.mjs "$PROGRAM" longest
