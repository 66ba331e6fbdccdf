#!/bin/sh
# Checks a leader out of a built server that has run short of memory.
cd "$(dirname "$0")/.." || exit
exec node test/support/full.mjs "$PROGRAM"
