#!/bin/sh
# Runs a site of 40 leaders and 400 volunteers through the built server.
cd "$(dirname "$0")/.." || exit
exec node test/support/crowd.mjs "$PROGRAM"
