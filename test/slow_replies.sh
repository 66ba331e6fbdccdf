#!/bin/sh
# Stops Ann while replies are slow, in Chromium: by a check-out, and by the end of her pass.
cd "$(dirname "$0")/.." || exit
exec 9<test/play.sh && flock --shared 9  # See that script.
node test/support/slow_replies.mjs "$PROGRAM" check_out &
node test/support/slow_replies.mjs "$PROGRAM" end
ended=$?
wait $! && exit $ended
