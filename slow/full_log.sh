#!/bin/sh
# Does what test/full_log.sh does with shorter names, which takes minutes. Run `stet build` first.
cd "$(dirname "$0")/.." || exit
for names in ordinary shortest; do
  node test/support/full_log.mjs "${PROGRAM:-tmp/main}" "$names" || exit
done
