#!/bin/sh
# Runs test/largest_play.mjs with 30 entrances and exits in every scene but the last, which takes
# about two minutes. Run `stet build` first.
cd "$(dirname "$0")/.." || exit
port=${PORT:-18080}
PROGRAM=tmp/main PORT=$port URL=http://127.0.0.1:$port STAGED_SCENES=119 exec node test/largest_play.mjs
