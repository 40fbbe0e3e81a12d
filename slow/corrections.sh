#!/bin/sh
# Corrects an agreement with the longest terms until that's refused, and then withdraws it: first on
# 200 films, and then on one with 500 items. That takes gigabytes, so the gate leaves it out.
cd "$(dirname "$0")/.." && stet build || exit
export PROGRAM=tmp/main PORT=${PORT:-8099}
export URL=http://127.0.0.1:$PORT
CORRECTIONS=26 IS_FULL=1 node test/agreements.mjs && CORRECTIONS=25 node test/corrections.mjs
