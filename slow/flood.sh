#!/bin/sh
# Floods the built server from six accounts, which is more than the desk can hold. It takes over a
# minute, so `stet test --scripts` leaves it out.
cd "$(dirname "$0")/.." && stet build || exit
port=${PORT:-8099}
STRANGERS=6 PROGRAM=tmp/main PORT=$port URL=http://127.0.0.1:$port exec node test/flood.mjs
