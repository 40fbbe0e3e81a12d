#!/bin/sh
# Floods the built server from six accounts, which is more than the desk can hold, and then from
# sixteen, whose films don't fit in one request. It takes minutes, so the gate leaves it out.
cd "$(dirname "$0")/.." && stet build || exit
port=${PORT:-8099}
for count in 6 16; do
  STRANGERS=$count PROGRAM=tmp/main PORT=$port URL=http://127.0.0.1:$port node test/flood.mjs || exit
done
