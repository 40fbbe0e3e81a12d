#!/bin/sh
# Clears all that one student's allowance can hold, first as the most requests and then as the
# largest films. Filling those takes minutes, so the gate leaves it out.
cd "$(dirname "$0")/.." && stet build || exit
port=${PORT:-8099}
for shape in '"films": 4, "items": 1, "requests": 498' '"films": 2, "items": 500, "requests": 499'; do
  SHAPES="[{ $shape }]" SECONDS_ALLOWED=30 PROGRAM=tmp/main PORT=$port URL=http://127.0.0.1:$port node test/ready.mjs || exit
done
