#!/bin/sh
# Corrects an agreement with the longest terms on 2,000 items until its films don't fit in an
# ordinary request, and then withdraws it. That takes gigabytes, so the gate leaves it out.
cd "$(dirname "$0")/.." && stet build || exit
port=${PORT:-8099}
CORRECTIONS=15 PROGRAM=tmp/main PORT=$port URL=http://127.0.0.1:$port node test/agreements.mjs
