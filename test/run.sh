#!/bin/sh
# Tries the built program, $PROGRAM, with no monitors to call. Nothing listens at $URL.
set -eu

"$PROGRAM" --help | grep -q usage
"$PROGRAM" --help | grep -q -e '--max-names N .*(10 by default)'

code=0
"$PROGRAM" --monitor-a "$URL" --monitor-b "$URL" --target 250ms > out || code=$?
test "$code" = 3
grep -q '^p99: unknown' out
grep -q '^No catalog from monitor A' out
