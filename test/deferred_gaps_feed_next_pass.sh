#!/bin/sh
# Runs the built program, $PROGRAM, for two passes. The second is given what the first deferred.
set -eu

pass() {
  "$PROGRAM" --slots 1000 --next-block "$1" --incoming 100 --message-bytes 9 --capacity 100
}

printf '1510-1519\n1998-2002\n' | pass 2500 > first
grep -qx 'message 5209010001fe00000a' first

sed -n 's/^deferred //p' first | pass 2600 > second
grep -qx 'message 5209010003e6000005' second
test "$(grep -c '^deferred' second)" = 0
