#!/bin/sh
# Checks that the built program, $PROGRAM, explains itself and refuses a missing round file.
set -e

"$PROGRAM" --help | grep -q ROUND_FILE

code=0
"$PROGRAM" missing.json 2> err || code=$?
test "$code" = 2
grep -q missing.json err
