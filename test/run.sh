#!/bin/sh
# Tests the output and exit codes of the built program, $PROGRAM. It runs in an empty folder.
set -e

printf 'unhopeful = un- hope -ful\n' > words.txt
"$PROGRAM" words.txt > out
grep -q unhopeful out

code=0
echo 'hopeful = hope ful' | "$PROGRAM" > out 2> err || code=$?
test "$code" = 1
test ! -s out
grep -q "line 1: 'hope' and 'ful' can't both be the base" err

"$PROGRAM" --help | grep -q usage
