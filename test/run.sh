#!/bin/sh
# Runs the built program, $PROGRAM, with the real C library. It runs in an empty folder.
set -eu

printf 'run 1s\nswitch 1m\nbuild a\nbuild b\nfail b\n' > hunt.txt
"$PROGRAM" hunt.txt > out
grep -q '^Next: test a ' out

# After one failure, a broken build would pass four times with a chance of 128/1155.
echo 'pass a 4' >> hunt.txt
"$PROGRAM" --confidence 90 < hunt.txt > out
grep -qxF 'Likely culprit (90.0%): b' out

code=0
"$PROGRAM" missing 2> err || code=$?
test "$code" = 2
grep -q 'no such file or folder' err

code=0
"$PROGRAM" hunt.txt > /dev/full 2> err || code=$?
test "$code" = 3

"$PROGRAM" --help > out
grep -q usage out
grep -q 'seen BUILD' out
