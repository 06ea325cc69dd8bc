#!/bin/sh
# Gives the built program, $PROGRAM, a long history with the most runs that it allows.
set -eu

awk 'BEGIN {
  print "run 1ms"; print "switch 1m"
  for (i = 0; i < 100000; i++) print "build b" i "\npass b" i " 9999"
  print "fail b99999"; print "pass b0 99999"
}' > hunt.txt
"$PROGRAM" hunt.txt > out
grep -q '^Next: test b[0-9]* up to ' out
if grep -qiE 'nan|inf' out; then cat out; exit 1; fi

echo 'pass b0' >> hunt.txt
code=0
"$PROGRAM" hunt.txt 2> err || code=$?
test "$code" = 1
grep -q 'more than 1,000,000,000 runs' err

# The oldest build is so unlikely to be broken that a trial there teaches nothing measurable. Its
# one pass still doesn't clear it, and just one more is asked for.
awk 'BEGIN {
  print "run 1s"; print "switch 1m"; print "build old"; print "pass old"
  for (i = 0; i < 100000; i++) print "build b" i "\nuntestable b" i
  print "build new"; print "fail new 999999999"
}' | "$PROGRAM" > out
grep -qxF 'Next: test old once.' out

# The newest build is in place and known to be broken, so more runs of it teach nothing. That holds
# however quick they are, and however many suspects' chances have to be added up.
awk 'BEGIN {
  print "run 1us"; print "switch 10h"; print "fail b69999 5"
  for (i = 0; i < 70000; i++) print "build b" i
}' | "$PROGRAM" --current b69999 > out
grep -q '^Next: test b34999 ' out

awk 'BEGIN {
  print "run 10us"; print "switch 1h"; print "build old"
  for (i = 0; i < 29998; i++) print "build b" i "\nuntestable b" i
  print "build new"; print "fail new 5"
}' | "$PROGRAM" --current new --confidence 99.9999 > out
grep -q '^Next: test old ' out

printf '%s\n' 'run 1us' 'switch 1000h' 'build old' 'build new' 'pass old' \
  'pass new 400000000' 'fail new 400000000' | "$PROGRAM" --current new > out
grep -q '^Next: test old ' out

# With a background rate: 100,000 builds, and a billion runs on a thousand of them. Those from
# b60099 on fail 21.6% of their runs, and the older ones 2%.
awk 'BEGIN {
  print "run 1s"; print "switch 1m"; print "background 2%"
  for (i = 0; i < 100000; i++) print "build b" i
  for (i = 99; i < 100000; i += 100) {
    failures = i < 60000 ? 20000 : 216000
    print "fail b" i " " failures "\npass b" i " " 1000000 - failures
  }
}' > hunt.txt
timeout 30 "$PROGRAM" hunt.txt > out
grep -q '^Next: test b600[45][0-9] ' out
grep -qxF '   1.0%  b60000' out
grep -qxF 'A broken build fails about 1 run in 5, counting the background.' out

awk 'BEGIN { for (i = 60000; i < 60099; i++) print "untestable b" i }' >> hunt.txt
timeout 30 "$PROGRAM" hunt.txt > out
grep -q '^Likely one of these (>99.9%)' out
grep -qF 'background: 12,000,000 failures in 600,000,000 runs of cleared builds.' out

# A bug that has shown on nearly a billion runs makes a broken build's failure certain, and a sound
# build fails half the time. So two failures make the older build four times as likely as the newer.
printf '%s\n' 'run 1us' 'switch 1000h' 'background 50%' 'build old' 'build new' 'fail old 2' \
  'fail new 999999998' | "$PROGRAM" --current new > out
grep -q '^Next: test old ' out
grep -qxF '  80.0%  old (or earlier)' out

# Each of 100,000 builds has a sighting, and none of a billion runs has failed.
awk 'BEGIN {
  print "run 1s"; print "switch 1m"; print "pass b99999 1000000000"
  for (i = 0; i < 100000; i++) print "build b" i "\nseen b" i
}' > hunt.txt
timeout 30 "$PROGRAM" hunt.txt > out
grep -qxF 'Likely culprit (100%): b0 (or earlier)' out
grep -qxF 'A failure was seen, but no counted run has failed yet.' out

echo 'background 2%' >> hunt.txt
timeout 30 "$PROGRAM" hunt.txt > out
grep -q '^Likely no build has the bug' out
grep -q '^Put down to the background: the failures seen on b0, b1, .*, b99999\.$' out

# Every one of 100,000 builds is out of line, and the newest by a little more than the rest.
awk 'BEGIN {
  print "run 1s"; print "switch 1m"
  for (i = 0; i < 100000; i++) {
    failures = i == 99999 ? 9001 : i % 2 ? 9000 : 1000
    print "build b" i "\nfail b" i " " failures "\npass b" i " " 10000 - failures
  }
}' > hunt.txt
timeout 30 "$PROGRAM" hunt.txt > out
grep -q '^Warning: b99999 failed 9,001 of 10,000 runs, .* failed 499,991,000 of 999,990,000\.' out
