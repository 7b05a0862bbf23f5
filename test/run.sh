#!/bin/sh
# Runs the built program, $PROGRAM, on a log far larger than a season's, and on a full disk.
set -eu

# 300 vessels filter for 3,650 days, and are then all cleaned.
awk 'BEGIN {
  for (i = 1; i <= 300; i++) { names = names " V" i; flows = flows " V" i "=" i }
  print "vessels" names
  print "limits scale=10950000"
  for (day = 0; day < 3650; day++) print "2027-01-01 day scale=0.04 silt=0.02 biofilm=0.01 flows" flows
  print "2027-01-02 clean acid 50% scale,silt" names
}' > large.log

"$PROGRAM" large.log > out
grep -Eq '^V1 +36500 +36500 +36500 +109500$' out
grep -Eq '^whole train +1647975000 +1647975000 +1647975000 +4943925000$' out
test "$(sed '1,/^Due for cleaning/d' out)" = 'V300  scale'

# With a second limit, 201 vessels are due. Every line of that long report is compared.
echo 'limits silt=3650000' | cat large.log - | "$PROGRAM" > out
awk 'BEGIN {
  print "Estimated deposits in mg, as of 2027-01-02\n\nvessel scale silt biofilm combined"
  for (i = 1; i <= 300; i++) print "V" i, 36500 * i, 36500 * i, 36500 * i, 109500 * i
  print "whole train 1647975000 1647975000 1647975000 4943925000"
  print "\nDue for cleaning, with the limits reached:"
  for (i = 100; i < 300; i++) print "V" i, "silt"
  print "V300 scale, silt"
}' > expected
tr -s ' ' < out | diff expected -

if [ -w /dev/full ]; then
  code=0
  echo 'vessels A' | "$PROGRAM" > /dev/full 2> err || code=$?
  test "$code" = 3
  grep -q 'the output was lost' err
fi
