#!/bin/sh
# Runs the built program, $PROGRAM, on a log far larger than a season's, and on a full disk.
set -eu

# 300 vessels filter for 3,650 days, and are then all cleaned.
awk 'BEGIN {
  for (i = 1; i <= 300; i++) { names = names " V" i; flows = flows " V" i "=" i }
  print "vessels" names
  print "limits scale=10950000"
  for (day = 0; day < 3650; day++) print "2027-01-01 day scale=0.04 silt=0.02 biofilm=0.01 flows" flows
  print "2027-01-02 clean acid 50% scale,silt" names
}' > large.log

"$PROGRAM" large.log > out
grep -Eq '^V1 +36500 +36500 +36500 +109500$' out
grep -Eq '^whole train +1647975000 +1647975000 +1647975000 +4943925000$' out
test "$(sed '1,/^Due for cleaning/d' out)" = 'V300  scale'

# With a second limit, 201 vessels are due. Every line of that long report is compared.
echo 'limits silt=3650000' | cat large.log - | "$PROGRAM" > out
awk 'BEGIN {
  print "Estimated deposits in mg, as of 2027-01-02\n\nvessel scale silt biofilm combined"
  for (i = 1; i <= 300; i++) print "V" i, 36500 * i, 36500 * i, 36500 * i, 109500 * i
  print "whole train 1647975000 1647975000 1647975000 4943925000"
  print "\nDue for cleaning, with the limits reached:"
  for (i = 100; i < 300; i++) print "V" i, "silt"
  print "V300 scale, silt"
}' > expected
tr -s ' ' < out | diff expected -

# The longest plan, from the most dates. Vessel Vi gains 10 * i mg on each of 3,360 dates, in two
# lines, and all but V300 are then swapped. The first date's higher gain is too old to count.
awk 'BEGIN {
  for (i = 1; i <= 300; i++) { names = names " V" i; flows = flows " V" i "=" i }
  print "vessels" names
  print "limits scale=365000"
  print "2017-12-31 day scale=2 silt=0 biofilm=0 flows" flows
  for (year = 2018; year <= 2027; year++) for (month = 1; month <= 12; month++)
    for (day = 1; day <= 28; day++) for (half = 0; half < 2; half++)
      printf "%d-%02d-%02d day scale=0.005 silt=0 biofilm=0 flows%s\n", year, month, day, flows
  for (i = 1; i < 300; i++) print "2027-12-31 swap V" i
}' > long.log

"$PROGRAM" --plan 3650 --recent 365 long.log > out
"$PROGRAM" long.log > report
head -n "$(wc -l < report)" out | diff report -

# Each line is a count of days from 2027-12-31 and a vessel. V10 is due on the plan's last day.
awk 'BEGIN { for (i = 10; i < 300; i++) print int((36500 + i - 1) / i), i }' | sort -k1,1n -k2,2n > days
{
  echo 'Plan to 2037-12-28, if each vessel runs every day:'
  echo 'V300 due since 2017-12-31: scale (last fed 2027-12-28)'
  while read -r days i; do
    echo "V$i due on $(date -u -d "2027-12-31 + $days days" +%F): scale (last fed 2027-12-28)"
  done < days
  for i in 1 2 3 4 5 6 7 8 9; do echo "V$i not due by 2037-12-28 (last fed 2027-12-28)"; done
} > expected
sed -n '/^Plan to/,$p' out | tr -s ' ' | diff expected -

# 300 vessels share a reading on each of 3,360 dates, with 150 liters left over. That gives the same
# report and plan as listing the parts, and the train gains just what the readings leave behind.
for form in shared flows; do
  awk -v form="$form" 'BEGIN {
    for (i = 1; i <= 300; i++) {
      names = names " V" i
      parts = parts " V" i "=" (i <= 150 ? "200.001" : "200")
    }
    print "vessels Spare" names
    print "limits scale=1000000000"
    for (year = 2018; year <= 2027; year++) for (month = 1; month <= 12; month++)
      for (day = 1; day <= 28; day++)
        printf "%d-%02d-%02d day scale=1 silt=0.02 biofilm=0 %s%s\n", year, month, day, form,
          (form == "shared" ? " 60000.15" names : parts)
  }' | "$PROGRAM" --plan 3650 --recent 365 > "$form.out"
done
diff flows.out shared.out
grep -Eq '^Spare +0 +0 +0 +0$' shared.out
grep -Eq '^whole train +201600504000 +4032010080 +0 +205632514080$' shared.out

if [ -w /dev/full ]; then
  code=0
  echo 'vessels A' | "$PROGRAM" > /dev/full 2> err || code=$?
  test "$code" = 3
  grep -q 'the output was lost' err
fi
