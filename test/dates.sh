#!/bin/sh
# Has the built program, $PROGRAM, fill the kiln, and then gives those pots five dates. If they all
# go in as `yes`, they have to with the dates too.
set -eu
. "$(dirname "$0")/helpers.sh"

goes_in() {
  "$PROGRAM" "$kiln" "$1" > out || exit 1
  grep -q '^Pots waiting  *0 ' out
}

tried=0
for n in 1 2 3 4 5 6 7 8; do
  {
    echo $header
    awk -v n=$n 'BEGIN { for (i = 30 * n; i < 30 * n + 30; i++)
      printf "pot,%d,%d,cone 6,,\n", 70 + i * i * 37 % 149, 40 + i * 53 % 151 }'
  } > crowd.csv
  "$PROGRAM" "$kiln" crowd.csv > page
  { echo $header; awk '/ (front|back)$/ { print "pot," $3 "," $4 ",cone 6,yes," }' page; } > yes.csv
  goes_in yes.csv || continue

  tried=$((tried + 1))
  awk '{ sub(/yes/, "2027-02-0" 1 + NR * 3 % 5); print }' yes.csv > dated.csv
  goes_in dated.csv || { echo "with dates, some of these wait:"; cat dated.csv; exit 1; }
done
[ $tried -ge 4 ]
