#!/bin/sh
# Has the built program, $PROGRAM, schedule sixty pots with ten dates and two temperatures.
set -eu
. "$(dirname "$0")/helpers.sh"

{
  echo $header
  awk 'BEGIN { for (i = 0; i < 60; i++)
    printf "pot%d,%d,%d,cone %s,2027-02-%02d,\n", i + 1, 60 + i * 37 % 131, 30 + i * 53 % 151,
      i % 7 < 3 ? "04" : "6", 1 + i * 3 % 10 * 2 }'
} > list1.csv

started=$(date +%s)
"$PROGRAM" "$kiln" list1.csv --from 2027-02-01 > schedule
if [ $(($(date +%s) - started)) -gt 60 ]; then
  echo "the schedule took over a minute"
  exit 1
fi
grep -q '^Pots fired  *60  *60$' schedule

# Each firing has the pots that a single run gets from the last one's rest list.
firings=$(grep -c '^Firing [0-9]' schedule)
for n in $(seq "$firings"); do
  "$PROGRAM" "$kiln" "list$n.csv" --rest "list$((n + 1)).csv" > page
  awk '/ (front|back)$/ { print $2 }' page | sort > alone
  sed -n "/^Firing $n on/,/^\$/p" schedule | awk '$2 ~ /^pot/ { print $2 }' | sort | diff - alone
done
head -1 list1.csv | diff - "list$((firings + 1)).csv"

# With a minimum, some firings go ahead, none is under it, and the other pots wait.
"$PROGRAM" "$kiln" list1.csv --from 2027-02-01 --min-fill 20 > schedule
awk '/^Firing [0-9]/ { firings++; if ($(NF - 1) + 0 < 20) under++ }
  /^Pots (fired|waiting)  / { pots += $3 }
  / load too small / { held++ }
  END { exit !(firings && !under && pots == 60 && held) }' schedule
