#!/bin/sh
# Runs the built program, $PROGRAM, on far more pots than a garage holds, and on the largest sizes.
set -eu
. "$(dirname "$0")/helpers.sh"

{
  echo $header
  awk 'BEGIN { for (i = 0; i < 20000; i++)
    printf "pot,%d,%d,cone 6,%s,\n", 40 + i * 37 % 211, 15 + i * 53 % 283, i % 10 ? "no" : "yes" }'
} > studio.csv
expect_every_pot "$kiln" studio.csv 20000

# No load of them fills the whole kiln, so they all wait.
"$PROGRAM" "$kiln" studio.csv --min-fill 100 --rest held.csv > out
grep -q "^Don't fire yet: no load fills 100% of the kiln" out
[ "$(grep -c ' load too small  *1  *1$' out)" = 20000 ]
cmp studio.csv held.csv

printf '%s\n' $header bead,9,10,cone6,,1000 bead,12,10,cone6,,1000 > beads.csv
expect_every_pot "$kiln" beads.csv 2000
grep -q '^Shelves  *4 ' out

cat > giant.json <<END
{"height": 10000, "shelf_diameter": 10000, "shelf_thickness": 1, "shelves": 9223372036854775807,
 "gap": 0, "post_diameter": 3333, "posts": [{"height": 10000, "count": 4294967295}, {"height": 1, "count": 4294967295}]}
END
printf '%s\n' $header vat,10000,9999,cone6,,2 tile,3000,1,cone6,yes,50 > giant.csv
expect_every_pot giant.json giant.csv 52

# A promised lid keeps out vats whose bulk, all told, is too much to work out as a percentage.
{
  printf '%s\n' $header lid,10000,1,cone6,2027-02-01, rod,1,9999,cone6,,
  awk 'BEGIN { for (i = 0; i < 100; i++) print "vat,10000,9998,cone6,,1000" }'
} > vats.csv
sed 's/9223372036854775807/3/' giant.json > three.json
"$PROGRAM" three.json vats.csv --min-fill 50 > out
grep -q '^Space filled  *100%  *0%$' out
