#!/bin/sh
# Runs the built program, $PROGRAM, on far more pots than a garage holds, and on the largest sizes.
set -eu
kiln=$(dirname "$0")/../examples/kiln.json
header=name,diameter,height,temperature,promised,count

# Plans a firing, and checks that the pots listed on shelves and as waiting add up to the total,
# and that the rest list has the waiting ones.
expect_every_pot() {
  rm -f rest.csv
  "$PROGRAM" "$1" "$2" --rest rest.csv > out
  placed=$(grep -cE '[0-9] (left|right), [0-9]+ (front|back)$' out)
  waiting=$(sed -n '/^Left for next time/,$p' out | awk 'NR > 2 { n += $(NF - 1) } END { print n + 0 }')
  if [ $((placed + waiting)) != "$3" ]; then
    echo "$2: $placed placed and $waiting waiting, of $3"
    exit 1
  fi
  listed=$(awk -F, 'NR > 1 { n += $6 == "" ? 1 : $6 } END { print n + 0 }' rest.csv)
  if [ "$listed" != "$waiting" ]; then
    echo "$2: $waiting waiting, but $listed in the rest list"
    exit 1
  fi
}

{
  echo $header
  awk 'BEGIN { for (i = 0; i < 20000; i++)
    printf "pot,%d,%d,cone 6,%s,\n", 40 + i * 37 % 211, 15 + i * 53 % 283, i % 10 ? "no" : "yes" }'
} > studio.csv
expect_every_pot "$kiln" studio.csv 20000

# No load of them fills the whole kiln, so they all wait.
"$PROGRAM" "$kiln" studio.csv --min-fill 100 --rest held.csv > out
grep -q "^Don't fire yet: no load fills 100% of the kiln" out
[ "$(grep -c ' load too small  *1  *1$' out)" = 20000 ]
cmp studio.csv held.csv

printf '%s\n' $header bead,9,10,cone6,,1000 bead,12,10,cone6,,1000 > beads.csv
expect_every_pot "$kiln" beads.csv 2000
grep -q '^Shelves  *4 ' out

# A jar makes the old plan use tall posts, which mustn't cost these promised favors their places.
cat > tall.json <<END
{"height": 570, "shelf_diameter": 400, "shelf_thickness": 15, "shelves": 12, "gap": 10, "post_diameter": 35,
 "posts": [{"height": 25, "count": 33}, {"height": 50, "count": 12}, {"height": 75, "count": 12},
  {"height": 100, "count": 12}, {"height": 150, "count": 6}, {"height": 200, "count": 6}, {"height": 250, "count": 6}]}
END
promised_waiting() { awk '/^Promised pots waiting/ { print $4 }' out; }
printf '%s\n' $header favor,25,8,cone6,yes,1000 favor,25,8,cone6,yes,500 > favors.csv
expect_every_pot tall.json favors.csv 1500
without_jar=$(promised_waiting)
echo jar,200,200,cone6,, >> favors.csv
expect_every_pot tall.json favors.csv 1501
if [ "$(promised_waiting)" -gt "$without_jar" ]; then
  echo "a jar left $(promised_waiting) promised pots waiting, and not $without_jar"
  exit 1
fi

# Even if the jar is promised too, the favors need every shelf.
sed 's/^jar.*/jar,200,200,cone6,yes,/' favors.csv > promised.csv
expect_every_pot tall.json promised.csv 1501
grep -q '^Shelves  *12 ' out

cat > giant.json <<END
{"height": 10000, "shelf_diameter": 10000, "shelf_thickness": 1, "shelves": 9223372036854775807,
 "gap": 0, "post_diameter": 3333, "posts": [{"height": 10000, "count": 4294967295}, {"height": 1, "count": 4294967295}]}
END
printf '%s\n' $header vat,10000,9999,cone6,,2 tile,3000,1,cone6,yes,50 > giant.csv
expect_every_pot giant.json giant.csv 52

# A promised lid keeps out vats whose bulk, all told, is too much to work out as a percentage.
{
  printf '%s\n' $header lid,10000,1,cone6,2027-02-01, rod,1,9999,cone6,,
  awk 'BEGIN { for (i = 0; i < 100; i++) print "vat,10000,9998,cone6,,1000" }'
} > vats.csv
sed 's/9223372036854775807/3/' giant.json > three.json
"$PROGRAM" three.json vats.csv --min-fill 50 > out
grep -q '^Space filled  *100%  *0%$' out
