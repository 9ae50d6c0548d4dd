#!/bin/sh
# Checks that a less urgent pot costs no promised one its place, when there are too many pots for
# the built program, $PROGRAM, to search for long.
set -eu
. "$(dirname "$0")/helpers.sh"

# A jar makes the old plan use tall posts, which mustn't cost these promised favors their places.
cat > tall.json <<END
{"height": 570, "shelf_diameter": 400, "shelf_thickness": 15, "shelves": 12, "gap": 10, "post_diameter": 35,
 "posts": [{"height": 25, "count": 33}, {"height": 50, "count": 12}, {"height": 75, "count": 12},
  {"height": 100, "count": 12}, {"height": 150, "count": 6}, {"height": 200, "count": 6}, {"height": 250, "count": 6}]}
END
promised_waiting() { awk '/^Promised pots waiting/ { print $4 }' out; }
printf '%s\n' $header favor,25,8,cone6,yes,1000 favor,25,8,cone6,yes,500 > favors.csv
expect_every_pot tall.json favors.csv 1500
without_jar=$(promised_waiting)
echo jar,200,200,cone6,, >> favors.csv
expect_every_pot tall.json favors.csv 1501
if [ "$(promised_waiting)" -gt "$without_jar" ]; then
  echo "a jar left $(promised_waiting) promised pots waiting, and not $without_jar"
  exit 1
fi

# Even if the jar is promised too, the favors need every shelf.
sed 's/^jar.*/jar,200,200,cone6,yes,/' favors.csv > promised.csv
expect_every_pot tall.json promised.csv 1501
grep -q '^Shelves  *12 ' out
