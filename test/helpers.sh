# What the scripts here share. It has no #! line, so it isn't run as a test.
kiln=$(dirname "$0")/../examples/kiln.json
header=name,diameter,height,temperature,promised,count

# Plans a firing, and checks that the pots listed on shelves and as waiting add up to the total,
# and that the rest list has the waiting ones.
expect_every_pot() {
  rm -f rest.csv
  "$PROGRAM" "$1" "$2" --rest rest.csv > out
  placed=$(grep -cE '[0-9] (left|right), [0-9]+ (front|back)$' out)
  waiting=$(sed -n '/^Left for next time/,$p' out | awk 'NR > 2 { n += $(NF - 1) } END { print n + 0 }')
  if [ $((placed + waiting)) != "$3" ]; then
    echo "$2: $placed placed and $waiting waiting, of $3"
    exit 1
  fi
  listed=$(awk -F, 'NR > 1 { n += $6 == "" ? 1 : $6 } END { print n + 0 }' rest.csv)
  if [ "$listed" != "$waiting" ]; then
    echo "$2: $waiting waiting, but $listed in the rest list"
    exit 1
  fi
}
