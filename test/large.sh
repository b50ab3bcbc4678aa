#!/bin/sh
# Runs the built program, $PROGRAM, on a million cells, the largest grid size and the most terms.
set -eu

same_both_ways() {
  "$PROGRAM" whole "$@" > whole
  "$PROGRAM" run "$@" --budget 100KB > tiled
  test -s whole
  cmp whole tiled
}

awk 'BEGIN { for (y = 0; y < 1001; y++) {
  for (x = 0; x < 1003; x++) printf "%s ", rand() < 0.1 ? "." : int(rand() * 1000)
  print ""
} }' > million
cat > formulas <<'END'
input a
b = if a > 100 then a - a[3, -2, nearest] else missing
c = mean(b[-2..2, -2..2])
d = mean(c by 4)
e = d[1, 0] - d[-1, 0]
END
same_both_ways formulas million

"$PROGRAM" plan formulas 1000000000x1000000000 --budget 1000PB > plan
grep -q 'an output of 250000000x250000000' plan

# Each of these nests 10,000 terms in one expression, once it's inlined.
printf '1 2 3\n4 . 6\n' > small
awk 'BEGIN { print "input s0"; for (i = 0; i < 10000; i++) print "s" i + 1 " = s" i }' > stages
awk 'BEGIN { print "input a\nb = a"; for (i = 1; i < 10000; i++) print "+ a" }' > terms
for file in stages terms; do
  same_both_ways "$file" small
  "$PROGRAM" plan "$file" 1000000000 --budget 1GB > plan
done
