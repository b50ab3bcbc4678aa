#!/bin/sh
# Runs the built program, $PROGRAM, on a million cells, the largest grid size and the most terms.
set -eu

# Takes a formula file, a grid and the options of `run`.
same_both_ways() {
  "$PROGRAM" whole "$1" "$2" > whole
  "$PROGRAM" run "$@" > tiled
  test -s whole
  cmp whole tiled
}

awk 'BEGIN { for (y = 0; y < 1001; y++) {
  for (x = 0; x < 1003; x++) printf "%s ", rand() < 0.1 ? "." : int(rand() * 1000)
  print ""
} }' > million
cat > formulas <<'END'
input a
b = if a > 100 then a - a[3, -2, nearest] else missing
c = mean(b[-2..2, -2..2])
d = mean(c by 4)
e = d[1, 0] - d[-1, 0]
END
same_both_ways formulas million --budget 100KB

# Only these 100 gaps need a window. One for every cell would take minutes of processor time.
awk 'BEGIN { for (y = 0; y < 1000; y++) {
  for (x = 0; x < 1000; x++) printf "%s ", x % 100 == 50 && y % 100 == 50 ? "." : x * y % 1000
  print ""
} }' > gaps
printf 'input a\nb = if is_missing(a) then mean(a[-100..100, -100..100]) else a\n' > by_if
printf 'input a\nb = fill(a, mean(a[-100..100, -100..100]))\n' > by_fill
(
  ulimit -t 15
  "$PROGRAM" whole by_if gaps > filled
  "$PROGRAM" whole by_fill gaps | cmp filled
  "$PROGRAM" run by_if gaps --budget 1MB | cmp filled
  "$PROGRAM" run by_fill gaps --budget 64MiB | cmp filled
)
test "$(tr -s ' ' '\n' < filled | grep -c '[0-9]')" = 1000000

"$PROGRAM" plan formulas 1000000000x1000000000 --budget 1000PB > plan
grep -q 'an output of 250000000x250000000' plan

cat > trend <<'END'
input a
regional = mean(a by 25x20)
broad = max(regional by 2)
local = a - blend(regional by 25x20) + spread(broad by 50x40)
END
same_both_ways trend million --budget 200KB
same_both_ways trend million --budget 1MB --align 16

# This has the largest grain, and borders far larger than the grid.
cat > widest <<'END'
input a
b = mean(a by 25000)
c = mean(b by 20000)
d = mean(c by 2)
e = blend(d by 20000)
f = sum(d[-30000..30000, -30000..30000])
g = e - blend(f by 20000)
h = blend(g by 25000)
i = a - blend(h by 2)
END
"$PROGRAM" plan widest 1000000000 --budget 9000PB > plan
grep -q 'The grain is 1000000000x1000000000' plan

# The first multiple of both this chunk and that grain is nearly a billion billion.
"$PROGRAM" plan widest 1000000000 --budget 9000PB --align 999999999 > plan
grep -q 'in 1 tile of 1000000000x1000000000' plan

# Each of these nests 10,000 terms in one expression, once it's inlined.
printf '1 2 3\n4 . 6\n' > small
awk 'BEGIN { print "input s0"; for (i = 0; i < 10000; i++) print "s" i + 1 " = s" i }' > stages
awk 'BEGIN { print "input a\nb = a"; for (i = 1; i < 10000; i++) print "+ a" }' > terms
awk 'BEGIN { print "input s0"; for (i = 0; i < 10000; i++) print "s" i + 1 " = blend(s" i " by 1)" }' > copies
for file in stages terms copies; do
  same_both_ways "$file" small --budget 100KB
  "$PROGRAM" plan "$file" 1000000000 --budget 1GB > plan
done

# This goes down and up 5,000 times, and each blend adds 2 cells to the input's border.
awk 'BEGIN { print "input s0"
  for (i = 0; i < 10000; i++) print "s" i + 1 " = " (i % 2 ? "blend" : "max") "(s" i " by 2)" }' > scales
same_both_ways scales small --budget 100KB
"$PROGRAM" plan scales 1000000000 --budget 3GB > plan
grep -Eq '^s0 +1000000000x1000000000( +10000){4} ' plan
