#!/bin/sh
# Tests the output and exit codes of the built program, $PROGRAM. It runs in an empty folder.
set -eu

# Runs a command, saves what it prints in the files out and err, and checks its exit code.
expect_exit() {
  expected_code=$1
  shift
  code=0
  "$@" > out 2> err || code=$?
  if [ "$code" != "$expected_code" ]; then
    echo "$*: expected exit code $expected_code, but got $code: $(cat err)"
    exit 1
  fi
}

expect_text() {
  grep -qF -- "$2" "$1" || { echo "expected '$2' in $1, but got: $(cat "$1")"; exit 1; }
}

printf 'input a\nb = sum(a by 2)\n' > formulas
printf '1 2 3\n4 . 6\n' > grid
printf '7 9\n' > expected
expect_exit 0 "$PROGRAM" whole formulas grid
diff expected out
expect_exit 0 "$PROGRAM" run formulas grid --budget 20
diff expected out

expect_exit 3 "$PROGRAM" run formulas grid --budget 19
expect_text err 'no tile fits with this choice of inlined stages'

expect_exit 2 "$PROGRAM" whole formulas missing
expect_text err 'no such file or folder'

# These are README.md's examples.
examples=$(dirname "$0")/../examples
printf '%s\n' '-11 -24 -17   .   .' '-24 -50 -32  -5  -1' '-15 -32 -20  -4   1' > expected
expect_exit 0 "$PROGRAM" run "$examples/movement.tiles" \
  "$examples/before.grid" "$examples/after.grid" "$examples/quality.grid" --budget 1KB
diff expected out

expect_exit 0 "$PROGRAM" plan "$examples/movement.tiles" 40000x30000 --budget 64MiB
expect_text out 'in 300 tiles of 511x511'

expect_exit 3 "$PROGRAM" plan "$examples/movement.tiles" 40000x30000 --budget 64MiB --tile 512
expect_text err 'a tile of 512x512 needs 67,240,000 bytes'

expect_exit 0 "$PROGRAM" run "$examples/movement.tiles" "$examples"/*.grid --budget 1KB
expect_text err 'after.grid is read as `before`'

expect_exit 3 "$PROGRAM" plan "$examples/local.tiles" 40000x30000 --budget 64MiB --tile 2101
expect_text err 'a tile of 2200x2200 needs 69,120,000 bytes'

expect_exit 0 "$PROGRAM" plan "$examples/movement.tiles" 40000x30000 --budget 64MiB --align 128
expect_text out 'in 540 tiles of 384x384'

expect_exit 3 "$PROGRAM" plan "$examples/local.tiles" 40000x30000 --budget 64MiB --align 256
expect_text err 'a tile of 6400x6400 needs'
