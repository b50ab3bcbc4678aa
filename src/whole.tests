// The answers here were worked out by hand. A semicolon ends a row.
import ./grid_text
import ./parse

fn computed(formulas: Str, rows: Str) -> Text {
  grid = grid_text.parse(rows.replace(";", "\n"))
  output =
    run(parse.parse("input a\n{formulas}"), Inputs { shape: grid.region.shape(), grids: [grid] })
  grid_text.format(output).lines().map(line => line.words().list().join(" ")).join("; ")
}

const nine = "1 2 3; 4 . 6; 7 8 9"

test "x goes right, y goes down, and a cell past the edge is missing" {
  expect computed("b = a[1, 0]", nine) == "2 3 .; . 6 .; 8 9 ."
  expect computed("b = a[0, -1]", nine) == ". . .; 1 2 3; 4 . 6"
  expect computed("b = a[5, 5]", nine) == ". . .; . . .; . . ."
}

test "nearest repeats the cells at the edge" {
  expect computed("b = a[1, -1, nearest]", nine) == "2 3 3; 2 3 3; . 6 6"
  expect computed("b = sum(a[-2..0, 0, nearest])", "1 10 100") == "3 12 111"
}

test "a window skips missing cells and those past the edge" {
  expect computed("b = count(a[-1..1, -1..1])", nine) == "3 5 3; 5 8 5; 3 5 3"
  expect computed("b = mean(a[-1..1, -1..1])", nine) == "2 3 4; 4 5 6; 6 7 8"
  expect computed("b = max(a[-30000..30000, -30000..30000])", "1 2") == "2 2"
}

test "a block at the edge may be partial" {
  expect computed("b = sum(a by 2)", nine) == "7 9; 15 9"
  expect computed("b = min(a by 3x1)", nine) == "1; 4; 7"
  expect computed("b = mean(a by 2x1)", ". . 5") == ". 5"
}

test "spread gives each cell the coarse one that it lies in, and restores the size" {
  expect computed("b = sum(a by 2)\nc = spread(b by 2)", nine) == "7 7 9; 7 7 9; 15 15 9"
  expect computed("b = sum(a by 2)\nc = spread(b by 1x2)", nine) == "7 9; 7 9; 15 9"
  expect computed("b = max(a by 4x1)\nc = spread(b by 4x1)", "1 2 3 4 . . . . 9 8")
    == "4 4 4 4 . . . . 9 9"
}

test "blend weighs the nearest coarse cells by the distance to their centers" {
  expect computed("b = max(a by 2x1)\nc = blend(b by 2x1)", "0 0 8 8 0 0") == "0 2 6 6 2 0"
  expect computed("b = max(a by 1x3)\nc = blend(b by 1x3)", "0; 0; 0; 9") == "0; 0; 3; 6"
  expect computed("b = max(a by 2)\nc = blend(b by 2)", "0 0 0; 0 0 0; 0 0 16")
    == "0 0 0; 0 1 3; 0 3 9"
  expect computed("b = blend(a by 1)", nine) == nine
}

test "blend rounds once, and halves away from zero" {
  expect computed("b = max(a by 2x1)\nc = blend(b by 2x1)", "0 0 2 2") == "0 1 2 2"
  expect computed("b = min(a by 2x1)\nc = blend(b by 2x1)", "0 0 -2 -2") == "0 -1 -2 -2"
  expect computed("b = max(a by 2)\nc = blend(b by 2)", "0 0 2; 0 0 0; 0 0 0")
    == "0 1 2; 0 0 1; 0 0 0"
}

test "blend skips a missing neighbor, and never fills a missing cell" {
  expect computed("b = max(a by 2x1)\nc = blend(b by 2x1)", "4 4 . . 8 8") == "4 4 . . 8 8"
}

test "blend passes on an overflow that it reads, unless its own cell is missing" {
  blended = "b = sum(a by 3x1)\nc = blend(b by 3x1)"
  large = "2147483646 2147483646 9"
  expect computed(blended, "1 2 3 {large}") fails grid_text.Overflow { x: 2, y: 0 }
  expect computed("{blended}\nd = if a < 3 then c else 0", "1 2 3 {large}") == "6 6 0 0 0 0"
  expect computed("{blended}\nd = if fill(a, 0) then 0 else c", ". . . {large}") == ". . . 0 0 0"
}

test "the largest blend of the largest cells is exact" {
  cell = each("2147483646", "-2147483646")
  expect computed("b = max(a by 30000)\nc = blend(b by 30000)", cell) == cell
}

test "each stage has its own edge, and isn't extended past it" {
  expect computed("b = fill(a, 0)\nc = b[1, 0]", "1 . 3") == "0 3 ."
  expect computed("b = a[1, 0]\nc = b[-1, 0]", "1 2 3") == ". 2 3"
}

test "an overflow only matters if it reaches the output" {
  expect computed("b = a * a\nc = if a < 100 then b else missing", "3 50000") == "9 ."
  expect computed("b = a * a\nc = b / a", "3 50000") fails grid_text.Overflow { x: 1, y: 0 }
}
