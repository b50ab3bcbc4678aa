import ./parse

fn needs_of(formulas: Str) -> List<Need> {
  program = parse.parse("input a\n{formulas}")
  infer(program, Shape { width: 100, height: 50 }, grains.find(program))
}

// The borders of the input, as left, right, top and bottom.
fn border(formulas: Str) -> [Int; 4] {
  Need { columns, rows, .. } = needs_of(formulas)[0]
  [columns.before(), columns.after(), rows.before(), rows.after()]
}

fn region(left: Int, right: Int, top: Int, bottom: Int) -> Region {
  Region { columns: Span { start: left, end: right }, rows: Span { start: top, end: bottom } }
}

test "borders add up along a chain, and the widest reader wins" {
  expect border("b = a + 1") == [0, 0, 0, 0]
  expect border("b = sum(a[-1..2, -3..4])") == [1, 2, 3, 4]
  expect border("b = sum(a[-1..1, 0])\nc = sum(b[-2..2, 0..1])") == [3, 3, 0, 1]
  expect border("b = sum(a[-5..0, 0])\nc = b + a[2, 1]") == [5, 2, 0, 1]
}

test "a border of coarse cells is wider in fine ones" {
  expect border("b = mean(a by 4)") == [0, 0, 0, 0]
  expect border("b = mean(a by 4x2)\nc = sum(b[-1..1, -1..1])") == [4, 4, 2, 2]
  expect border("b = sum(a[-1..1, -1..1])\nc = mean(b by 4)") == [1, 1, 1, 1]
}

test "a shift moves the region, unless it may come back to the edge" {
  expect border("b = a[7, -2]") == [-7, 7, 2, -2]
  expect border("b = a[7, -2, nearest]") == [0, 7, 2, 0]
}

test "a border of fine cells takes in each coarse cell that it touches" {
  spread = "b = mean(a by 4x2)\nc = spread(b by 4x2)"
  expect border(spread) == [0, 0, 0, 0]
  expect border("{spread}\nd = sum(c[-1..4, -3..0])") == [4, 4, 4, 0]
  expect border("{spread}\nd = c[5, -2]") == [-4, 8, 2, -2]
  expect border("{spread}\nd = c + a[-1, 1]") == [1, 0, 0, 1]
}

test "a blend needs one more coarse cell on each side that it splits" {
  expect border("b = mean(a by 4x3)\nc = blend(b by 4x3)") == [4, 4, 3, 3]
  expect border("b = mean(a by 4x3)\nc = blend(b by 4x1)") == [4, 4, 0, 0]
  expect border("b = mean(a by 4x3)\nc = blend(b by 4x3)\nd = sum(c[-2..3, -2..3])") == [4, 8, 3, 6]
}

test "nearest only stretches a region to the first cell of each grain" {
  expect border("b = a[-7, 7, nearest]\nc = sum(b by 4)\nd = spread(c by 4)") == [7, -3, 0, 7]
}

test "a region stops at the edge of its grid" {
  input = needs_of("b = sum(a[-1..1, -1..1])\nc = mean(b by 4)")[0]
  expect input.region(region(2, 4, 3, 5)) == region(7, 17, 11, 21)
  expect input.region(region(0, 2, 12, 13)) == region(0, 9, 47, 50)
  expect input.capacity(Shape { width: 2, height: 13 }) == Shape { width: 10, height: 50 }
  expect needs_of("b = a[7, 0]")[0].region(region(95, 100, 0, 1)).cell_count() == 0
}
