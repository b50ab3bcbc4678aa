import ./parse

fn grain_of(formulas: Str) -> Text { "{find(parse.parse("input a\n{formulas}"))}" }

const two_blocks = "p = max(a by 4x2)\nq = min(a by 6x3)\nd = spread(p by 4x2) - spread(q by 6x3)"

test "the grain is a whole number of cells of each stage that's used, in output cells" {
  expect grain_of("b = mean(a by 4)\nc = sum(b by 3x5)") == "1x1"
  expect grain_of(two_blocks) == "12x6"
  expect grain_of("idle = mean(a by 7)\n{two_blocks}") == "12x6"
  expect grain_of("{two_blocks}\ne = sum(d by 8x5)") == "3x6"
}

// `c` has cells of 25,000 times `sides`, which `e` brings back to input cells for the `last` lines.
fn with_large_cells(sides: Str, last: Str) -> Text {
  coarse = "b = sum(a by 25000)\nc = sum(b by {sides})"
  "{coarse}\nd = spread(c by {sides})\ne = spread(d by 25000)\n{last}"
}

test "a grain may be a billion input cells a side, and no more" {
  expect grain_of(with_large_cells("8000x1", "f = sum(e by 3125x1)\ng = sum(f by 625x1)"))
    == "512x25000"  // That's 1,000,000,000 input cells wide.
  expect grain_of(with_large_cells(each("20000x1", "1x20000"), "f = sum(e by 3)")) fails TooLarge {}
}
