import ./geometry { Shape }
import ./layouts { layout_of, shape }

test "a report has each stage's border and buffer, and the peak" {
  layout = layout_of("b = a[-3, 0] + 1\nc = sum(b by 2)\nd = max(c[-1..2, 0..1])", shape(101, 40))
  expect describe(Plan(layout, shape(10, 8), 3000)) == """
    Inputs of 101x40 give an output of 51x20, in 18 tiles of 10x8.

    Stage  Grid    Left  Right  Top  Bottom  Buffer   Bytes  Because
    a      101x40     5      1    0       2  26x18    1,872  it's an input
    b      101x40     2      4    0       2  inlined         its cells are read only once
    c      51x20      1      2    0       1  13x9       468  it's smaller than what it reads
    d      51x20      0      0    0       0  10x8       320  it's the output

    Memory: at most 2,340 bytes, of a budget of 3,000.
    The peak is when a tile holds a, c.

    """
}

// The stage and the ratio that a warning gives.
fn warned(formulas: Str, input_shape: Str, tile: Str) -> Text {
  layout = layout_of(formulas, Shape.read(input_shape) else panic("the test gives a size"))
  message = border_warning(Plan(layout, Shape.read(tile), Int.max_value())) else return "none"
  message.trim_prefix("borders make the buffer of ").cut_text(" times").0
}

test "a buffer gets a warning if it's more than 10 times as large, before that's rounded down" {
  expect warned("b = a + a[18, 0]", "100x100", "2x1") == "none"
  expect warned("b = a + a[19, 0]", "100x100", "2x1") == "`a` 10"
  expect warned("b = a + a[20, 0]", "100x100", "2x1") == "`a` 11"
}

test "the warning is for the last such buffer, and not the largest or an inlined stage" {
  expect warned("b = a + a[0, 50]\nc = b + b[10, 0]", "100x100", "1") == "`b` 11"
  expect warned("b = a + 1\nc = sum(b[0..5, 0])\nd = c + c[4, 0]", "100x100", "1") == "none"
  expect warned("b = a[1, 0]\nc = b + b[0, 20]", "100x100", "1") == "`a` 21"
}

test "blocks, grains, offsets and what's past the edge aren't borders" {
  expect warned("b = mean(a by 50)", "100x100", "1") == "none"
  expect warned("b = mean(a by 50)\nc = a - spread(b by 50)", "100x100", "1") == "none"
  expect warned("b = a[50, 50]", "100x100", "1") == "none"
  expect warned("b = sum(a[-50..50, -50..50])", "3x3", "1") == "none"
  expect warned("b = sum(a by 1x50)\nc = b + b[19, 0]", "100x100", "1") == "`b` 20"
  expect warned("b = a + a[30000, 30000]", "1000000000", "1000000000") == "none"
}
