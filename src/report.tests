import ./geometry { Shape }
import ./parse
import ./plan { Layout }
import ./schedule { Overrides }

test "a report has each stage's border and buffer, and the peak" {
  program = parse.parse("input a\nb = a[-3, 0] + 1\nc = sum(b by 2)\nd = max(c[-1..2, 0..1])")
  layout = Layout(program, Shape { width: 101, height: 40 }, Overrides {})
  expect describe(Plan(layout, Shape { width: 10, height: 8 }, 3000)) == """
    Inputs of 101x40 give an output of 51x20, in 18 tiles of 10x8.

    Stage  Grid    Left  Right  Top  Bottom  Buffer   Bytes  Because
    a      101x40     5      1    0       2  26x18    1,872  it's an input
    b      101x40     2      4    0       2  inlined         its cells are read only once
    c      51x20      1      2    0       1  13x9       468  it's smaller than what it reads
    d      51x20      0      0    0       0  10x8       320  it's the output

    Memory: at most 2,340 bytes, of a budget of 3,000.
    The peak is when a tile holds a, c.

    """
}
