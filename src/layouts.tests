// Helpers for the tests of plans, reports and loops.
import ./geometry { Shape, one_cell }
import ./parse
import ./plan { Layout }
import ./schedule { Overrides }

pub fn shape(width: Int, height: Int) -> Shape { Shape { width, height } }

// The layout of formulas whose one input is `a`, with each stage placed by default.
pub fn layout_of(formulas: Str, input_shape: Shape, chunk: Shape = one_cell) -> Layout {
  Layout(parse.parse("input a\n{formulas}"), input_shape, Overrides {}, chunk)
}
