// What a program means, cell by cell, with no grids, tiles or buffers for its stages. Only claims
// use this. Both ways of running a program are proved to give these cells.
import ./arithmetic
import ./cells { Cell }
import ./geometry { Shape }
import ./grid { Grid, Inputs }
import ./program { Edge, Expr, Program, Reach, Read }

// Whether each cell of a grid, or of a piece of one, is the right one for the stage at `index`.
pub spec fn is_right(grid: Grid, program: Program, inputs: Inputs, index: Int) -> Bool {
  every y in grid.region.rows.start..grid.region.rows.end {
    every x in grid.region.columns.start..grid.region.columns.end {
      grid.cell(x, y) == cell(program, inputs, index, x, y)
    }
  }
}

// The same, of a grid that's partly done: the rows above `top`, and the cells of the rows from
// there down to `bottom` that are left of `next_x`.
pub spec fn is_right_so_far(
  grid: Grid,
  program: Program,
  inputs: Inputs,
  index: Int,
  next_x: Int,
  top: Int,
  bottom: Int,
) -> Bool {
  every y in grid.region.rows.start..grid.region.rows.end {
    every x in grid.region.columns.start..grid.region.columns.end {
      if y < top or (y < bottom and x < next_x) {
        grid.cell(x, y) == cell(program, inputs, index, x, y)
      }
    }
  }
}

// Whether a grid is the whole of a program's output. A partial block at an edge has a cell.
pub spec fn is_output(grid: Grid, program: Program, inputs: Inputs) -> Bool {
  opaque

  last = program.stages.size - 1
  scale = program.stages[last].scale
  geometry.Region { columns, rows } = grid.region
  columns.start == 0
    and rows.start == 0
    and (columns.end - 1) * scale.width < inputs.shape.width <= columns.end * scale.width
    and (rows.end - 1) * scale.height < inputs.shape.height <= rows.end * scale.height
    and is_right(grid, program, inputs, last)
}

// Whether two programs take the same inputs, and always give the same output for them.
pub spec fn is_equivalent(a: Program, b: Program) -> Bool {
  opaque

  a.inputs == b.inputs
    and a.stages[a.output_index()].scale == b.stages[b.output_index()].scale
    and every inputs: Inputs {
      every x: Int {
        every y: Int {
          cell(a, inputs, a.output_index(), x, y) == cell(b, inputs, b.output_index(), x, y)
        }
      }
    }
}

// A program's output is that of any equivalent one too.
pub proof fn output_is_shared(grid: Grid, program: Program, inputs: Inputs) {
  require is_output(grid, program, inputs)
  claim every other: Program {
    if is_equivalent(program, other) { is_output(grid, other, inputs) }
  }
}

pub spec fn cell(program: Program, inputs: Inputs, index: Int, x: Int, y: Int) -> Cell {
  decreases (max(index, 0), 4, 0)

  stage = program.stages.get(index) else return :missing
  match stage.body {
    :input(position) => inputs.grids.get(position).map(grid => grid.cell(x, y)) else :missing
    :formula(formula) => value(program, inputs, index, formula, x, y)
  }
}

// The value of a part of the formula of the stage at `index`.
pub spec fn value(
  program: Program,
  inputs: Inputs,
  index: Int,
  formula: Expr,
  x: Int,
  y: Int,
) -> Cell {
  decreases (max(index, 0), 3, size_of(formula))

  match formula {
    :constant(constant) => constant
    :read(position) => {
      stage = program.stages.get(index) else return :missing
      read = stage.reads.get(position) else return :missing
      if read.source >= index { return :missing }
      read_value(program, inputs, read, x, y)
    }
    :unary(operator, operand) =>
      arithmetic.unary(operator, value(program, inputs, index, operand, x, y))
    :binary(operator, left, right) => arithmetic.binary(
      operator,
      value(program, inputs, index, left, x, y),
      value(program, inputs, index, right, x, y),
    )
    :fill(first, fallback) => arithmetic.fill(
      value(program, inputs, index, first, x, y),
      value(program, inputs, index, fallback, x, y),
    )
    :choose(condition, yes, no) => arithmetic.choose(
      value(program, inputs, index, condition, x, y),
      value(program, inputs, index, yes, x, y),
      value(program, inputs, index, no, x, y),
    )
  }
}

pub spec fn size_of(formula: Expr) -> Int {
  claim result > 0

  match formula {
    :constant(_) | :read(_) => 1
    :unary(_, operand) => 1 + size_of(operand)
    :binary(_, left, right) | :fill(left, right) => 1 + size_of(left) + size_of(right)
    :choose(condition, yes, no) => 1 + size_of(condition) + size_of(yes) + size_of(no)
  }
}

// A source's cells in a rectangle. The rectangle may go past the edges, for `nearest`.
pub spec data Window {
  source: Int,
  width: Int,
  height: Int,
  left: Int,
  right: Int,
  top: Int,
  bottom: Int,
}

pub spec fn Window.is_region(self, region: geometry.Region) -> Bool {
  @left == region.columns.start
    and @right == region.columns.end
    and @top == region.rows.start
    and @bottom == region.rows.end
}

pub spec fn window_of(program: Program, inputs: Inputs, read: Read, x: Int, y: Int) -> Window {
  scale = program.stages.get(read.source)?.scale else Shape { width: 1, height: 1 }
  width = (inputs.shape.width + scale.width - 1) / scale.width
  height = (inputs.shape.height + scale.height - 1) / scale.height
  Window {
    source: read.source,
    width,
    height,
    left: bound(first_read(read.columns, x), read.edge, width),
    right: bound(last_read(read.columns, x) + 1, read.edge, width),
    top: bound(first_read(read.rows, y), read.edge, height),
    bottom: bound(last_read(read.rows, y) + 1, read.edge, height),
  }
}

pub spec fn first_read(reach: Reach, at: Int) -> Int {
  (at * reach.step + reach.low).floor_div(reach.parts)
}

pub spec fn last_read(reach: Reach, at: Int) -> Int {
  (at * reach.step + reach.high).floor_div(reach.parts)
}

spec fn bound(at: Int, edge: Edge, side: Int) -> Int {
  if edge is :missing { max(0, min(at, side)) } else { at }
}

pub spec fn nearest(at: Int, side: Int) -> Int { max(0, min(at, side - 1)) }

// The one cell that a read makes from its window.
pub spec fn read_value(program: Program, inputs: Inputs, read: Read, x: Int, y: Int) -> Cell {
  decreases (read.source + 1, 2, 0)

  window = window_of(program, inputs, read, x, y)
  match read.combiner {
    :reduce(reducer) =>
      arithmetic.reduce(reducer, rows_above(program, inputs, window, window.bottom))
    :blend => blended(program, inputs, window, read.parts(), x, y)
  }
}

// A fine cell's blend of a window that's at most 2x2, whose cells each cover `sides` fine ones.
pub spec fn blended(
  program: Program,
  inputs: Inputs,
  window: Window,
  sides: Shape,
  x: Int,
  y: Int,
) -> Cell {
  decreases (max(window.source, 0) + 1, 1, 0)

  Window { left, top, .. } = window
  own = cell(program, inputs, window.source, x / sides.width, y / sides.height)
  read = [
    cell_in(program, inputs, window, left, top),
    cell_in(program, inputs, window, left + 1, top),
    cell_in(program, inputs, window, left, top + 1),
    cell_in(program, inputs, window, left + 1, top + 1),
  ]

  arithmetic.blend(own, read, weights(sides, left, top, x, y))
}

// The weights of the 2x2 coarse cells from (`left`, `top`), in reading order.
pub spec fn weights(sides: Shape, left: Int, top: Int, x: Int, y: Int) -> [Int] {
  [
    weight(sides, left, top, x, y),
    weight(sides, left + 1, top, x, y),
    weight(sides, left, top + 1, x, y),
    weight(sides, left + 1, top + 1, x, y),
  ]
}

spec fn weight(sides: Shape, u: Int, v: Int, x: Int, y: Int) -> Int {
  arithmetic.weight(sides.width, x, u) * arithmetic.weight(sides.height, y, v)
}

// A cell that's outside the window isn't read, and is skipped as a missing one is.
pub spec fn cell_in(program: Program, inputs: Inputs, window: Window, u: Int, v: Int) -> Cell {
  decreases (max(window.source, 0) + 1, 0, 0)

  if window.left <= u < window.right and window.top <= v < window.bottom {
    cell(program, inputs, window.source, u, v)
  } else {
    :missing
  }
}

// The cells of a window's rows above `v`, in reading order.
pub spec fn rows_above(program: Program, inputs: Inputs, window: Window, v: Int) -> [Cell] {
  decreases (max(window.source, 0) + 1, 1, max(v - window.top, 0))

  if v <= window.top { return [] }
  row_before(
    program,
    inputs,
    window,
    rows_above(program, inputs, window, v - 1),
    window.right,
    v - 1,
  )
}

// `start`, and then the cells of a window's row `v` that are left of `u`.
pub spec fn row_before(
  program: Program,
  inputs: Inputs,
  window: Window,
  start: [Cell],
  u: Int,
  v: Int,
) -> [Cell] {
  decreases (max(window.source, 0) + 1, 0, max(u - window.left, 0))

  if u <= window.left { return start }
  last =
    cell(program, inputs, window.source, nearest(u - 1, window.width), nearest(v, window.height))
  row_before(program, inputs, window, start, u - 1, v) + [last]
}
