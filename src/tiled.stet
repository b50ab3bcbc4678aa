// Runs a plan's loops, one tile of the output at a time.
import ./cells { Cell, Tally }
import ./geometry { Region, Shape, Span }
import ./grid { Grid, Inputs }
import ./plan { Layout, Plan }
import ./program { Expr, Read }

pub fn run(plan: Plan, inputs: Inputs) -> Grid {
  require inputs.shape == plan.layout.input_shape

  Shape { width, height } = plan.layout.output_shape()
  var output = Grid(plan.layout.output_shape().region())
  for top in 0..height by plan.tile.height {
    rows = Span { start: top, end: min(top + plan.tile.height, height) }
    for left in 0..width by plan.tile.width {
      columns = Span { start: left, end: min(left + plan.tile.width, width) }
      output.paste(compute_tile(plan, inputs, Region { columns, rows }))
    }
  }

  output
}

fn compute_tile(plan: Plan, inputs: Inputs, tile: Region) -> Grid {
  layout = plan.layout
  var buffers = List<Grid?>.filled(layout.slots.size, none)
  for step, slot in layout.slots {
    if not slot.placement.is_buffered { continue }
    for index in 0..step {
      if not layout.is_held(index, step) { buffers[index] = none }
    }

    buffer = fill_buffer(layout, inputs, buffers, step, tile)
    buffers[step] = buffer
  }

  buffers[layout.program.output_index()].take() else panic("the output has a buffer")
}

// A buffer only joins the others once this has computed all of its cells.
fn fill_buffer(
  layout: Layout,
  inputs: Inputs,
  buffers: [Grid?],
  index: Size,
  tile: Region,
) -> Grid {
  region = layout.needs[index].region(tile)
  var buffer = Grid(region)
  for y in region.rows.start..region.rows.end {
    for x in region.columns.start..region.columns.end {
      buffer.set(x, y, compute(layout, inputs, buffers, index, x, y))
    }
  }

  buffer
}

fn compute(layout: Layout, inputs: Inputs, buffers: [Grid?], index: Size, x: Int, y: Int) -> Cell {
  match layout.program.stages[index].body {
    :input(position) => inputs.grids[position].at(x, y)
    :formula(formula) => evaluate(layout, inputs, buffers, index, formula, x, y)
  }
}

// Evaluates a part of the formula of the stage at `index`.
fn evaluate(
  layout: Layout,
  inputs: Inputs,
  buffers: [Grid?],
  index: Size,
  formula: Expr,
  x: Int,
  y: Int,
) -> Cell {
  match formula {
    :constant(cell) => cell
    :read(position) =>
      reduce(layout, inputs, buffers, layout.program.stages[index].reads[position], x, y)
    :unary(operator, operand) =>
      operator.apply(evaluate(layout, inputs, buffers, index, operand, x, y))
    :binary(operator, left, right) => operator.apply(
      evaluate(layout, inputs, buffers, index, left, x, y),
      evaluate(layout, inputs, buffers, index, right, x, y),
    )
    :fill(cell, fallback) => cells.fill(
      evaluate(layout, inputs, buffers, index, cell, x, y),
      evaluate(layout, inputs, buffers, index, fallback, x, y),
    )
    :choose(condition, yes, no) => cells.choose(
      evaluate(layout, inputs, buffers, index, condition, x, y),
      evaluate(layout, inputs, buffers, index, yes, x, y),
      evaluate(layout, inputs, buffers, index, no, x, y),
    )
  }
}

fn reduce(layout: Layout, inputs: Inputs, buffers: [Grid?], read: Read, x: Int, y: Int) -> Cell {
  // The edge is that of the source's whole grid, and never that of its buffer.
  Shape { width, height } = layout.needs[read.source].shape
  columns = read.columns.span(x, read.edge, width)
  rows = read.rows.span(y, read.edge, height)
  var tally = Tally {}
  for v in rows.start..rows.end {
    for u in columns.start..columns.end {
      cell =
        fetch(layout, inputs, buffers, read.source, u.clamp(0, width - 1), v.clamp(0, height - 1))
      tally = tally.including(cell)
    }
  }

  tally.reduce(read.reducer)
}

// Reads a cell from its stage's buffer, or computes it if that stage is inlined.
fn fetch(layout: Layout, inputs: Inputs, buffers: [Grid?], index: Size, x: Int, y: Int) -> Cell {
  if not layout.slots[index].placement.is_buffered {
    return compute(layout, inputs, buffers, index, x, y)
  }

  buffer = buffers[index] else panic("a buffer is held until its last use")
  buffer.at(x, y)
}
