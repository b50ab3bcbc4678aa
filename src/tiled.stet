// Runs a plan's loops, one tile of the output at a time.
import ./cells { Cell, Tally }
import ./geometry { Region, Shape, Span }
import ./grid { Grid, Inputs }
import ./plan { Layout, Plan }
import ./program { Expr, Read }

pub fn run(plan: Plan, inputs: Inputs) -> Grid {
  require inputs.shape == plan.layout.input_shape

  Shape { width, height } = plan.layout.output_shape()
  var output = Grid(plan.layout.output_shape().region())
  for top in 0..height by plan.tile.height {
    rows = Span { start: top, end: min(top + plan.tile.height, height) }
    for left in 0..width by plan.tile.width {
      columns = Span { start: left, end: min(left + plan.tile.width, width) }
      output.paste(compute_tile(plan, inputs, Region { columns, rows }))
    }
  }

  output
}

// All that one tile's loops can see. `step` is the stage whose buffer is being filled.
type Workspace {
  layout: read Layout,
  inputs: read Inputs,
  tile: Region,
  buffers: List<Grid?>,
  step: Size = 0,
}

fn compute_tile(plan: Plan, inputs: Inputs, tile: Region) -> Grid {
  layout = plan.layout
  var workspace = Workspace { layout, inputs, tile, buffers: List.filled(layout.slots.size, none) }
  for step, slot in layout.slots {
    if not slot.placement.is_buffered { continue }
    workspace.advance(step)
    buffer = workspace.fill_buffer()
    workspace.buffers[step] = buffer
  }

  workspace.buffers[layout.program.output_index()].take() else panic("the output has a buffer")
}

// Frees the buffers that no loop from `step` on will read.
fn Workspace.advance(edit self, step: Size) {
  @step = step
  for index in 0..step {
    if not @layout.is_held(index, step) { @buffers[index] = none }
  }
}

// A buffer only joins the others once this has computed all of its cells.
fn Workspace.fill_buffer(self) -> Grid {
  region = @layout.needs[@step].region(@tile)
  var buffer = Grid(region)
  for y in region.rows.start..region.rows.end {
    for x in region.columns.start..region.columns.end { buffer.set(x, y, @compute(@step, x, y)) }
  }

  buffer
}

fn Workspace.compute(self, index: Size, x: Int, y: Int) -> Cell {
  match @layout.program.stages[index].body {
    :input(position) => @inputs.grids[position].at(x, y)
    :formula(formula) => @evaluate(index, formula, x, y)
  }
}

// Evaluates a part of the formula of the stage at `index`.
fn Workspace.evaluate(self, index: Size, formula: Expr, x: Int, y: Int) -> Cell {
  match formula {
    :constant(cell) => cell
    :read(position) => @reduce(@layout.program.stages[index].reads[position], x, y)
    :unary(operator, operand) => operator.apply(@evaluate(index, operand, x, y))
    :binary(operator, left, right) =>
      operator.apply(@evaluate(index, left, x, y), @evaluate(index, right, x, y))
    :fill(cell, fallback) =>
      cells.fill(@evaluate(index, cell, x, y), @evaluate(index, fallback, x, y))
    :choose(condition, yes, no) => cells.choose(
      @evaluate(index, condition, x, y),
      @evaluate(index, yes, x, y),
      @evaluate(index, no, x, y),
    )
  }
}

fn Workspace.reduce(self, read: Read, x: Int, y: Int) -> Cell {
  // The edge is that of the source's whole grid, and never that of its buffer.
  Shape { width, height } = @layout.needs[read.source].shape
  columns = read.columns.span(x, read.edge, width)
  rows = read.rows.span(y, read.edge, height)
  var tally = Tally {}
  for v in rows.start..rows.end {
    for u in columns.start..columns.end {
      tally = tally.including(@fetch(read.source, u.clamp(0, width - 1), v.clamp(0, height - 1)))
    }
  }

  tally.reduce(read.reducer)
}

fn Workspace.fetch(self, index: Size, x: Int, y: Int) -> Cell {
  is_buffered = @layout.slots[index].placement.is_buffered
  if is_buffered { @read_buffer(index, x, y) } else { @compute(index, x, y) }
}

fn Workspace.read_buffer(self, index: Size, x: Int, y: Int) -> Cell {
  buffer = @buffers[index] else panic("a buffer is held until its last use")
  buffer.at(x, y)
}
