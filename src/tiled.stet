// Runs a plan's loops, one tile of the output at a time.
part proofs/tiled

import ./blend
import ./borders
import ./cells { Cell, Reducer, Tally }
import ./geometry { Region, Shape, Side, Span }
import ./grid { Grid, Inputs }
import ./meaning
import ./outline { Loop }
import ./plan { Layout, Plan }
import ./program { Expr, Read }
import ./whole

pub fn run(plan: Plan, inputs: Inputs) -> Grid {
  require inputs.shape == plan.layout.input_shape
  spec program = plan.layout.program
  spec last = program.output_index()
  claim result.region == plan.layout.output_shape().region()
  claim meaning.is_right(result, program, inputs, last)

  // Tiles are counted in grains, so none can cut through a coarse cell.
  Shape { width, height } = plan.layout.in_grains(plan.layout.output_shape())
  grains_per_tile = plan.layout.in_grains(plan.tile)
  spec grain = plan.layout.grain
  loops = outline.loops(plan)
  var output = Grid(plan.layout.output_shape().region())
  var top = 0
  while top < height {
    invariant is_cut(top, grains_per_tile.height, height)

    rows = Span { start: top, end: min(top + grains_per_tile.height, height) }
    var left = 0
    while left < width {
      invariant is_cut(left, grains_per_tile.width, width)
      invariant meaning.is_right_so_far(
        output,
        program,
        inputs,
        last,
        left * grain.width,
        top * grain.height,
        rows.end * grain.height,
      )

      columns = Span { start: left, end: min(left + grains_per_tile.width, width) }
      computed = compute_tile(plan, loops, inputs, Region { columns, rows })

      // No chunk of the output is shared by two tiles.
      proof tile_splits_no_chunk(plan, Region { columns, rows }, computed.region)
      holds(proof_only(splits_no_chunk(computed.region, plan.layout)))

      output.paste(computed)
      left = columns.end
    }

    top = rows.end
  }

  output
}

// Tiled output equals whole-grid output cell for cell, whatever the plan. The program doesn't call
// this, which is here for its claim.
pub fn matches_whole_grid(plan: Plan, inputs: Inputs, x: Int, y: Int) -> ProofOnly<Bool> {
  claim result

  (tiled, untiled) = (run(plan, inputs), whole.run(plan.layout.program, inputs))
  proof_only(tiled.region == untiled.region and tiled.cell(x, y) == untiled.cell(x, y))
}

// All that one tile's loops can see. `step` is the stage whose buffer is being filled.
type Workspace {
  layout: read Layout,
  inputs: read Inputs,
  tile_grains: Region,
  buffers: List<Grid?>,
  step: Size = 0,
}

fn compute_tile(plan: Plan, loops: [Loop], inputs: Inputs, tile_grains: Region) -> Grid {
  proved require outline.are_in_order(loops, plan.layout, plan.layout.slots.size)
  proved require every each in loops { each.frees_last_uses(plan.layout) }
  proved require is_tile_of(plan.layout, inputs, tile_grains)
  spec full = plan.layout.in_grains(plan.tile)
  proved require tile_grains.columns.size() <= full.width and tile_grains.rows.size() <= full.height
  claim is_under(result.region, plan.layout, tile_grains)
  claim meaning.is_right(result, plan.layout.program, inputs, plan.layout.program.output_index())

  layout = plan.layout
  var workspace = Workspace {
    layout,
    inputs,
    tile_grains,
    buffers: List.filled(layout.slots.size, none),
  }

  proof each_is_used_later(layout)
  for at, each in loops {
    invariant workspace.tile_grains == tile_grains
      and identical(workspace.layout, layout)
      and identical(workspace.inputs, inputs)
    invariant workspace.is_done_before(if at == 0 { 0 } else { loops[at - 1].stage + 1 })

    step = each.stage
    workspace.step = step
    proof no_loop_is_skipped(workspace, loops, at)
    buffer = workspace.fill_buffer()
    workspace.buffers[step] = buffer

    // This is when the tile holds the most, since the rest of the step only frees.
    proof fits_estimate(workspace, plan)
    holds(proof_only(workspace.bytes() <= plan.peak_bytes <= plan.budget))

    // Away from the edges, a full tile takes all of this step's estimate.
    proof fills_estimate(workspace, plan)
    holds(
      proof_only(
        if is_full(plan, tile_grains) { workspace.bytes() == layout.estimate(step, plan.tile) }
      )
    )

    workspace.free(each.freed)
  }

  workspace.buffers[layout.program.output_index()].take() else panic("the output has a buffer")
}

// States a rule at one point in a function. Each call has to prove it.
fn holds(fact: ProofOnly<Bool>) {
  proved require fact
}

fn Workspace.free(edit self, freed: [Size]) {
  claim identical(self, Workspace { ..old self, buffers: @buffers })
    and @buffers.size == (old @buffers).size
  claim every index, buffer in @buffers {
    identical(buffer, if freed.has(index) { none } else { (old @buffers)[index] })
  }

  for index in freed { @buffers[index] = none }
}

// A buffer only joins the others once this has computed all of its cells.
fn Workspace.fill_buffer(self) -> Grid {
  proved require @is_ready_for(@step)
    and @step < @layout.slots.size
    and @layout.slots[@step].placement.is_buffered
  claim @is_complete(@step, result)

  region = @layout.needs[@step].region(@tile_grains)
  var buffer = Grid(region)
  for y in region.rows.start..region.rows.end {
    for x in region.columns.start..region.columns.end {
      invariant meaning.is_right_so_far(buffer, @layout.program, @inputs, @step, x, y, y + 1)

      buffer.set(x, y, @compute(@step, x, y))
    }
  }

  buffer
}

fn Workspace.compute(self, index: Size, x: Int, y: Int) -> Cell {
  proved require @may_compute(index, x, y)
  claim result == meaning.cell(@layout.program, @inputs, index, x, y)

  match @layout.program.stages[index].body {
    :input(position) => @inputs.grids[position].at(x, y)
    :formula(formula) => @evaluate(index, formula, x, y)
  }
}

// Evaluates a part of the formula of the stage at `index`. A branch or a fallback may be costly, so
// it's only evaluated where it's used.
fn Workspace.evaluate(self, index: Size, formula: Expr, x: Int, y: Int) -> Cell {
  proved require @may_compute(index, x, y)
  claim result == meaning.value(@layout.program, @inputs, index, formula, x, y)

  match formula {
    :constant(cell) => cell
    :read(position) => {
      read = @layout.program.stages[index].reads[position]
      match read.combiner {
        :reduce(reducer) => @reduce(index, read, reducer, x, y)
        :blend => @interpolate(index, read, x, y)
      }
    }
    :unary(operator, operand) => operator.apply(@evaluate(index, operand, x, y))
    :binary(operator, left, right) =>
      operator.apply(@evaluate(index, left, x, y), @evaluate(index, right, x, y))
    :fill(first, fallback) => {
      cell = @evaluate(index, first, x, y)
      if cell is :missing { @evaluate(index, fallback, x, y) } else { cell }
    }
    :choose(condition, yes, no) => {
      cell = @evaluate(index, condition, x, y)
      :number(value) = cell else return cell
      @evaluate(index, if value != 0 { yes } else { no }, x, y)
    }
  }
}

fn Workspace.reduce(self, index: Size, read: Read, reducer: Reducer, x: Int, y: Int) -> Cell {
  proved require @may_compute(index, x, y) and @layout.program.stages[index].reads.has(read)
  proved require read.combiner == :reduce(reducer)
  claim result == meaning.read_value(@layout.program, @inputs, read, x, y)

  // The edge is that of the source's whole grid, and never that of its buffer.
  Shape { width, height } = @layout.needs[read.source].shape
  columns = read.columns.span(x, read.edge, width)
  rows = read.rows.span(y, read.edge, height)
  spec window = meaning.window_of(@layout.program, @inputs, read, x, y)
  proof window_is_needed(self, index, read, x, y)
  prove window.width == width and window.height == height
  prove window.left == columns.start
    and window.right == columns.end
    and window.top == rows.start
    and window.bottom == rows.end
  var tally = Tally {}
  for v in rows.start..rows.end {
    invariant tally.is_of(meaning.rows_above(@layout.program, @inputs, window, v))

    spec above = meaning.rows_above(@layout.program, @inputs, window, v)
    for u in columns.start..columns.end {
      invariant tally.is_of(meaning.row_before(@layout.program, @inputs, window, above, u, v))

      prove @needs(read.source, meaning.nearest(u, window.width), meaning.nearest(v, window.height))
      tally = tally.including(@fetch(read.source, u.clamp(0, width - 1), v.clamp(0, height - 1)))
    }
  }

  tally.reduce(reducer)
}

fn Workspace.interpolate(self, index: Size, read: Read, x: Int, y: Int) -> Cell {
  proved require @may_compute(index, x, y) and @layout.program.stages[index].reads.has(read)
  proved require read.combiner is :blend
  claim result == meaning.read_value(@layout.program, @inputs, read, x, y)

  region = read.blended_region(x, y, @layout.needs[read.source].shape)
  spec window = meaning.window_of(@layout.program, @inputs, read, x, y)
  proof window_is_needed(self, index, read, x, y)
  prove window.width == @layout.needs[read.source].shape.width
    and window.height == @layout.needs[read.source].shape.height
  prove window.is_region(region)
  proof region_is_needed(self, read.source, window, region)
  (left, top) = (region.columns.start, region.rows.start)
  corners = [
    @fetch_in(read.source, region, left, top),
    @fetch_in(read.source, region, left + 1, top),
    @fetch_in(read.source, region, left, top + 1),
    @fetch_in(read.source, region, left + 1, top + 1),
  ]

  blend.at(corners, region, read.parts(), x, y)
}

fn Workspace.fetch_in(self, index: Size, region: Region, x: Int, y: Int) -> Cell {
  proved require @is_ready_for(@step)
    and @needs_region(index, region)
    and index < @step <= @layout.slots[index].last_use
  claim result
    == if region.has(x, y) { meaning.cell(@layout.program, @inputs, index, x, y) } else { :missing }

  if region.has(x, y) { @fetch(index, x, y) } else { :missing }
}

fn Workspace.fetch(self, index: Size, x: Int, y: Int) -> Cell {
  proved require @is_ready_for(@step)
    and @needs(index, x, y)
    and index < @step <= @layout.slots[index].last_use
  claim result == meaning.cell(@layout.program, @inputs, index, x, y)

  is_buffered = @layout.slots[index].placement.is_buffered
  if is_buffered { @read_buffer(index, x, y) } else { @compute(index, x, y) }
}

fn Workspace.read_buffer(self, index: Size, x: Int, y: Int) -> Cell {
  // Every cell that's read from a buffer has already been computed.
  proved require @buffers.get(index) is some(some(buffer))
    and buffer.region.has(x, y)
    and buffer.cell(x, y) == meaning.cell(@layout.program, @inputs, index, x, y)
  claim result == meaning.cell(@layout.program, @inputs, index, x, y)

  buffer = @buffers[index] else panic("a buffer is held until its last use")
  buffer.at(x, y)
}
