// The bounds, edge tests and frees of a plan's loops, as data. tiled.stet follows these loops and
// frees, and the rest is proved here to be what it runs, so that loops.stet only has to spell them.
part proofs/outline

import ./arithmetic
import ./borders { Footprint }
import ./cells { Cell, Reducer }
import ./geometry { Region, Shape, Side, Span }
import ./grid { Inputs }
import ./meaning
import ./plan { Layout, Plan }
import ./program { Combiner, Edge, Program, Reach, Read, Step }

// The coordinates from `step * first + start` up to `step * last + end`, or if each cell is split
// into `parts`, those of the cells that have these parts. With a missing edge they're clipped to
// the grid, and otherwise each stands for the nearest one that's on it.
pub data Range {
  step: Int,
  parts: Step = 1,
  start: Int,
  end: Int,
  side: Side,
  edge: Edge = :missing,
}

spec fn Range.start_at(self, first: Int) -> Int {
  @bound((@step * first + @start).floor_div(@parts))
}

spec fn Range.end_at(self, last: Int) -> Int {
  @bound((@step * last + @end - 1).floor_div(@parts) + 1)
}

spec fn Range.bound(self, unclipped: Int) -> Int {
  if @edge is :missing { max(0, min(unclipped, @side)) } else { unclipped }
}

spec fn Range.gives(self, span: Span, tile_grains: Span) -> Bool {
  span.start == @start_at(tile_grains.start) and span.end == @end_at(tile_grains.end)
}

// Makes a buffer for a stage and fills it, and then frees the buffers of some earlier stages.
pub data Loop { stage: Size, capacity: Shape, columns: Range, rows: Range, freed: List<Size> }

// Whether, for any tile, the loop fills just the region that a run does, in a buffer of the size
// that the estimate counts.
spec fn Loop.fills_its_region(self, plan: Plan) -> Bool {
  need = plan.layout.needs.get(@stage) else return false
  full = plan.layout.in_grains(plan.tile)
  @capacity.width == need.columns.most_cells(full.width, need.shape.width)
    and @capacity.height == need.rows.most_cells(full.height, need.shape.height)
    and every tile_grains: Region {
      every region: Region {
        need.is_region(region, tile_grains)
          == (@columns.gives(region.columns, tile_grains.columns)
            and @rows.gives(region.rows, tile_grains.rows))
      }
    }
}

pub spec fn Loop.frees_last_uses(self, layout: Layout) -> Bool {
  (every index in @freed { index < @stage }) and every index, slot in layout.slots {
    @freed.has(index) == (slot.placement.is_buffered and index < @stage == slot.last_use)
  }
}

// Whether there's one loop for each buffered stage before `end`, in order, and no other.
pub spec fn are_in_order(loops: [Loop], layout: Layout, end: Int) -> Bool {
  (every at in 1..loops.size { loops[at - 1].stage < loops[at].stage })
    and (every each in loops { each.stage < end })
    and every index, slot in layout.slots {
      (index < end and slot.placement.is_buffered) == any each in loops { each.stage == index }
    }
}

// Returns one tile's loops.
pub fn loops(plan: Plan) -> List<Loop> {
  claim are_in_order(result, plan.layout, plan.layout.slots.size)
  claim every each in result {
    each.fills_its_region(plan) and each.frees_last_uses(plan.layout)
  }

  var loops = List<Loop>()
  for step, slot in plan.layout.slots {
    if slot.placement.is_buffered { loops.push(loop_for(plan, step)) }
  }

  loops
}

fn loop_for(plan: Plan, step: Size) -> Loop {
  claim result.stage == step
    and result.fills_its_region(plan)
    and result.frees_last_uses(plan.layout)

  layout = plan.layout
  need = layout.needs[step]
  var freed = List<Size>()
  for index in 0..step {
    if layout.is_held(index, step) and not layout.is_held(index, step + 1) { freed.push(index) }
  }

  Loop {
    stage: step,
    capacity: layout.capacity(step, plan.tile),
    columns: footprint_range(need.columns, need.shape.width),
    rows: footprint_range(need.rows, need.shape.height),
    freed,
  }
}

fn footprint_range(footprint: Footprint, side: Side) -> Range {
  Range { step: footprint.step, start: -footprint.before(), end: footprint.after(), side }
}

// During each printed loop, the buffers that have been made and not freed are those that a run
// holds.
pub proof fn same_buffers_are_held(plan: Plan, current: Loop, index: Size) {
  require index < plan.layout.slots.size
  claim if loops(plan) returns all and all.has(current) {
    is_made = any each in all { each.stage == index and each.stage <= current.stage }
    is_freed = any each in all { each.freed.has(index) and each.stage < current.stage }
    plan.layout.is_held(index, current.stage) == (is_made and not is_freed)
  }

  slot = plan.layout.slots[index]
  prove plan.layout.slots[slot.last_use].placement.is_buffered
  prove index == plan.layout.program.output_index() or plan.layout.program.is_read(index)
  prove index == plan.layout.program.output_index() or slot.last_use > index
}

// A coordinate that's moved by an offset and divided by `parts`, and what's done in case that
// leaves the grid.
pub data Shift { offset: Int, parts: Step, guard: Guard }

pub type Guard = unneeded | not_negative | below(Side) | nearest(Side)

// The coordinate that's read. It's none if a test fails, which gives a missing cell.
spec fn Shift.from(self, at: Int) -> Int? {
  moved = (at + @offset).floor_div(@parts)
  match @guard {
    :unneeded => moved
    :not_negative => if moved >= 0 { moved } else { none }
    :below(side) => if moved < side { moved } else { none }
    :nearest(side) => meaning.nearest(moved, side)
  }
}

// How the loops read a source. Each case has its columns first, and then its rows.
pub type Access = one_cell(Shift, Shift) | window(Combiner, Range, Range)

spec fn Access.value(self, program: Program, inputs: Inputs, source: Size, x: Int, y: Int) -> Cell {
  match self {
    :one_cell(columns, rows) => {
      (some(u), some(v)) = (columns.from(x), rows.from(y)) else return :missing
      meaning.cell(program, inputs, source, u, v)
    }
    :window(combiner, columns, rows) => {
      window = meaning.Window {
        source,
        width: columns.side,
        height: rows.side,
        left: columns.start_at(x),
        right: columns.end_at(x),
        top: rows.start_at(y),
        bottom: rows.end_at(y),
      }

      match combiner {
        :reduce(reducer) =>
          arithmetic.reduce(reducer, meaning.rows_above(program, inputs, window, window.bottom))
        :blend => meaning.blended(
          program,
          inputs,
          window,
          Shape { width: columns.parts, height: rows.parts },
          x,
          y,
        )
      }
    }
  }
}

// Whether an access gives what a run gets from a read, at each cell of a reader with this shape.
spec fn Access.is_right(self, layout: Layout, read: Read, reader: Shape) -> Bool {
  every inputs: Inputs {
    every y in 0..reader.height {
      every x in 0..reader.width {
        if inputs.shape == layout.input_shape {
          @value(layout.program, inputs, read.source, x, y)
            == meaning.read_value(layout.program, inputs, read, x, y)
        }
      }
    }
  }
}

// Returns the access for one of the reads of the stage at `index`.
pub fn access(layout: Layout, index: Size, position: Size) -> Access {
  require index < layout.program.stages.size, position < layout.program.stages[index].reads.size
  claim result.is_right(
    layout,
    layout.program.stages[index].reads[position],
    layout.needs[index].shape,
  )

  read = layout.program.stages[index].reads[position]
  Shape { width, height } = layout.needs[read.source].shape
  if not read.is_one_cell() {
    return :window(
      read.combiner,
      window_range(read.columns, read.edge, width),
      window_range(read.rows, read.edge, height),
    )
  }

  columns = shift(read.columns, read.edge, width)
  rows = shift(read.rows, read.edge, height)
  proof source_is_under_reader(layout, index, read)
  proof one_cell_is_right(layout, read, layout.needs[index].shape, columns, rows)
  :one_cell(columns, rows)
}

fn window_range(reach: Reach, edge: Edge, side: Side) -> Range {
  Range { step: reach.step, parts: reach.parts, start: reach.low, end: reach.high + 1, side, edge }
}

fn shift(reach: Reach, edge: Edge, side: Side) -> Shift {
  // No access of one cell is ever off the grid.
  claim every at in 0..side * reach.parts {
    if result.from(at) is some(moved) { 0 <= moved < side }
  }

  Reach { low: offset, parts, .. } = reach
  if offset == 0 { return Shift { offset, parts, guard: :unneeded } }
  if edge is :nearest { return Shift { offset, parts, guard: :nearest(side) } }
  Shift { offset, parts, guard: if offset < 0 { :not_negative } else { :below(side) } }
}
