// The terms in which a Workspace's claims are stated, and their lemmas.
part of tiled

spec fn is_tile_of(layout: Layout, inputs: Inputs, tile_grains: Region) -> Bool {
  output = layout.in_grains(layout.output_shape())
  inputs.shape == layout.input_shape
    and 0 <= tile_grains.columns.start < tile_grains.columns.end <= output.width
    and 0 <= tile_grains.rows.start < tile_grains.rows.end <= output.height
}

// Whether a region is the output cells of a tile's grains.
spec fn is_under(region: Region, layout: Layout, tile_grains: Region) -> Bool {
  output = layout.output_shape()
  region.columns.start == tile_grains.columns.start * layout.grain.width
    and region.columns.end == min(tile_grains.columns.end * layout.grain.width, output.width)
    and region.rows.start == tile_grains.rows.start * layout.grain.height
    and region.rows.end == min(tile_grains.rows.end * layout.grain.height, output.height)
}

// Whether a region that has one cell of a chunk of the output has all the others too.
spec fn splits_no_chunk(region: Region, layout: Layout) -> Bool {
  output = layout.output_shape()
  has_whole_chunks(region.columns, layout.chunk.width, output.width)
    and has_whole_chunks(region.rows, layout.chunk.height, output.height)
}

spec fn has_whole_chunks(span: Span, chunk: Side, side: Side) -> Bool {
  every inside in span.start..span.end {
    every other in 0..side {
      if other / chunk == inside / chunk { span.has(other) }
    }
  }
}

// Whether a tile may start or end here, if tiles of this step cover this side. All are in grains.
spec fn is_cut(at: Int, step: Side, side: Side) -> Bool { at % step == 0 or at == side }

proof fn tile_splits_no_chunk(plan: Plan, tile_grains: Region, region: Region) {
  spec layout = plan.layout
  spec (step, all) = (layout.in_grains(plan.tile), layout.in_grains(layout.output_shape()))

  require is_under(region, layout, tile_grains)
  require 0 <= tile_grains.columns.start, tile_grains.columns.end <= all.width
  require 0 <= tile_grains.rows.start, tile_grains.rows.end <= all.height
  require is_cut(tile_grains.columns.start, step.width, all.width),
    is_cut(tile_grains.columns.end, step.width, all.width)
  require is_cut(tile_grains.rows.start, step.height, all.height),
    is_cut(tile_grains.rows.end, step.height, all.height)

  claim splits_no_chunk(region, layout)

  output = layout.output_shape()
  span_splits_no_chunk(
    tile_grains.columns, region.columns, plan.tile.width, layout.grain.width, layout.chunk.width,
    output.width,
  )
  span_splits_no_chunk(
    tile_grains.rows, region.rows, plan.tile.height, layout.grain.height, layout.chunk.height,
    output.height,
  )
}

proof fn span_splits_no_chunk(
  in_grains: Span,
  in_cells: Span,
  tile: Side,
  grain: Side,
  chunk: Side,
  side: Side,
) {
  spec (step, all) = (tile.ceil_div(grain), side.ceil_div(grain))

  require tile == side or (tile % grain == 0 and tile % chunk == 0)
  require 0 <= in_grains.start, in_grains.end <= all
  require is_cut(in_grains.start, step, all), is_cut(in_grains.end, step, all)
  require in_cells.start == in_grains.start * grain,
    in_cells.end == min(in_grains.end * grain, side)

  claim has_whole_chunks(in_cells, chunk, side)

  if in_grains.start < all {
    cut_is_between_chunks(in_grains.start, tile, grain, chunk, side)
  }

  if in_grains.end < all {
    cut_is_between_chunks(in_grains.end, tile, grain, chunk, side)
  }
}

// A cut inside the output comes after a whole number of tiles, each of which is whole chunks.
proof fn cut_is_between_chunks(at: Int, tile: Side, grain: Side, chunk: Side, side: Side) {
  require tile == side or (tile % grain == 0 and tile % chunk == 0)
  require 0 <= at < side.ceil_div(grain), at % tile.ceil_div(grain) == 0
  claim at * grain % chunk == 0
}

// Whether a grid holds all that the tile needs of a stage, fully computed.
spec fn Workspace.is_complete(self, index: Size, buffer: Grid) -> Bool {
  @layout.needs.get(index) is some(need)
    and need.is_region(buffer.region, @tile_grains)
    and meaning.is_right(buffer, @layout.program, @inputs, index)
}

// Whether the buffers before `step` are complete, if a loop from there on will read them.
spec fn Workspace.is_ready_for(self, step: Int) -> Bool {
  is_tile_of(@layout, @inputs, @tile_grains)
    and @buffers.size == @layout.slots.size
    and every index, slot in @layout.slots {
      if index < step <= slot.last_use and slot.placement.is_buffered {
        @buffers[index] is some(buffer) and @is_complete(index, buffer)
      }
    }
}

// Whether the loops before `step` have run, and have left just the buffers that are still wanted.
spec fn Workspace.is_done_before(self, step: Int) -> Bool {
  @buffers.size == @layout.slots.size and every index, slot in @layout.slots {
    is_wanted = step <= slot.last_use or index == @layout.slots.size - 1
    (@buffers[index] is not none) == (slot.placement.is_buffered and index < step and is_wanted)
      and if @buffers[index] is some(buffer) { @is_complete(index, buffer) }
  }
}

proof fn each_is_used_later(layout: Layout) {
  claim every index in 0..layout.slots.size - 1 { layout.slots[index].last_use > index }
}

// Only inlined stages lie between two loops, and nothing is freed at those.
proof fn no_loop_is_skipped(workspace: Workspace, loops: [Loop], at: Size) {
  require outline.are_in_order(loops, workspace.layout, workspace.layout.slots.size)
  require at < loops.size
  require workspace.is_done_before(if at == 0 { 0 } else { loops[at - 1].stage + 1 })
  claim workspace.is_done_before(loops[at].stage)

  // The loops are in order, so a stage in the gap could be neither an earlier one's nor a later's.
  done = if at == 0 { 0 } else { loops[at - 1].stage + 1 }
  prove every other, each in loops {
    if other < at { each.stage < done } else { each.stage >= loops[at].stage }
  }

  // So it has no buffer.
  prove every index in done..loops[at].stage {
    not workspace.layout.slots[index].placement.is_buffered
  }
}

spec fn Workspace.needs(self, index: Size, x: Int, y: Int) -> Bool {
  @layout.needs.get(index) is some(need) and need.has(@tile_grains, x, y)
}

// Whether the current loop may evaluate a stage's formula at this cell.
spec fn Workspace.may_compute(self, index: Size, x: Int, y: Int) -> Bool {
  @is_ready_for(@step)
    and @needs(index, x, y)
    and index <= @step <= @layout.slots[index].last_run(index)
}

// All that a stage reads at a cell lies in the tile's region of a source that's still available.
proof fn window_is_needed(workspace: Workspace, index: Size, read: Read, x: Int, y: Int) {
  require workspace.may_compute(index, x, y), workspace.layout.program.stages[index].reads.has(read)
  claim read.source < workspace.step <= workspace.layout.slots[read.source].last_use
  claim workspace.needs_window(
    read.source,
    meaning.window_of(workspace.layout.program, workspace.inputs, read, x, y),
  )

  Workspace { layout, inputs, tile_grains, .. } = workspace
  (source, reader) = (layout.needs[read.source], layout.needs[index])
  scale = layout.program.stages[read.source].scale
  output_scale = layout.program.stages[layout.program.output_index()].scale
  window = meaning.window_of(layout.program, inputs, read, x, y)
  prove source.covers(reader, read)
    and source.is_for(layout.program, inputs.shape, layout.grain, read.source)
  prove window.width == source.shape.width and window.height == source.shape.height
  borders.starts_on_grid(
    tile_grains.columns.start, source.columns.step, scale.width, layout.grain.width,
    output_scale.width, inputs.shape.width,
  )
  borders.starts_on_grid(
    tile_grains.rows.start, source.rows.step, scale.height, layout.grain.height,
    output_scale.height, inputs.shape.height,
  )
  prove every u in window.left..window.right {
    source.columns.has(tile_grains.columns, window.width, meaning.nearest(u, window.width))
  } by {
    borders.has_what_is_read(
      source.columns, reader.columns, read.columns, read.edge, tile_grains.columns, x, u,
      window.width,
    )
  }

  prove every v in window.top..window.bottom {
    source.rows.has(tile_grains.rows, window.height, meaning.nearest(v, window.height))
  } by {
    borders.has_what_is_read(
      source.rows, reader.rows, read.rows, read.edge, tile_grains.rows, y, v, window.height,
    )
  }
}

spec fn Workspace.needs_window(self, index: Size, window: meaning.Window) -> Bool {
  every v in window.top..window.bottom {
    every u in window.left..window.right {
      @needs(index, meaning.nearest(u, window.width), meaning.nearest(v, window.height))
    }
  }
}

// A window that's clipped to the grid reads its own cells, and not the nearest ones.
proof fn region_is_needed(
  workspace: Workspace,
  index: Size,
  window: meaning.Window,
  region: Region,
) {
  require workspace.needs_window(index, window), window.is_region(region)
  require 0 <= window.left,
    window.right <= window.width,
    0 <= window.top,
    window.bottom <= window.height
  claim workspace.needs_region(index, region)
}

spec fn Workspace.needs_region(self, index: Size, region: Region) -> Bool {
  every v in region.rows.start..region.rows.end {
    every u in region.columns.start..region.columns.end { @needs(index, u, v) }
  }
}

spec fn bytes_of(buffer: Grid?) -> Int {
  if buffer is some(grid) { grid.bytes() } else { 0 }
}

spec fn Workspace.bytes(self) -> Int {
  range_list(0, @buffers.size).sum(index => bytes_of(@buffers[index]))
}

proof fn fits_estimate(workspace: Workspace, plan: Plan) {
  require identical(workspace.layout, plan.layout), workspace.step < plan.layout.slots.size
  require workspace.buffers.size == plan.layout.slots.size

  spec full = plan.layout.in_grains(plan.tile)

  require workspace.tile_grains.columns.end - workspace.tile_grains.columns.start <= full.width
  require workspace.tile_grains.rows.end - workspace.tile_grains.rows.start <= full.height
  require every index, buffer in workspace.buffers {
    if buffer is some(grid) {
      plan.layout.is_held(index, workspace.step) and workspace.is_complete(index, grid)
    }
  }

  claim workspace.bytes() <= plan.peak_bytes

  prove every index in 0..workspace.buffers.size {
    bytes_of(workspace.buffers[index]) <= plan.layout.share(index, workspace.step, plan.tile)
  } by {
    if workspace.buffers[index] is some(grid) {
      borders.fits_capacity(plan.layout.needs[index], grid.region, workspace.tile_grains, full)
    }
  }

  prove workspace.bytes() <= plan.layout.estimate(workspace.step, plan.tile)
}

// Whether a tile has the plan's size, and none of its regions is cut off by an edge.
spec fn is_full(plan: Plan, tile_grains: Region) -> Bool {
  full = plan.layout.in_grains(plan.tile)
  tile_grains.columns.end - tile_grains.columns.start == full.width
    and tile_grains.rows.end - tile_grains.rows.start == full.height
    and every need in plan.layout.needs { need.is_clear_of_edges(tile_grains) }
}

proof fn fills_estimate(workspace: Workspace, plan: Plan) {
  require identical(workspace.layout, plan.layout), workspace.buffers.size == plan.layout.slots.size
  require every index, buffer in workspace.buffers {
    (buffer is not none) == plan.layout.is_held(index, workspace.step)
      and if buffer is some(grid) { workspace.is_complete(index, grid) }
  }

  claim if is_full(plan, workspace.tile_grains) {
    workspace.bytes() == plan.layout.estimate(workspace.step, plan.tile)
  }

  if is_full(plan, workspace.tile_grains) {
    prove every index in 0..workspace.buffers.size {
      bytes_of(workspace.buffers[index]) == plan.layout.share(index, workspace.step, plan.tile)
    } by {
      if workspace.buffers[index] is some(grid) {
        borders.fills_capacity(
          plan.layout.needs[index],
          grid.region,
          workspace.tile_grains,
          plan.layout.in_grains(plan.tile),
        )
      }
    }
  }
}
