// Lemmas about regions, and the invariant of `infer`.
part of borders

// Wherever a tile is, its region has no more cells than the estimate allows for.
pub proof fn fits_capacity(need: Need, region: Region, tile_grains: Region, limit: Shape) {
  require need.is_region(region, tile_grains)
  require tile_grains.columns.end - tile_grains.columns.start <= limit.width
  require tile_grains.rows.end - tile_grains.rows.start <= limit.height
  claim (region.columns.end - region.columns.start) * (region.rows.end - region.rows.start)
    <= need.most_cells(limit)

  prove region.columns.end - region.columns.start
    <= need.columns.most_cells(limit.width, need.shape.width)
  prove region.rows.end - region.rows.start <= need.rows.most_cells(limit.height, need.shape.height)
}

// If a tile needs a reader's cell at `at`, it needs each cell of the source that's read from there.
pub proof fn has_what_is_read(
  source: Footprint,
  reader: Footprint,
  reach: Reach,
  edge: Edge,
  tile_grains: Span,
  at: Int,
  read_at: Int,
  side: Int,
) {
  require source.covers(reader, reach, edge)
  require 0 <= tile_grains.start < tile_grains.end, tile_grains.start * source.step < side
  require tile_grains.start * reader.step + reader.low
    <= at
    <= (tile_grains.end - 1) * reader.step + reader.high
  require meaning.first_read(reach, at) <= read_at <= meaning.last_read(reach, at)
  require edge is :nearest or 0 <= read_at < side
  claim source.has(tile_grains, side, max(0, min(read_at, side - 1)))

  moves_by_grains(reach, reader.low, tile_grains.start, reader.step, source.step)
  moves_by_grains(reach, reader.high, tile_grains.end - 1, reader.step, source.step)
  reads_in_order(reach, tile_grains.start * reader.step + reader.low, at)
  reads_in_order(reach, at, (tile_grains.end - 1) * reader.step + reader.high)
}

// A cell that's some grains further on reads cells that are as many grains further on.
proof fn moves_by_grains(reach: Reach, at: Int, count: Int, reader_step: Int, source_step: Int) {
  require source_step * reach.parts == reader_step * reach.step

  spec moved = count * reader_step + at
  claim meaning.first_read(reach, moved) == count * source_step + meaning.first_read(reach, at)
  claim meaning.last_read(reach, moved) == count * source_step + meaning.last_read(reach, at)

  whole_parts_divide_out(count * source_step, at * reach.step + reach.low, reach.parts)
  whole_parts_divide_out(count * source_step, at * reach.step + reach.high, reach.parts)
}

proof fn whole_parts_divide_out(count: Int, rest: Int, parts: Int) {
  require parts > 0
  claim (count * parts + rest).floor_div(parts) == count + rest.floor_div(parts)
}

proof fn reads_in_order(reach: Reach, at: Int, later: Int) {
  require at <= later
  claim meaning.first_read(reach, at) <= meaning.first_read(reach, later)
  claim meaning.last_read(reach, at) <= meaning.last_read(reach, later)
}

// A grain has a whole number of the source's cells, so the division in `through` is exact.
proof fn step_is_exact(step: Int, scale: Side, reach: Reach, source_scale: Side, grain: Int) {
  require step >= 1, step * scale == grain, grains.divides(source_scale, grain)
  require scale * reach.parts == source_scale * reach.step

  spec source_step = step * reach.step / reach.parts
  claim source_step * reach.parts == step * reach.step and source_step * source_scale == grain

  prove step * reach.step == grain / source_scale * reach.parts
}

proof fn through_is_enough(
  reader: Need,
  need: Need,
  read: Read,
  program: Program,
  input_shape: Shape,
  grain: Shape,
  index: Size,
) {
  require grains.is_grain(grain, program), reader.is_for(program, input_shape, grain, index)
  require program.stages[index].reads.has(read), read.source < index
  require need.shape == input_shape.reduced_by(program.stages[read.source].scale)
  require need.columns.is_through(reader.columns, read.columns, read.edge)
  require need.rows.is_through(reader.rows, read.rows, read.edge)
  claim need.is_for(program, input_shape, grain, read.source) and need.covers(reader, read)

  (scale, source) = (program.stages[index].scale, program.stages[read.source].scale)
  output = program.stages[program.output_index()].scale
  step_is_exact(
    reader.columns.step,
    scale.width,
    read.columns,
    source.width,
    grain.width * output.width,
  )
  step_is_exact(
    reader.rows.step,
    scale.height,
    read.rows,
    source.height,
    grain.height * output.height,
  )
}

spec fn Footprint.is_through(self, reader: Footprint, reach: Reach, edge: Edge) -> Bool {
  @step == reader.step * reach.step / reach.parts
    and @low <= meaning.first_read(reach, reader.low)
    and @high >= meaning.last_read(reach, reader.high)
    and (edge is :missing or @low <= 0 <= @high)
}

// A grain of the output lies over at least one cell of each stage, even if it's a partial one.
pub proof fn starts_on_grid(
  at: Int,
  step: Int,
  scale: Side,
  grain: Side,
  output_scale: Side,
  input_side: Side,
) {
  require step >= 1, step * scale == grain * output_scale
  require 0 <= at * grain < input_side.ceil_div(output_scale)
  claim at * step < input_side.ceil_div(scale)
}

spec fn is_covered(needs: [Need?], reader: Need?, read: Read) -> Bool {
  needs.get(read.source) is some(some(source))
    and reader is some(need)
    and source.covers(need, read)
}

// What holds once the reads of the stages from `done` on have been counted.
spec fn is_inferred_from(
  done: Int,
  needs: [Need?],
  program: Program,
  input_shape: Shape,
  grain: Shape,
) -> Bool {
  needs.size == program.stages.size
    and needs[program.output_index()] is some(output)
    and output.is_just_the_tile()
    and every index, stage in program.stages {
      (if needs[index] is some(need) { need.is_for(program, input_shape, grain, index) })
        and if index >= done {
          every read in stage.reads { is_covered(needs, needs[index], read) }
        }
    }
}

pub proof fn capacity_grows(need: Need, grains_per_tile: Shape, larger: Shape) {
  require larger.width >= grains_per_tile.width, larger.height >= grains_per_tile.height
  claim 0 < need.most_cells(grains_per_tile) <= need.most_cells(larger)

  prove 0
    < need.columns.most_cells(grains_per_tile.width, need.shape.width)
    <= need.columns.most_cells(larger.width, need.shape.width)
  prove 0
    < need.rows.most_cells(grains_per_tile.height, need.shape.height)
    <= need.rows.most_cells(larger.height, need.shape.height)
}

spec fn are_narrowest_so_far(
  needs: [Need?],
  program: Program,
  input_shape: Shape,
  grain: Shape,
) -> Bool {
  every others: List<Need> {
    if are_enough(others, program, input_shape, grain) {
      every index, found in needs {
        if found is some(need) { others.get(index) is some(other) and need.is_within(other) }
      }
    }
  }
}

// What covers the reads of a wider reader takes in all that `through` asks for.
proof fn through_is_narrowest(reader: Need, wider: Need, source: Need, read: Read, shape: Shape) {
  require reader.is_within(wider), source.covers(wider, read)
  claim if reader.through(read, shape) returns need { need.is_within(source) }

  reads_in_order(read.columns, wider.columns.low, reader.columns.low)
  reads_in_order(read.columns, reader.columns.high, wider.columns.high)
  reads_in_order(read.rows, wider.rows.low, reader.rows.low)
  reads_in_order(read.rows, reader.rows.high, wider.rows.high)
}

spec fn are_read(needs: [Need?], program: Program) -> Bool {
  every index, need in needs {
    need is none or index == program.output_index() or program.is_read(index)
  }
}

// Away from the edges, a full tile's region has all the cells that the estimate allows for.
pub proof fn fills_capacity(need: Need, region: Region, tile_grains: Region, limit: Shape) {
  require need.is_region(region, tile_grains), need.is_clear_of_edges(tile_grains)
  require tile_grains.columns.end - tile_grains.columns.start == limit.width
  require tile_grains.rows.end - tile_grains.rows.start == limit.height
  claim (region.columns.end - region.columns.start) * (region.rows.end - region.rows.start)
    == need.most_cells(limit)

  prove region.columns.end - region.columns.start
    == need.columns.most_cells(limit.width, need.shape.width)
  prove region.rows.end - region.rows.start == need.rows.most_cells(limit.height, need.shape.height)
}
