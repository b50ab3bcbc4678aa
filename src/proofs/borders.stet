// Lemmas about regions, and the invariant of `infer`.
part of borders

// Wherever a tile is, its region has no more cells than the estimate allows for.
pub proof fn fits_capacity(need: Need, region: Region, tile: Region, limit: Shape) {
  require need.is_region(region, tile)
  require tile.columns.end - tile.columns.start <= limit.width
  require tile.rows.end - tile.rows.start <= limit.height
  claim (region.columns.end - region.columns.start) * (region.rows.end - region.rows.start)
    <= need.most_cells(limit)

  prove region.columns.end - region.columns.start
    <= need.columns.most_cells(limit.width, need.shape.width)
  prove region.rows.end - region.rows.start <= need.rows.most_cells(limit.height, need.shape.height)
}

// If a tile needs a reader's cell at `at`, it needs each cell of the source that's read from there.
pub proof fn has_what_is_read(
  source: Footprint,
  reader: Footprint,
  reach: Reach,
  edge: Edge,
  tile: Span,
  at: Int,
  read_at: Int,
  side: Int,
) {
  require source.covers(reader, reach, edge)
  require 0 <= tile.start < tile.end, tile.start * source.step < side
  require tile.start * reader.step + reader.low <= at <= (tile.end - 1) * reader.step + reader.high
  require meaning.first_read(reach, at) <= read_at <= meaning.last_read(reach, at)
  require edge is :nearest or 0 <= read_at < side
  claim source.has(tile, side, max(0, min(read_at, side - 1)))
}

// A grain of the output lies over at least one cell of each stage, even if it's a partial one.
pub proof fn starts_on_grid(
  at: Int,
  step: Int,
  scale: Side,
  grain: Side,
  output_scale: Side,
  input_side: Side,
) {
  require step >= 1, step * scale == grain * output_scale
  require 0 <= at * grain < input_side.ceil_div(output_scale)
  claim at * step < input_side.ceil_div(scale)
}

spec fn is_covered(needs: [Need?], reader: Need?, read: Read) -> Bool {
  needs.get(read.source) is some(some(source))
    and reader is some(need)
    and source.covers(need, read)
}

// What holds once the reads of the stages from `done` on have been counted.
spec fn is_inferred_from(
  done: Int,
  needs: [Need?],
  program: Program,
  input_shape: Shape,
  grain: Shape,
) -> Bool {
  needs.size == program.stages.size
    and needs[program.output_index()] is some(output)
    and output.is_just_the_tile()
    and every index, stage in program.stages {
      (if needs[index] is some(need) { need.is_for(program, input_shape, grain, index) })
        and if index >= done {
          every read in stage.reads { is_covered(needs, needs[index], read) }
        }
    }
}

pub proof fn capacity_grows(need: Need, tile: Shape, larger: Shape) {
  require larger.width >= tile.width, larger.height >= tile.height
  claim 0 < need.most_cells(tile) <= need.most_cells(larger)

  prove 0
    < need.columns.most_cells(tile.width, need.shape.width)
    <= need.columns.most_cells(larger.width, need.shape.width)
  prove 0
    < need.rows.most_cells(tile.height, need.shape.height)
    <= need.rows.most_cells(larger.height, need.shape.height)
}

spec fn are_narrowest_so_far(
  needs: [Need?],
  program: Program,
  input_shape: Shape,
  grain: Shape,
) -> Bool {
  every others: List<Need> {
    if are_enough(others, program, input_shape, grain) {
      every index, found in needs {
        if found is some(need) { others.get(index) is some(other) and need.is_within(other) }
      }
    }
  }
}

// What covers the reads of a wider reader takes in all that `through` asks for.
proof fn through_is_narrowest(reader: Need, wider: Need, source: Need, read: Read, shape: Shape) {
  require reader.is_within(wider), source.covers(wider, read)
  claim if reader.through(read, shape) returns need { need.is_within(source) }
}

spec fn are_read(needs: [Need?], program: Program) -> Bool {
  every index, need in needs {
    need is none or index == program.output_index() or program.is_read(index)
  }
}

// Away from the edges, a full tile's region has all the cells that the estimate allows for.
pub proof fn fills_capacity(need: Need, region: Region, tile: Region, limit: Shape) {
  require need.is_region(region, tile), need.is_clear_of_edges(tile)
  require tile.columns.end - tile.columns.start == limit.width
  require tile.rows.end - tile.rows.start == limit.height
  claim (region.columns.end - region.columns.start) * (region.rows.end - region.rows.start)
    == need.most_cells(limit)

  prove region.columns.end - region.columns.start
    == need.columns.most_cells(limit.width, need.shape.width)
  prove region.rows.end - region.rows.start == need.rows.most_cells(limit.height, need.shape.height)
}
