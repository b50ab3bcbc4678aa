// Works backward from a tile of the output to the region that it needs of each stage. Tiles are
// counted in grains here. `tile_grains` says which grains a tile covers, and `grains_per_tile` how
// many.
part proofs/borders

import ./geometry { Region, Shape, Side, Span }
import ./grains
import ./meaning
import ./program { Edge, Program, Reach, Read }

// Along one axis, the grain at `at` needs a stage's cells from `at * step + low` to
// `at * step + high`, inclusive. That's the same for every tile, so it's only inferred once.
pub data Footprint { step: Int = 1, low: Int = 0, high: Int = 0 } where step >= 1, low <= high

// The output's footprint, if a grain has this side.
fn Footprint.of_output(side: Side) -> Footprint { Footprint { step: side, high: side - 1 } }

// The extra cells that are needed on each side of those that lie under a tile. A stage that's only
// read at an offset has a negative border on one side.
pub fn Footprint.before(self) -> Int { -@low }
pub fn Footprint.after(self) -> Int { @high + 1 - @step }

fn Footprint.without_borders(self) -> Footprint { Footprint { step: @step, high: @step - 1 } }

// The footprint on a source, of a stage with this footprint that reads it.
fn Footprint.through(self, reach: Reach, edge: Edge) -> Footprint {
  step = @step * reach.step / reach.parts  // A grain is a whole number of the source's cells.
  low = reach.cell_of(@low * reach.step + reach.low)
  high = reach.cell_of(@high * reach.step + reach.high)
  match edge {
    :missing => Footprint { step, low, high }
    // A read past the edge comes back to the edge, which may be as near as the tile itself.
    :nearest => Footprint { step, low: min(low, 0), high: max(high, 0) }
  }
}

// Every path from the output to a stage has the same step, since no formula mixes scales.
fn Footprint.joined(self, other: Footprint) -> Footprint {
  Footprint { step: @step, low: min(@low, other.low), high: max(@high, other.high) }
}

fn Footprint.span(self, tile_grains: Span, side: Side) -> Span {
  require tile_grains.size() > 0

  Span {
    start: tile_grains.start * @step + @low,
    end: (tile_grains.end - 1) * @step + @high + 1,
  }.clipped(side)
}

fn Footprint.capacity(self, grain_count: Side, side: Side) -> Side {
  min((grain_count - 1) * @step + @high - @low + 1, side)
}

// What a tile needs of one stage, whose whole grid has this shape.
pub data Need { shape: Shape, columns: Footprint, rows: Footprint }

pub fn Need.region(self, tile_grains: Region) -> Region {
  Region {
    columns: @columns.span(tile_grains.columns, @shape.width),
    rows: @rows.span(tile_grains.rows, @shape.height),
  }
}

// A shape that can hold the region of any tile of up to this many grains.
pub fn Need.capacity(self, grains_per_tile: Shape) -> Shape {
  Shape {
    width: @columns.capacity(grains_per_tile.width, @shape.width),
    height: @rows.capacity(grains_per_tile.height, @shape.height),
  }
}

// What a tile would need if it only read the cells that lie under it.
pub fn Need.without_borders(self) -> Need {
  Need { ..self, columns: @columns.without_borders(), rows: @rows.without_borders() }
}

fn Need.through(self, read: Read, source_shape: Shape) -> Need {
  Need {
    shape: source_shape,
    columns: @columns.through(read.columns, read.edge),
    rows: @rows.through(read.rows, read.edge),
  }
}

fn Need.joined(self, other: Need) -> Need {
  Need { ..self, columns: @columns.joined(other.columns), rows: @rows.joined(other.rows) }
}

// Whether a tile needs the cells at this coordinate, of a stage with this footprint and side.
pub spec fn Footprint.has(self, tile_grains: Span, side: Int, at: Int) -> Bool {
  0 <= at < side and tile_grains.start * @step + @low <= at <= (tile_grains.end - 1) * @step + @high
}

pub spec fn Footprint.is_span(self, span: Span, tile_grains: Span, side: Int) -> Bool {
  span.start == max(0, min(tile_grains.start * @step + @low, side))
    and span.end == max(0, min((tile_grains.end - 1) * @step + @high + 1, side))
}

pub spec fn Need.has(self, tile_grains: Region, x: Int, y: Int) -> Bool {
  @columns.has(tile_grains.columns, @shape.width, x)
    and @rows.has(tile_grains.rows, @shape.height, y)
}

pub spec fn Need.is_region(self, region: Region, tile_grains: Region) -> Bool {
  @columns.is_span(region.columns, tile_grains.columns, @shape.width)
    and @rows.is_span(region.rows, tile_grains.rows, @shape.height)
}

// Whether a tile needs nothing past an edge of the stage's grid.
pub spec fn Need.is_clear_of_edges(self, tile_grains: Region) -> Bool {
  @columns.is_clear_of_edges(tile_grains.columns, @shape.width)
    and @rows.is_clear_of_edges(tile_grains.rows, @shape.height)
}

spec fn Footprint.is_clear_of_edges(self, tile_grains: Span, side: Int) -> Bool {
  0 <= tile_grains.start * @step + @low and (tile_grains.end - 1) * @step + @high < side
}

pub spec fn Footprint.most_cells(self, grain_count: Int, side: Int) -> Int {
  min((grain_count - 1) * @step + @high - @low + 1, side)
}

pub spec fn Need.most_cells(self, grains_per_tile: Shape) -> Int {
  @columns.most_cells(grains_per_tile.width, @shape.width)
    * @rows.most_cells(grains_per_tile.height, @shape.height)
}

// Whether a source's footprint takes in all that's read of it, by a stage with footprint `reader`.
pub spec fn Footprint.covers(self, reader: Footprint, reach: Reach, edge: Edge) -> Bool {
  @step * reach.parts == reader.step * reach.step
    and @low <= meaning.first_read(reach, reader.low)
    and @high >= meaning.last_read(reach, reader.high)
    and (edge is :missing or @low <= 0 <= @high)
}

pub spec fn Need.covers(self, reader: Need, read: Read) -> Bool {
  @columns.covers(reader.columns, read.columns, read.edge)
    and @rows.covers(reader.rows, read.rows, read.edge)
}

// Whether a need has the shape of the stage at `index`, and steps that are a grain of its cells.
pub spec fn Need.is_for(
  self,
  program: Program,
  input_shape: Shape,
  grain: Shape,
  index: Size,
) -> Bool {
  stage = program.stages.get(index) else return false
  output = program.stages[program.output_index()]
  @shape == input_shape.reduced_by(stage.scale)
    and @columns.step * stage.scale.width == grain.width * output.scale.width
    and @rows.step * stage.scale.height == grain.height * output.scale.height
}

spec fn Need.is_just_the_tile(self) -> Bool {
  @columns.low == 0
    and @columns.high == @columns.step - 1
    and @rows.low == 0
    and @rows.high == @rows.step - 1
}

// Whether the output's region is the tile, and each other region holds all that's read of it.
pub spec fn are_enough(needs: [Need], program: Program, input_shape: Shape, grain: Shape) -> Bool {
  needs.size == program.stages.size
    and needs[program.output_index()].is_just_the_tile()
    and every index, stage in program.stages {
      needs[index].is_for(program, input_shape, grain, index) and every read in stage.reads {
        read.source < index and needs[read.source].covers(needs[index], read)
      }
    }
}

spec fn Need.is_within(self, other: Need) -> Bool {
  other.columns.low <= @columns.low
    and @columns.high <= other.columns.high
    and other.rows.low <= @rows.low
    and @rows.high <= other.rows.high
}

// Whether no side of any border could be narrower, and still be enough.
pub spec fn are_narrowest(
  needs: [Need],
  program: Program,
  input_shape: Shape,
  grain: Shape,
) -> Bool {
  every others: List<Need> {
    if are_enough(others, program, input_shape, grain) {
      every index, need in needs { others.get(index) is some(other) and need.is_within(other) }
    }
  }
}

// Returns a Need for each stage.
pub fn infer(program: Program, input_shape: Shape, grain: Shape) -> List<Need> {
  proved require grains.is_grain(grain, program)
  claim are_enough(result, program, input_shape, grain)
  claim are_narrowest(result, program, input_shape, grain)
  claim program.uses_every_stage()  // Otherwise this panics.

  output = program.output_index()
  var needs = List<Need?>.filled(program.stages.size, none)
  shape = program.shape_of(output, input_shape)
  needs[output] = Need {
    shape,
    columns: Footprint.of_output(grain.width),
    rows: Footprint.of_output(grain.height),
  }

  // All of a stage's readers come after it, so its need is complete by the time that it's reached.
  for index, stage in reverse program.stages {
    // The needs so far take in all that the later stages read.
    invariant is_inferred_from(index, needs, program, input_shape, grain)

    // They take in no more than that.
    invariant are_narrowest_so_far(needs, program, input_shape, grain)
    invariant are_read(needs, program)
    invariant every later in index..output { program.is_read(later) }

    reader = needs[index] else panic("the output depends on every stage")
    for position, read in stage.reads {
      invariant is_inferred_from(index + 1, needs, program, input_shape, grain)
        and needs[index] == reader
      invariant every earlier in stage.reads[..position] { is_covered(needs, reader, earlier) }
      invariant are_narrowest_so_far(needs, program, input_shape, grain)
      invariant are_read(needs, program)

      need = reader.through(read, program.shape_of(read.source, input_shape))
      proof through_is_enough(reader, need, read, program, input_shape, grain, index)
      prove every others: List<Need> {
        if are_enough(others, program, input_shape, grain) { need.is_within(others[read.source]) }
      } by {
        through_is_narrowest(reader, others[index], others[read.source], read, need.shape)
      }

      prove if needs[read.source] is some(other) {
        other.columns.step == need.columns.step and other.rows.step == need.rows.step
      }

      needs[read.source] = if needs[read.source] is some(other) { other.joined(need) } else { need }
      prove is_covered(needs, reader, read)
    }
  }

  needs.map(need => need else panic("the loop above visited every stage"))
}
