// Works backward from a tile of the output to the region that it needs of each stage.
import ./geometry { Region, Shape, Side, Span }
import ./program { Edge, Program, Reach, Read }

// Along one axis, the output cell at `at` needs a stage's cells from `at * step + low` to
// `at * step + high`, inclusive. That's the same for every tile, so it's only inferred once.
pub data Footprint { step: Int = 1, low: Int = 0, high: Int = 0 } where step >= 1, low <= high

// The extra cells that are needed on each side of those that lie under a tile. A stage that's only
// read at an offset has a negative border on one side.
pub fn Footprint.before(self) -> Int { -@low }
pub fn Footprint.after(self) -> Int { @high + 1 - @step }

// The footprint on a source, of a stage with this footprint that reads it.
fn Footprint.through(self, reach: Reach, edge: Edge) -> Footprint {
  step = @step * reach.step
  low = @low * reach.step + reach.low
  high = @high * reach.step + reach.high
  match edge {
    :missing => Footprint { step, low, high }
    // A read past the edge comes back to the edge, which may be as near as the tile itself.
    :nearest => Footprint { step, low: min(low, 0), high: max(high, 0) }
  }
}

// Every path from the output to a stage has the same step, since no formula mixes scales.
fn Footprint.joined(self, other: Footprint) -> Footprint {
  Footprint { step: @step, low: min(@low, other.low), high: max(@high, other.high) }
}

fn Footprint.span(self, tile: Span, side: Side) -> Span {
  require tile.size() > 0

  Span { start: tile.start * @step + @low, end: (tile.end - 1) * @step + @high + 1 }.clipped(side)
}

fn Footprint.capacity(self, tile_side: Side, side: Side) -> Side {
  min((tile_side - 1) * @step + @high - @low + 1, side)
}

// What a tile needs of one stage, whose whole grid has this shape.
pub data Need { shape: Shape, columns: Footprint, rows: Footprint }

pub fn Need.region(self, tile: Region) -> Region {
  Region {
    columns: @columns.span(tile.columns, @shape.width),
    rows: @rows.span(tile.rows, @shape.height),
  }
}

// A shape that can hold the region of any tile up to this size.
pub fn Need.capacity(self, tile: Shape) -> Shape {
  Shape {
    width: @columns.capacity(tile.width, @shape.width),
    height: @rows.capacity(tile.height, @shape.height),
  }
}

fn Need.through(self, read: Read, source_shape: Shape) -> Need {
  Need {
    shape: source_shape,
    columns: @columns.through(read.columns, read.edge),
    rows: @rows.through(read.rows, read.edge),
  }
}

fn Need.joined(self, other: Need) -> Need {
  Need { ..self, columns: @columns.joined(other.columns), rows: @rows.joined(other.rows) }
}

// Returns a Need for each stage.
pub fn infer(program: Program, input_shape: Shape) -> List<Need> {
  output = program.output_index()
  var needs = List<Need?>.filled(program.stages.size, none)
  shape = program.shape_of(output, input_shape)
  needs[output] = Need { shape, columns: Footprint {}, rows: Footprint {} }

  // All of a stage's readers come after it, so its need is complete by the time that it's reached.
  for index, stage in reverse program.stages {
    reader = needs[index] else panic("the output depends on every stage")
    for read in stage.reads {
      need = reader.through(read, program.shape_of(read.source, input_shape))
      needs[read.source] = if needs[read.source] is some(other) { other.joined(need) } else { need }
    }
  }

  needs.map(need => need else panic("the loop above visited every stage"))
}
