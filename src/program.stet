// A formula file, once it's parsed: a list of stages, each of which reads only earlier ones.
import ./cells { Binary, Cell, Reducer, Unary }
import ./geometry { Region, Shape, Side, Span }

// This keeps a window small enough that the sum of its cells fits in an Int.
pub const max_reach = 30_000

pub type Offset = Int where -max_reach <= it <= max_reach
pub type Step = Int where 1 <= it <= max_reach

// Along one axis, each of a source's cells is split into `parts`, and the cell at `at` reads those
// that have the parts from `at * step + low` to `at * step + high`, inclusive. A block's side is
// its step, and a spread's or a blend's is its parts. Both are 1 for a neighborhood.
pub data Reach { step: Step = 1, parts: Step = 1, low: Offset = 0, high: Offset = 0 }
  where low <= high

// A blend's reach, if a coarse cell has this side. The cells whose centers are less than a side
// from a fine cell's are those that have a part within half a side of it.
pub fn Reach.of_blend(side: Step) -> Reach {
  Reach { parts: side, low: -(side / 2), high: side / 2 }
}

// What a read finds past the edge of its source.
pub type Edge = missing | nearest

// How a read makes one cell from those of its window.
pub type Combiner = reduce(Reducer) | blend

// Every use of another stage combines a window of its cells. By default, the window is the one cell
// at the same place, which is its own maximum.
pub data Read {
  source: Size,
  columns: Reach = Reach {},
  rows: Reach = Reach {},
  edge: Edge = :missing,
  combiner: Combiner = :reduce(:max),
}
  where combiner is not :blend
    or (edge is :missing
      and columns == Reach.of_blend(columns.parts)
      and rows == Reach.of_blend(rows.parts))

// The reader's cells that one of the source's is split into.
pub fn Read.parts(self) -> Shape { Shape { width: @columns.parts, height: @rows.parts } }

// The cells that a blend reads for one fine cell, in a source of this shape.
pub fn Read.blended_region(self, x: Int, y: Int, source: Shape) -> Region {
  Region {
    columns: @columns.span(x, @edge, source.width),
    rows: @rows.span(y, @edge, source.height),
  }
}

// Whether the read just gives one cell of a source that has the reader's own scale, or a coarser
// one.
pub fn Read.is_one_cell(self) -> Bool {
  @combiner is :reduce(reducer)
    and reducer is not :count
    and [@columns, @rows].all(reach => reach.step == 1 and reach.low == reach.high)
}

// The coordinates that the cell at `at` reads along one axis, in a source with this side. Missing
// cells don't count in a window, so those past the edge are left out.
pub fn Reach.span(self, at: Int, edge: Edge, side: Side) -> Span {
  span = Span { start: @cell_of(at * @step + @low), end: @cell_of(at * @step + @high) + 1 }
  if edge is :missing { span.clipped(side) } else { span }
}

// The source's cell that has this part. Most reads don't split cells, and are spared the division.
pub fn Reach.cell_of(self, part: Int) -> Int {
  claim result == part.floor_div(@parts)

  if @parts == 1 { part } else { part.floor_div(@parts) }
}

pub type Expr =
  | constant(Cell)
  | read(Size)  // A position in the stage's `reads`.
  | unary(Unary, Expr)
  | binary(Binary, Expr, Expr)
  | fill(Expr, Expr)
  | choose(Expr, Expr, Expr)

pub type Body =
  | input(Size)  // A position in the program's `inputs`.
  | formula(Expr)

// One cell of a stage covers a block of `scale` input cells.
pub data Stage { name: Text, scale: Shape, body: Body, reads: List<Read> = [] }

// The last stage is the output. Once a program is arranged, that depends on all the others, and
// `unused` names the file's inputs and formulas that aren't among them.
pub data Program { inputs: List<Text>, stages: List<Stage>, unused: List<Text> }
  where stages.size > 0, is_well_formed(stages)

// Each stage reads only earlier ones, at steps that lead from their scale to its own.
pub fn is_well_formed(stages: [Stage]) -> Bool {
  every index, stage in stages {
    stage.reads.all(read => {
      read.source < index
        and stage.scale.width * read.columns.parts
          == stages[read.source].scale.width * read.columns.step
        and stage.scale.height * read.rows.parts
          == stages[read.source].scale.height * read.rows.step
    })
  }
}

pub fn Program.output_index(self) -> Size { @stages.size - 1 }

pub spec fn Program.is_read(self, index: Int) -> Bool {
  any stage in @stages {
    any read in stage.reads { read.source == index }
  }
}

pub spec fn Program.uses_every_stage(self) -> Bool {
  every index in 0..@stages.size - 1 { @is_read(index) }
}

// The shape of a stage's whole grid, for inputs of this shape.
pub fn Program.shape_of(self, index: Size, input_shape: Shape) -> Shape {
  input_shape.reduced_by(@stages[index].scale)
}
