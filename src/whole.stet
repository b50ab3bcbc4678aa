// Computes each stage over its whole grid, one after another. This is the plain way, which keeps a
// copy of every stage, and gives the answer that tiling has to match.
import ./blend
import ./cells { Cell, Reducer, Tally }
import ./geometry { Region, Shape }
import ./grid { Grid, Inputs }
import ./meaning
import ./program { Expr, Program, Read }

pub fn run(program: Program, inputs: Inputs) -> Grid {
  claim result.region == program.shape_of(program.output_index(), inputs.shape).region()
  claim meaning.is_right(result, program, inputs, program.output_index())

  var grids = List<Grid>()
  for index in 0..program.stages.size { grids.push(compute(program, inputs, grids, index)) }

  grids.remove(program.output_index())
}

spec fn are_right(program: Program, inputs: Inputs, grids: [Grid]) -> Bool {
  grids.size <= program.stages.size and every index, grid in grids {
    grid.region == program.shape_of(index, inputs.shape).region()
      and meaning.is_right(grid, program, inputs, index)
  }
}

// `earlier` has the grids of the stages before this one.
fn compute(program: Program, inputs: Inputs, earlier: [Grid], index: Size) -> Grid {
  proved require earlier.size == index and are_right(program, inputs, earlier)
  claim result.region == program.shape_of(index, inputs.shape).region()
  claim meaning.is_right(result, program, inputs, index)

  shape = program.shape_of(index, inputs.shape)
  var grid = Grid(shape.region())
  for y in 0..shape.height {
    for x in 0..shape.width {
      invariant grid.region == shape.region()
        and meaning.is_right_so_far(grid, program, inputs, index, x, y, y + 1)

      cell = match program.stages[index].body {
        :input(position) => inputs.grids[position].at(x, y)
        :formula(formula) => evaluate(program, inputs, earlier, formula, x, y)
      }

      grid.set(x, y, cell)
    }
  }

  grid
}

// Evaluates a part of the formula of the stage that comes after `earlier`. A branch or a fallback
// may be costly, so it's only evaluated where it's used.
fn evaluate(
  program: Program,
  inputs: Inputs,
  earlier: [Grid],
  formula: Expr,
  x: Int,
  y: Int,
) -> Cell {
  proved require are_right(program, inputs, earlier)
  claim result == meaning.value(program, inputs, earlier.size, formula, x, y)

  match formula {
    :constant(cell) => cell
    :read(position) => {
      read = program.stages[earlier.size].reads[position]
      match read.combiner {
        :reduce(reducer) => reduce(program, inputs, earlier, read, reducer, x, y)
        :blend => interpolate(program, inputs, earlier, read, x, y)
      }
    }
    :unary(operator, operand) => operator.apply(evaluate(program, inputs, earlier, operand, x, y))
    :binary(operator, left, right) => operator.apply(
      evaluate(program, inputs, earlier, left, x, y),
      evaluate(program, inputs, earlier, right, x, y),
    )
    :fill(first, fallback) => {
      cell = evaluate(program, inputs, earlier, first, x, y)
      if cell is :missing { evaluate(program, inputs, earlier, fallback, x, y) } else { cell }
    }
    :choose(condition, yes, no) => {
      cell = evaluate(program, inputs, earlier, condition, x, y)
      :number(value) = cell else return cell
      evaluate(program, inputs, earlier, if value != 0 { yes } else { no }, x, y)
    }
  }
}

fn reduce(
  program: Program,
  inputs: Inputs,
  earlier: [Grid],
  read: Read,
  reducer: Reducer,
  x: Int,
  y: Int,
) -> Cell {
  proved require are_right(program, inputs, earlier) and read.combiner == :reduce(reducer)
  claim result == meaning.read_value(program, inputs, read, x, y)

  source = earlier[read.source]
  Shape { width, height } = program.shape_of(read.source, inputs.shape)
  columns = read.columns.span(x, read.edge, width)
  rows = read.rows.span(y, read.edge, height)
  spec window = meaning.window_of(program, inputs, read, x, y)
  prove window.width == width and window.height == height
  var tally = Tally {}
  for v in rows.start..rows.end {
    invariant tally.is_of(meaning.rows_above(program, inputs, window, v))

    spec above = meaning.rows_above(program, inputs, window, v)
    for u in columns.start..columns.end {
      invariant tally.is_of(meaning.row_before(program, inputs, window, above, u, v))

      tally = tally.including(source.at(u.clamp(0, width - 1), v.clamp(0, height - 1)))
    }
  }

  tally.reduce(reducer)
}

fn interpolate(
  program: Program,
  inputs: Inputs,
  earlier: [Grid],
  read: Read,
  x: Int,
  y: Int,
) -> Cell {
  proved require are_right(program, inputs, earlier) and read.combiner is :blend
  claim result == meaning.read_value(program, inputs, read, x, y)

  source = earlier[read.source]
  region = read.blended_region(x, y, program.shape_of(read.source, inputs.shape))
  (left, top) = (region.columns.start, region.rows.start)
  corners = [
    cell_in(source, region, left, top),
    cell_in(source, region, left + 1, top),
    cell_in(source, region, left, top + 1),
    cell_in(source, region, left + 1, top + 1),
  ]

  blend.at(corners, region, read.parts(), x, y)
}

fn cell_in(source: Grid, region: Region, u: Int, v: Int) -> Cell {
  if region.has(u, v) { source.at(u, v) } else { :missing }
}
