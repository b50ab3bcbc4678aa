// Computes each stage over its whole grid, one after another. This is the plain way, which keeps a
// copy of every stage, and gives the answer that tiling has to match.
import ./cells { Cell, Tally }
import ./geometry { Shape }
import ./grid { Grid, Inputs }
import ./program { Expr, Program, Read }

pub fn run(program: Program, inputs: Inputs) -> Grid {
  var grids = List<Grid>()
  for index in 0..program.stages.size { grids.push(compute(program, inputs, grids, index)) }
  grids.remove(program.output_index())
}

// `earlier` has the grids of the stages before this one.
fn compute(program: Program, inputs: Inputs, earlier: [Grid], index: Size) -> Grid {
  shape = program.shape_of(index, inputs.shape)
  stage = program.stages[index]
  var grid = Grid(shape.region())
  for y in 0..shape.height {
    for x in 0..shape.width {
      cell = match stage.body {
        :input(position) => inputs.grids[position].at(x, y)
        :formula(formula) => evaluate(formula, stage.reads, earlier, x, y)
      }

      grid.set(x, y, cell)
    }
  }

  grid
}

fn evaluate(formula: Expr, reads: [Read], earlier: [Grid], x: Int, y: Int) -> Cell {
  match formula {
    :constant(cell) => cell
    :read(position) => reduce(reads[position], earlier[reads[position].source], x, y)
    :unary(operator, operand) => operator.apply(evaluate(operand, reads, earlier, x, y))
    :binary(operator, left, right) =>
      operator.apply(evaluate(left, reads, earlier, x, y), evaluate(right, reads, earlier, x, y))
    :fill(cell, fallback) =>
      cells.fill(evaluate(cell, reads, earlier, x, y), evaluate(fallback, reads, earlier, x, y))
    :choose(condition, yes, no) => cells.choose(
      evaluate(condition, reads, earlier, x, y),
      evaluate(yes, reads, earlier, x, y),
      evaluate(no, reads, earlier, x, y),
    )
  }
}

fn reduce(read: Read, source: Grid, x: Int, y: Int) -> Cell {
  Shape { width, height } = source.region.shape()
  columns = read.columns.span(x, read.edge, width)
  rows = read.rows.span(y, read.edge, height)
  var tally = Tally {}
  for v in rows.start..rows.end {
    for u in columns.start..columns.end {
      tally = tally.including(source.at(u.clamp(0, width - 1), v.clamp(0, height - 1)))
    }
  }

  tally.reduce(read.reducer)
}
