// Why a program means the same once its stages have been dropped and moved.
part of order

// Whether each arranged stage is the written one at its place in `origins`, reading the same
// stages.
spec fn are_moved(arranged: [Stage], written: [Stage], origins: [Size]) -> Bool {
  origins.size == arranged.size and every index, stage in arranged {
    written.get(origins[index]) is some(original) and is_moved(stage, original, origins[..index])
  }
}

spec fn is_moved(stage: Stage, original: Stage, origins: [Size]) -> Bool {
  stage.name == original.name
    and stage.scale == original.scale
    and stage.body == original.body
    and stage.reads.size == original.reads.size
    and if stage.body is :formula(_) {
      every position, read in stage.reads {
        origins.get(read.source) is some(source)
          and original.reads[position] == Read { ..read, source }
      }
    }
}

// An arranged program and the written one, on the same inputs.
spec data Move { arranged: Program, written: Program, origins: List<Size>, inputs: Inputs }

spec fn Move.is_valid(self) -> Bool { are_moved(@arranged.stages, @written.stages, @origins) }

// These four lemmas follow the recursion of the definitions in meaning.stet.
proof fn same_cell(move: Move, index: Int, x: Int, y: Int) {
  require move.is_valid(), 0 <= index < move.origins.size
  decreases (index, 4, 0)
  claim meaning.cell(move.arranged, move.inputs, index, x, y)
    == meaning.cell(move.written, move.inputs, move.origins[index], x, y)

  if move.arranged.stages[index].body is :formula(formula) {
    same_value(move, index, formula, x, y)
  }
}

proof fn same_value(move: Move, index: Int, formula: Expr, x: Int, y: Int) {
  require move.is_valid(), 0 <= index < move.origins.size
  require move.arranged.stages[index].body is :formula(_)
  decreases (index, 3, meaning.size_of(formula))
  claim meaning.value(move.arranged, move.inputs, index, formula, x, y)
    == meaning.value(move.written, move.inputs, move.origins[index], formula, x, y)

  match formula {
    :constant(_) => {}
    :read(position) => if move.arranged.stages[index].reads.get(position) is some(read) {
      original = move.written.stages[move.origins[index]].reads[position]
      window = meaning.window_of(move.arranged, move.inputs, read, x, y)
      prove read.source < index and original.source < move.origins[index]
      prove meaning.window_of(move.written, move.inputs, original, x, y) == move.original(window)
      same_rows(move, window, window.bottom)
    }
    :unary(_, operand) => same_value(move, index, operand, x, y)
    :binary(_, left, right) | :fill(left, right) => {
      same_value(move, index, left, x, y)
      same_value(move, index, right, x, y)
    }
    :choose(condition, yes, no) => {
      same_value(move, index, condition, x, y)
      same_value(move, index, yes, x, y)
      same_value(move, index, no, x, y)
    }
  }
}

spec fn Move.original(self, window: Window) -> Window {
  Window { ..window, source: @origins.get(window.source) else 0 }
}

proof fn same_rows(move: Move, window: Window, v: Int) {
  require move.is_valid(), 0 <= window.source < move.origins.size
  decreases (window.source + 1, 1, max(v - window.top, 0))
  claim meaning.rows_above(move.arranged, move.inputs, window, v)
    == meaning.rows_above(move.written, move.inputs, move.original(window), v)

  if v > window.top {
    same_rows(move, window, v - 1)
    same_row(
      move,
      window,
      meaning.rows_above(move.arranged, move.inputs, window, v - 1),
      window.right,
      v - 1,
    )
  }
}

proof fn same_row(move: Move, window: Window, start: [Cell], u: Int, v: Int) {
  require move.is_valid(), 0 <= window.source < move.origins.size
  decreases (window.source + 1, 0, max(u - window.left, 0))
  claim meaning.row_before(move.arranged, move.inputs, window, start, u, v)
    == meaning.row_before(move.written, move.inputs, move.original(window), start, u, v)

  if u > window.left {
    same_row(move, window, start, u - 1, v)
    same_cell(
      move,
      window.source,
      meaning.nearest(u - 1, window.width),
      meaning.nearest(v, window.height),
    )
  }
}

proof fn same_output(arranged: Program, written: Program, origins: [Size]) {
  require are_moved(arranged.stages, written.stages, origins)
  require origins.last() == written.output_index(), arranged.inputs == written.inputs
  claim meaning.is_equivalent(arranged, written)

  prove every inputs: Inputs {
    every x: Int {
      every y: Int {
        meaning.cell(arranged, inputs, arranged.output_index(), x, y)
          == meaning.cell(written, inputs, written.output_index(), x, y)
      }
    }
  } by {
    same_cell(Move { arranged, written, origins, inputs }, arranged.output_index(), x, y)
  }
}
