// Lemmas about the printed reads.
part of outline

proof fn windows_have_shape(layout: Layout, read: Read) {
  require read.source < layout.needs.size
  claim every inputs: Inputs {
    every y: Int {
      every x: Int {
        window = meaning.window_of(layout.program, inputs, read, x, y)
        shape = layout.needs[read.source].shape
        if inputs.shape == layout.input_shape {
          window.width == shape.width and window.height == shape.height
        }
      }
    }
  }
}

proof fn one_cell_is_right(layout: Layout, read: Read, reader: Shape, columns: Shift, rows: Shift) {
  require read.source < layout.needs.size, read.is_one_cell()

  spec shape = layout.needs[read.source].shape

  require reader.width <= shape.width * read.columns.parts
  require reader.height <= shape.height * read.rows.parts
  require columns == shift(read.columns, read.edge, shape.width)
  require rows == shift(read.rows, read.edge, shape.height)

  claim Access.one_cell(columns, rows).is_right(layout, read, reader)

  windows_have_shape(layout, read)
  prove every inputs: Inputs {
    every y in 0..reader.height {
      every x in 0..reader.width {
        if inputs.shape == layout.input_shape {
          Access.one_cell(columns, rows).value(layout.program, inputs, read.source, x, y)
            == meaning.read_value(layout.program, inputs, read, x, y)
        }
      }
    }
  } by {
    window = meaning.window_of(layout.program, inputs, read, x, y)
    if read.combiner is :reduce(reducer) {
      one_cell_is_its_own_reduction(layout.program, inputs, window, reducer)
    }
  }
}

// This is why a read of one cell can be printed without its reducer.
proof fn one_cell_is_its_own_reduction(
  program: Program,
  inputs: Inputs,
  window: meaning.Window,
  reducer: Reducer,
) {
  require reducer is not :count, window.right <= window.left + 1, window.bottom <= window.top + 1
  claim arithmetic.reduce(reducer, meaning.rows_above(program, inputs, window, window.bottom))
    == if window.left < window.right and window.top < window.bottom {
      meaning.cell(
        program,
        inputs,
        window.source,
        meaning.nearest(window.left, window.width),
        meaning.nearest(window.top, window.height),
      )
    } else {
      :missing
    }

  only = meaning.cell(
    program,
    inputs,
    window.source,
    meaning.nearest(window.left, window.width),
    meaning.nearest(window.top, window.height),
  )
  prove meaning.rows_above(program, inputs, window, window.bottom)
    == if window.left < window.right and window.top < window.bottom { [only] } else { [] }
}

// Each cell of a stage lies in some cell of a coarser one, even at a partial block.
proof fn source_is_under_reader(layout: Layout, index: Size, read: Read) {
  require index < layout.program.stages.size, layout.program.stages[index].reads.has(read)
  require read.is_one_cell()
  claim read.source < index
  claim layout.needs[index].shape.width
    <= layout.needs[read.source].shape.width * read.columns.parts
  claim layout.needs[index].shape.height <= layout.needs[read.source].shape.height * read.rows.parts

  (fine, coarse) = (layout.program.stages[index].scale, layout.program.stages[read.source].scale)
  split_covers(layout.input_shape.width, fine.width, coarse.width, read.columns.parts)
  split_covers(layout.input_shape.height, fine.height, coarse.height, read.rows.parts)
}

proof fn split_covers(side: Side, fine: Side, coarse: Side, parts: Step) {
  require fine * parts == coarse
  claim side.ceil_div(fine) <= side.ceil_div(coarse) * parts
}
