// Why a read of one cell can be printed without its reducer.
part of outline

proof fn one_cell_is_its_own_reduction(
  program: Program,
  inputs: Inputs,
  area: meaning.Window,
  reducer: Reducer,
) {
  require reducer is not :count, area.right <= area.left + 1, area.bottom <= area.top + 1
  claim arithmetic.reduce(reducer, meaning.rows_above(program, inputs, area, area.bottom))
    == if area.left < area.right and area.top < area.bottom {
      meaning.cell(
        program,
        inputs,
        area.source,
        meaning.nearest(area.left, area.width),
        meaning.nearest(area.top, area.height),
      )
    } else {
      :missing
    }

  only = meaning.cell(
    program,
    inputs,
    area.source,
    meaning.nearest(area.left, area.width),
    meaning.nearest(area.top, area.height),
  )
  prove meaning.rows_above(program, inputs, area, area.bottom)
    == if area.left < area.right and area.top < area.bottom { [only] } else { [] }
}
