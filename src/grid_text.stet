// Grids as text: a line for each row, with spaces between the cells, and a dot for a missing cell.
import ./cells { Cell, Value }
import ./geometry { Shape, Side }
import ./grid { Grid }

pub type BadGrid =
  | empty
  | too_large
  | bad_cell(line: Int, position: Int)
  | ragged(line: Int, found: Int, expected: Int)

pub BadGrid is Shown {
  fn text(self) -> Text {
    match self {
      :empty => "the grid has no cells"
      :too_large => "the grid has a side of more than {geometry.max_side.with_commas()} cells"
      :bad_cell(line, position) => {
        limit = cells.max_value.with_commas()
        "line {line}: cell {position} must be a dot or a whole number from -{limit} to {limit}"
      }
      :ragged(line, found, expected) =>
        "line {line} has {found.with_noun("cell", "cells")}, but the first row has {expected}"
    }
  }
}

// Skips blank lines, and comments that begin with #.
pub fn parse(text: Str) -> Grid {
  var rows = List<(Int, Str)>()
  for index, line in text.lines() {
    (row, _) = line.cut('#')
    if not row.is_blank() { rows.push((index + 1, row)) }
  }

  var grid = Grid(shape_of(rows).region())
  for y, (line, row) in rows {
    for x, word in row.words().list() {
      grid.set(x, y, parse_cell(word) else fail BadGrid.bad_cell(line, x + 1))
    }
  }

  grid
}

fn shape_of(rows: [(Int, Str)]) -> Shape {
  (_, first) = rows.first() else fail BadGrid.empty
  width = first.words().count()
  for (line, row) in rows {
    found = row.words().count()
    if found != width { fail BadGrid.ragged(line, found, width) }
  }

  Shape {
    width: Side.of(width) else fail BadGrid.too_large,
    height: Side.of(rows.size) else fail BadGrid.too_large,
  }
}

fn parse_cell(word: Str) -> Cell? {
  if word == "." { :missing } else { :number(try Value.of(try word.to_int())) }
}

// The first cell of a grid that has no text, because it isn't a number or missing.
pub data Overflow { x: Int, y: Int }

// Lines up the columns.
pub fn format(grid: Grid) -> Text {
  geometry.Region { columns, rows } = grid.region
  var width = 0, text = ""
  for y in rows.start..rows.end {
    for x in columns.start..columns.end { width = max(width, cell_text(grid, x, y).size) }
  }

  for y in rows.start..rows.end {
    for x in columns.start..columns.end {
      text.add(cell_text(grid, x, y).pad_start(width))
      text.push(if x + 1 < columns.end { ' ' } else { '\n' })
    }
  }

  text
}

fn cell_text(grid: Grid, x: Int, y: Int) -> Text {
  match grid.at(x, y) {
    :number(value) => "{value}"
    :missing => "."
    :overflow => fail Overflow { x, y }
  }
}
