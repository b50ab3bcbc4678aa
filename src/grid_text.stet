// Grids as text: a line for each row, with spaces between the cells, and a dot for a missing cell.
import ./arithmetic
import ./cells { Cell, Value }
import ./geometry { Shape, Side, Span }
import ./grid { Grid }

pub type BadGrid =
  | empty
  | too_large
  | bad_comment(line: Int)
  | empty_field(line: Int)
  | bad_cell(line: Int, position: Int)
  | ragged(line: Int, found: Int, expected: Int)

pub BadGrid is Shown {
  fn text(self) -> Text {
    match self {
      :empty => "the grid has no cells"
      :too_large => "the grid has a side of more than {geometry.max_side.with_commas()} cells"
      :bad_comment(line) =>
        "line {line}: a missing cell is written as a dot, and a comment needs a space after its #"
      :empty_field(line) =>
        "line {line} has an empty field before a tab; a missing cell is written as a dot"
      :bad_cell(line, position) => {
        limit = cells.max_value.with_commas()
        "line {line}: cell {position} must be a dot or a whole number from -{limit} to {limit}"
      }
      :ragged(line, found, expected) =>
        "line {line} has {found.with_noun("cell", "cells")}, but the first row has {expected}"
    }
  }
}

// The order of the checks decides which complaint a file with several mistakes gets, whatever their
// lines: a # that starts no comment, then an empty field, then the grid's shape, and then a cell.
pub fn parse(text: Str) -> Grid {
  // Each cell is what its word says, so a dot is never read as a number, nor a number as another.
  claim if succeeds and rows_in(text) returns rows {
    result.region.columns.start == 0
      and result.region.rows == Span { start: 0, end: rows.size }
      and every y, (_, row) in rows { is_row_of(row, result, y) }
  }

  // No tab ends an empty field, which would move the cells after it, or have its row skipped.
  claim if succeeds and text.lines() returns lines { have_no_empty_field(lines) }

  rows = rows_in(text)
  var grid = Grid(shape_of(rows).region())
  for y, (line, row) in rows {
    for x, word in row.words().list() {
      invariant every v in 0..y { is_row_of(rows[v].1, grid, v) }
      invariant every u in 0..x { cell_in(row.word_list()[u]) == grid.cell(u, y) }

      grid.set(x, y, parse_cell(word) else fail BadGrid.bad_cell(line, x + 1))
    }
  }

  grid
}

spec fn is_row_of(row: [u8], grid: Grid, y: Int) -> Bool {
  row.word_list().size == grid.region.columns.end
    and every x, word in row.word_list() { cell_in(word) == grid.cell(x, y) }
}

// Nothing comes after a row's last field, so that one may be empty.
fn has_empty_field(row: Str) -> Bool {
  claim result == not fills_its_fields(row)

  fields = row.split('\t').list()
  fields[..fields.size - 1].any(field => field.is_blank())
}

spec fn have_no_empty_field(lines: [Str]) -> Bool {
  every line in lines { fills_its_fields(line.bytes.cut('#').0) }
}

// Whether there's something to see in each field that a tab ends.
spec fn fills_its_fields(row: [u8]) -> Bool {
  fields = row.parts('\t')
  every index in 0..fields.size - 1 {
    any n in utf8_chars(fields[index]) { not is_blank_char(n) }
  }
}

// Returns each row with its line number. Skips blank lines and comments.
fn rows_in(text: Str) -> List<(Int, Str)> {
  // No row or cell is lost.
  claim if succeeds and text.lines() returns lines { are_rows_of(result, lines) }
  claim if succeeds and text.lines() returns lines { have_no_empty_field(lines) }

  lines = text.lines()
  var rows = List<(Int, Str)>(), first_empty_field: Int? = none
  for index, line in lines {
    invariant are_rows_of(rows, lines[..index])
    invariant if first_empty_field is none { have_no_empty_field(lines[..index]) }

    (row, after_mark) = line.cut('#')
    if after_mark?.bytes.first() is some(next) and next != ' ' and next != '\t' {
      fail BadGrid.bad_comment(index + 1)
    }

    // This complaint has to wait, since one about a # on a later line comes first.
    if first_empty_field is none and has_empty_field(row) { first_empty_field = index + 1 }
    if not row.is_blank() { rows.push((index + 1, row)) }
  }

  if first_empty_field is some(line) { fail BadGrid.empty_field(line) }
  rows
}

// Whether the rows are the lines, in order, with nothing left out but comments and blanks.
spec fn are_rows_of(rows: [(Int, Str)], lines: [Str]) -> Bool {
  (every y in 1..rows.size { rows[y - 1].0 < rows[y].0 })
    and (every (number, row) in rows {
      1 <= number <= lines.size and is_all_of(row, lines[number - 1])
    })
    and every index, line in lines {
      has_no_cells(line) or any (number, _) in rows { number == index + 1 }
    }
}

// Whether a line is this start of it, and at most a comment.
spec fn is_all_of(start: [u8], line: [u8]) -> Bool {
  if not line.starts_with(start) { return false }
  rest = line[start.size..]
  rest == "" or rest == "#" or rest.starts_with("# ") or rest.starts_with("#\t")
}

spec fn has_no_cells(line: [u8]) -> Bool {
  (start, _) = line.cut('#')
  is_all_of(start, line) and every n in utf8_chars(start) { is_blank_char(n) }
}

fn shape_of(rows: [(Int, Str)]) -> Shape {
  claim if succeeds {
    result.height == rows.size and every (_, row) in rows { row.word_list().size == result.width }
  }

  (_, first) = rows.first() else fail BadGrid.empty
  width = first.words().count()
  for (line, row) in rows {
    found = row.words().count()
    if found != width { fail BadGrid.ragged(line, found, width) }
  }

  Shape {
    width: Side.of(width) else fail BadGrid.too_large,
    height: Side.of(rows.size) else fail BadGrid.too_large,
  }
}

fn parse_cell(word: Str) -> Cell? {
  claim result == cell_in(word)

  if word == "." { :missing } else { :number(try Value.of(try word.to_int())) }
}

// What a word of a grid file stands for. A number that's too large for a cell stands for none.
spec fn cell_in(word: [u8]) -> Cell? {
  if word == "." { return :missing }
  cell = arithmetic.exact(try parsed_int(word))
  if cell is :overflow { none } else { cell }
}

// The first cell of a grid that has no text, because it isn't a number or missing.
pub data Overflow { x: Int, y: Int }

// Lines up the columns.
pub fn format(grid: Grid) -> Text {
  claim fails == has_overflow(grid)
  claim if fails Overflow { x, y } { grid.cell(x, y) is :overflow }
  claim if succeeds { is_text_of(result, grid) }

  geometry.Region { columns, rows } = grid.region
  var width = 0, text = ""
  for y in rows.start..rows.end {
    for x in columns.start..columns.end { width = max(width, cell_text(grid, x, y).size) }
  }

  for y in rows.start..rows.end {
    invariant text == rows_above(grid, width, y)

    for x in columns.start..columns.end {
      invariant text == rows_above(grid, width, y) + row_before(grid, width, x, y)

      text.add(cell_text(grid, x, y).pad_start(width))
      text.push(if x + 1 < columns.end { ' ' } else { '\n' })
    }
  }

  text
}

fn cell_text(grid: Grid, x: Int, y: Int) -> Text {
  claim fails == (grid.cell(x, y) is :overflow)
  claim if succeeds {
    result == word_for(grid.cell(x, y)) and cell_in(result) == grid.cell(x, y)
  }

  match grid.at(x, y) {
    :number(value) => "{value}"
    :missing => "."
    :overflow => fail Overflow { x, y }
  }
}

pub spec fn has_overflow(grid: Grid) -> Bool {
  any y in grid.region.rows.start..grid.region.rows.end {
    any x in grid.region.columns.start..grid.region.columns.end { grid.cell(x, y) is :overflow }
  }
}

// Whether a text has each of the grid's cells in its place, padded to some width, and nothing else.
pub spec fn is_text_of(text: [u8], grid: Grid) -> Bool {
  not has_overflow(grid)
    and any width: Int { text == rows_above(grid, width, grid.region.rows.end) }
}

spec fn rows_above(grid: Grid, width: Int, y: Int) -> [u8] {
  decreases max(y - grid.region.rows.start, 0)

  if y <= grid.region.rows.start { return [] }
  rows_above(grid, width, y - 1) + row_before(grid, width, grid.region.columns.end, y - 1)
}

spec fn row_before(grid: Grid, width: Int, x: Int, y: Int) -> [u8] {
  decreases max(x - grid.region.columns.start, 0)

  if x <= grid.region.columns.start { return [] }
  last = word_for(grid.cell(x - 1, y)).pad_start(width, ' ')
  row_before(grid, width, x - 1, y) + last + if x == grid.region.columns.end { "\n" } else { " " }
}

spec fn word_for(cell: Cell) -> [u8] {
  if cell is :number(value) { signed_decimal(value) } else { "." }
}
