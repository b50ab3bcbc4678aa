// The cells of one region: a whole grid, or the buffer that holds a piece of one.
import ./cells { Cell }
import ./geometry { Region, Shape }

pub const bytes_per_cell = 4

const missing_code: i32 = -cells.max_value - 2
const overflow_code: i32 = -cells.max_value - 1

pub type Grid { pub readonly region: Region, codes: List<i32> }
  claim @codes.size
    == (@region.columns.end - @region.columns.start) * (@region.rows.end - @region.rows.start)

// Every cell starts out missing.
pub fn Grid.new(region: Region) -> Grid {
  claim result.region == region

  Grid { region, codes: List.filled(region.cell_count(), missing_code) }
}

// The memory that the cells take, each of which is an i32.
pub spec fn Grid.bytes(self) -> Int { @codes.size * 4 }

// What claims call the cell at a place. It's missing outside the region.
pub spec fn Grid.cell(self, x: Int, y: Int) -> Cell {
  Region { columns, rows } = @region
  if not (columns.start <= x < columns.end and rows.start <= y < rows.end) { return :missing }
  code = @codes.get((y - rows.start) * (columns.end - columns.start) + (x - columns.start))
    else return :missing
  if code == missing_code { :missing } else { cells.of_int(code) }
}

// Coordinates are those of the whole grid, wherever the region starts.
pub fn Grid.at(self, x: Int, y: Int) -> Cell {
  require @region.has(x, y)
  claim result == @cell(x, y)

  code = @codes[index_in(@region, x, y)]
  if code == missing_code { :missing } else { cells.of_int(code) }
}

pub fn Grid.set(edit self, x: Int, y: Int, cell: Cell) {
  require @region.has(x, y)
  claim @region == old @region
  claim every v in @region.rows.start..@region.rows.end {
    every u in @region.columns.start..@region.columns.end {
      @cell(u, v) == if u == x and v == y { cell } else { (old self).cell(u, v) }
    }
  }

  @codes[index_in(@region, x, y)] = match cell {
    :number(value) => i32(value)
    :missing => missing_code
    :overflow => overflow_code
  }
}

// Copies in a piece that lies within this grid.
pub fn Grid.paste(edit self, piece: Grid) {
  claim @is_pasted(old self, piece, piece.region.columns.start, piece.region.rows.end)

  Region { columns, rows } = piece.region
  for y in rows.start..rows.end {
    for x in columns.start..columns.end {
      invariant @is_pasted(old self, piece, x, y)

      @set(x, y, piece.at(x, y))
    }
  }
}

// Whether this is `original`, with the piece's cells up to (`x`, `y`) in reading order.
pub spec fn Grid.is_pasted(self, original: Grid, piece: Grid, x: Int, y: Int) -> Bool {
  @region == original.region and every v in @region.rows.start..@region.rows.end {
    every u in @region.columns.start..@region.columns.end {
      is_done = piece.region.has(u, v) and (v < y or (v == y and u < x))
      @cell(u, v) == if is_done { piece.cell(u, v) } else { original.cell(u, v) }
    }
  }
}

fn index_in(region: Region, x: Int, y: Int) -> Int {
  (y - region.rows.start) * region.columns.size() + (x - region.columns.start)
}

// A whole grid for each of a program's inputs.
pub data Inputs { shape: Shape, grids: List<Grid> }
  where grids.all(grid => grid.region == shape.region())

test "a grid keeps any cell, at its own coordinates" (cell: Cell) {
  columns = geometry.Span { start: 5, end: 8 }
  var grid = Grid(Region { columns, rows: geometry.Span { start: 2, end: 4 } })
  grid.set(7, 2, cell)
  expect grid.at(7, 2) == cell and grid.at(5, 3) == :missing and grid.at(7, 3) == :missing
}
