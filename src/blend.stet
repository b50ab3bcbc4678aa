// Interpolates one fine cell from the coarse cells around it, and proves what a blend can be.
part proofs/blend

import ./arithmetic
import ./cells { Cell, Value }
import ./geometry { Region, Shape }
import ./grid { Inputs }
import ./meaning { Window }
import ./program { Program, Reach, Read }

// A blend reads at most two cells along each axis. `corners` has the 2x2 cells at the top left of
// the `region` that it reads, in reading order, and any that's outside it is missing. A coarse cell
// covers `sides` fine ones.
pub fn at(corners: [Cell; 4], region: Region, sides: Shape, x: Int, y: Int) -> Cell {
  require region.columns.size() <= 2, region.rows.size() <= 2
  require region.has(x / sides.width, y / sides.height)
  claim result == arithmetic.blend(
    corners[2 * (y / sides.height - region.rows.start) + x / sides.width - region.columns.start],
    corners,
    meaning.weights(sides, region.columns.start, region.rows.start, x, y),
  )

  (left, top) = (region.columns.start, region.rows.start)
  own = corners[2 * (y / sides.height - top) + x / sides.width - left]
  (west, east) = (weight(sides.width, x, left), weight(sides.width, x, left + 1))
  (north, south) = (weight(sides.height, y, top), weight(sides.height, y, top + 1))
  cells.blend(own, corners, [west * north, east * north, west * south, east * south])
}

// Centers may fall between cells, so this counts in halves of a fine cell.
fn weight(side: Int, fine: Int, coarse: Int) -> Int {
  claim result == arithmetic.weight(side, fine, coarse)

  2 * side - (2 * (fine - coarse * side) + 1 - side).abs()
}

// Along an axis, a blend reads just the cells whose weight is positive. There are at most two, and
// one is its own.
pub proof fn reads_what_has_weight(reach: Reach, fine: Int, coarse: Int) {
  require reach == Reach.of_blend(reach.parts), fine >= 0

  spec (first, last) = (meaning.first_read(reach, fine), meaning.last_read(reach, fine))
  claim (first <= coarse <= last) == (arithmetic.weight(reach.parts, fine, coarse) > 0)
  claim first <= fine / reach.parts <= last <= first + 1
}

// Whether a fine cell lies in a cell of the grid that this window is on.
pub spec fn is_over(window: Window, read: Read, x: Int, y: Int) -> Bool {
  0 <= x < window.width * read.columns.parts and 0 <= y < window.height * read.rows.parts
}

// Whether each cell of a window is missing, or is a number from `low` to `high`.
pub spec fn is_between(
  program: Program,
  inputs: Inputs,
  window: Window,
  low: Int,
  high: Int,
) -> Bool {
  every v in window.top..window.bottom {
    every u in window.left..window.right {
      cell = meaning.cell(program, inputs, window.source, u, v)
      cell is :missing or (cell is :number(value) and low <= value <= high)
    }
  }
}

// A blended cell lies between the least and the greatest of the cells that it's made from, and so
// never overflows unless one of them does.
pub proof fn stays_between(
  program: Program,
  inputs: Inputs,
  read: Read,
  x: Int,
  y: Int,
  low: Value,
  high: Value,
) {
  spec window = meaning.window_of(program, inputs, read, x, y)

  require read.combiner is :blend, is_over(window, read, x, y)
  require is_between(program, inputs, window, low, high)

  spec blended = meaning.read_value(program, inputs, read, x, y)
  claim blended is :missing or (blended is :number(value) and low <= value <= high)

  window_is_around(program, inputs, read, x, y)
  if meaning.cell(program, inputs, window.source, x / read.columns.parts, y / read.rows.parts)
      is not :missing {
    blended_is_between(program, inputs, window, read.parts(), x, y, low, high)
  }
}

// A spread gives a fine cell its own coarse one, and a blend is missing exactly where that is.
pub proof fn is_missing_where_spread_is(
  program: Program,
  inputs: Inputs,
  read: Read,
  x: Int,
  y: Int,
) {
  require read.combiner is :blend,
    is_over(meaning.window_of(program, inputs, read, x, y), read, x, y)

  spec (columns, rows) = (Reach { parts: read.columns.parts }, Reach { parts: read.rows.parts })
  spec spread =
    meaning.read_value(program, inputs, Read { source: read.source, columns, rows }, x, y)
  claim spread == meaning.cell(program, inputs, read.source, x / columns.parts, y / rows.parts)
  claim (meaning.read_value(program, inputs, read, x, y) is :missing) == (spread is :missing)

  window = meaning.window_of(program, inputs, Read { source: read.source, columns, rows }, x, y)
  prove window.left == x / columns.parts
    and window.right == window.left + 1
    and window.right <= window.width
  prove window.top == y / rows.parts
    and window.bottom == window.top + 1
    and window.bottom <= window.height
  prove meaning.rows_above(program, inputs, window, window.bottom)
    == [meaning.cell(program, inputs, read.source, window.left, window.top)]
}

// Unless its own cell is missing, a blend never hides an overflow in a cell that it reads.
pub proof fn keeps_overflow(
  program: Program,
  inputs: Inputs,
  read: Read,
  x: Int,
  y: Int,
  u: Int,
  v: Int,
) {
  spec window = meaning.window_of(program, inputs, read, x, y)

  require read.combiner is :blend, is_over(window, read, x, y)
  require meaning.cell_in(program, inputs, window, u, v) is :overflow

  claim meaning.read_value(program, inputs, read, x, y) is not :number(_)

  window_is_around(program, inputs, read, x, y)
}
