// Interpolates one fine cell from the coarse cells around it.
import ./arithmetic
import ./cells { Cell }
import ./geometry { Region, Shape }
import ./meaning

// A blend reads at most two cells along each axis. `corners` has the 2x2 cells at the top left of
// the `area` that it reads, in reading order, and any that's outside it is missing. A coarse cell
// covers `sides` fine ones.
pub fn at(corners: [Cell; 4], area: Region, sides: Shape, x: Int, y: Int) -> Cell {
  require area.columns.size() <= 2, area.rows.size() <= 2
  require area.has(x / sides.width, y / sides.height)
  claim result == arithmetic.blend(
    corners[2 * (y / sides.height - area.rows.start) + x / sides.width - area.columns.start],
    corners,
    meaning.weights(sides, area.columns.start, area.rows.start, x, y),
  )

  (left, top) = (area.columns.start, area.rows.start)
  own = corners[2 * (y / sides.height - top) + x / sides.width - left]
  (west, east) = (weight(sides.width, x, left), weight(sides.width, x, left + 1))
  (north, south) = (weight(sides.height, y, top), weight(sides.height, y, top + 1))
  cells.blend(own, corners, [west * north, east * north, west * south, east * south])
}

// Centers may fall between cells, so this counts in halves of a fine cell.
fn weight(side: Int, fine: Int, coarse: Int) -> Int {
  claim result == arithmetic.weight(side, fine, coarse)

  2 * side - (2 * (fine - coarse * side) + 1 - side).abs()
}
