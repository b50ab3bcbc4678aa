// Sizes and rectangles. x counts columns from the left and y counts rows from the top, from 0.

// This keeps the number of cells in any rectangle within an Int.
pub const max_side = 1_000_000_000

pub type Side = Int where 1 <= it <= max_side

// A width and a height, written as in 640x480. One number stands for a square.
pub data Shape { width: Side, height: Side }

pub const one_cell = Shape { width: 1, height: 1 }

pub Shape is Shown {
  fn text(self) -> Text { "{@width}x{@height}" }
}

pub Shape is FromText {
  misfit = "must be a size such as 640x480, with sides from 1 to 1,000,000,000"

  fn read(text: Str) -> Shape? {
    (width, height) = text.cut('x')
    Shape {
      width: try Side.of(try width.parse_digits(10)),
      height: try Side.of(try (height else width).parse_digits(10)),
    }
  }
}

// The shape that's left when each block becomes one cell. A partial block at an edge counts.
pub fn Shape.reduced_by(self, block: Shape) -> Shape {
  claim (result.width - 1) * block.width < @width <= result.width * block.width
  claim (result.height - 1) * block.height < @height <= result.height * block.height

  Shape { width: @width.ceil_div(block.width), height: @height.ceil_div(block.height) }
}

pub fn Shape.region(self) -> Region {
  Region { columns: Span { start: 0, end: @width }, rows: Span { start: 0, end: @height } }
}

// The coordinates from `start` up to, but not including, `end`.
pub data Span { start: Int, end: Int } where start <= end

pub fn Span.size(self) -> Int { @end - @start }

pub fn Span.has(self, at: Int) -> Bool { @start <= at < @end }

// The part of the span that lies on a grid with this side, which may be empty.
pub fn Span.clipped(self, side: Side) -> Span {
  Span { start: @start.clamp(0, side), end: @end.clamp(0, side) }
}

pub data Region { columns: Span, rows: Span }

pub fn Region.cell_count(self) -> Int { @columns.size() * @rows.size() }

pub fn Region.shape(self) -> Shape { Shape { width: @columns.size(), height: @rows.size() } }

pub fn Region.has(self, x: Int, y: Int) -> Bool { @columns.has(x) and @rows.has(y) }

expect Shape.read("640x480") == Shape { width: 640, height: 480 }
expect Shape.read("64") == Shape { width: 64, height: 64 }
expect ["", "0", "4x", "x4", "-4", "4x4x4", "1000000001"].all(text => Shape.read(text) is none)
expect "{Shape { width: 9, height: 8 }.reduced_by(Shape { width: 4, height: 4 })}" == "3x2"
expect Span { start: -2, end: 9 }.clipped(5) == Span { start: 0, end: 5 }
expect Span { start: 7, end: 9 }.clipped(5).size() == 0
