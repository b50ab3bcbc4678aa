import ./layouts { layout_of, shape }

const input_shape = shape(100, 60)

// A 10x10 tile has 14x14 cells of a, 12x12 of b and 10x10 of c, but never all three at once.
const two_blurs = "b = sum(a[-1..1, -1..1])\nc = sum(b[-1..1, -1..1])"

test "the estimate counts the buffers that are held together" {
  layout = layout_of(two_blurs, input_shape)
  expect [0, 1, 2].map(step => layout.held_bytes(step, shape(10, 10))) == [784, 1360, 976]
  expect layout.peak_bytes(shape(10, 10)) == 1360
}

expect layout_of("b = a + 1\nc = b * 2", input_shape).peak_bytes(shape(10, 10)) == 800

test "a tile is accepted with exactly enough memory, and refused with a byte less" {
  expect Plan(layout_of(two_blurs, input_shape), shape(10, 10), 1360).tile == shape(10, 10)
  expect Plan(layout_of(two_blurs, input_shape), shape(10, 10), 1359) fails OverBudget {
    tile: Shape { width: 10, height: 10 },
    bytes: 1360,
    budget: 1359,
    is_aligned: false,
    largest_tile: some(Shape { width: 9, height: 9 }),
  }
}

test "a tile is no larger than the output" {
  expect Plan(layout_of(two_blurs, input_shape), shape(500, 7), 1 << 30).tile == shape(100, 7)
  expect Plan(layout_of(two_blurs, input_shape), none, 1 << 30).tile == shape(100, 60)
}

test "an estimate that's too large for an Int is still exact" {
  largest = shape(geometry.max_side, geometry.max_side)
  layout = layout_of("b = a * a\nc = b * b + a", largest)
  expect layout.peak_bytes(largest) == 12_000_000_000_000_000_000
  expect Plan(layout, largest, Int.max_value()) fails OverBudget { .. }
}

// The grain is 12x6.
const two_blocks = "p = max(a by 4x2)\nq = min(a by 6x3)\nd = spread(p by 4x2) - spread(q by 6x3)"

test "a tile is rounded up to whole grains, and then cut down to the output" {
  (asked, given) = each(
    (shape(1, 1), shape(12, 6)),
    (shape(24, 7), shape(24, 12)),
    (shape(97, 1), shape(100, 6)),
    (shape(geometry.max_side, geometry.max_side), shape(100, 60)),
  )

  expect Plan(layout_of(two_blocks, input_shape), asked, 1 << 30).tile == given
}

test "a tile is rounded up to whole chunks, and then cut down to the output" {
  (chunk, asked, given) = each(
    (shape(4, 2), shape(5, 5), shape(8, 6)),
    (shape(4, 2), shape(8, 6), shape(8, 6)),
    (shape(1, 8), shape(5, 5), shape(5, 8)),
    (shape(8, 8), shape(97, 8), shape(100, 8)),
    (shape(256, 256), shape(1, 1), shape(100, 60)),
  )

  expect Plan(layout_of(two_blurs, input_shape, chunk), asked, 1 << 30).tile == given
}

test "an aligned tile is still whole grains" {
  (chunk, asked, given) = each(
    (shape(8, 4), shape(1, 1), shape(24, 12)),
    (shape(8, 4), shape(17, 9), shape(24, 12)),
    (shape(8, 4), shape(32, 18), shape(48, 24)),
    (shape(4, 12), shape(13, 13), shape(24, 24)),
    (shape(11, 5), shape(1, 1), shape(100, 30)),
    (shape(999_999_937, 1), shape(1, 1), shape(100, 6)),
  )

  expect Plan(layout_of(two_blocks, input_shape, chunk), asked, 1 << 30).tile == given
}

fn next_clean_cut(side: Int, grain: Int, chunk: Int, edge: Int) -> Int {
  for at in side..edge {
    if at % grain == 0 and at % chunk == 0 { return at }
  }

  edge
}

// Tries every square, rounded without the planner's help, and expects the planner to choose the
// largest that fits.
fn expect_largest_square(formulas: Str, grain: Shape, chunk: Shape, budget: Int) {
  layout = layout_of(formulas, input_shape, chunk)
  var expected: Shape? = none
  for side in 1..=input_shape.width {
    tile = shape(
      next_clean_cut(side, grain.width, chunk.width, input_shape.width),
      next_clean_cut(side, grain.height, chunk.height, input_shape.height),
    )

    if layout.peak_bytes(tile) <= budget { expected = tile }
  }

  if expected is some(tile) {
    expect Plan(layout, none, budget).tile == tile
  } else {
    expect Plan(layout, none, budget) fails OverBudget { largest_tile: none, .. }
  }
}

test "the chosen tile is the largest square that fits" (budget: u16) {
  expect_largest_square(two_blurs, one_cell, one_cell, budget)
}

test "with a grain, the chosen tile is the largest square that fits once it's rounded" (
  budget: u16,
) {
  expect_largest_square(two_blocks, shape(12, 6), one_cell, budget)
}

type ChunkSide = Int where 1 <= it <= 20

test "with chunks, the chosen tile is the largest square that fits once it's rounded" (
  budget: u16,
  width: ChunkSide,
  height: ChunkSide,
) {
  (formulas, grain) = each((two_blurs, shape(1, 1)), (two_blocks, shape(12, 6)))
  expect_largest_square(formulas, grain, shape(width, height), budget)
}

test "if no tile fits, the refusal has the smallest one's estimate" {
  (blurs, blocks) = (layout_of(two_blurs, input_shape), layout_of(two_blocks, input_shape))
  for budget in 0..136 {
    expect Plan(blurs, none, budget) fails OverBudget { bytes: 136, largest_tile: none, .. }
  }

  for budget in 0..340 {
    expect Plan(blocks, none, budget) fails OverBudget { bytes: 340, largest_tile: none, .. }
  }
}
