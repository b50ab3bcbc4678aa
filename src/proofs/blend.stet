// Lemmas about a weighted mean.
part of blend

// Whether the numbers that are read have a positive weight, and lie from `low` to `high`.
spec fn are_between(read: [Cell], weights: [Int], low: Int, high: Int) -> Bool {
  read.size == weights.size and every index, cell in read {
    if cell is :number(value) { weights[index] > 0 and low <= value <= high }
  }
}

proof fn total_is_between(read: [Cell], weights: [Int], low: Int, high: Int, count: Int) {
  require are_between(read, weights, low, high), 0 <= count <= read.size
  decreases count

  spec present = arithmetic.present_weight(read, weights, count)
  claim low * present <= arithmetic.weighted_total(read, weights, count) <= high * present
  claim present >= 0 and every index in 0..count {
    if read[index] is :number(_) { present > 0 }
  }

  if count > 0 { total_is_between(read, weights, low, high, count - 1) }
}

proof fn weighted_mean_is_between(
  own: Cell,
  read: [Cell],
  weights: [Int],
  low: Value,
  high: Value,
) {
  require are_between(read, weights, low, high),
    read.has(own),
    own is :number(_),
    not read.has(:overflow)
  claim arithmetic.blend(own, read, weights) is :number(value) and low <= value <= high

  total_is_between(read, weights, low, high, read.size)
}

// Whether a window is at most 2x2, has a fine cell's own, and has only cells of positive weight.
spec fn is_around(window: Window, sides: Shape, x: Int, y: Int) -> Bool {
  window.left <= x / sides.width < window.right <= window.left + 2
    and window.top <= y / sides.height < window.bottom <= window.top + 2
    and arithmetic.weight(sides.width, x, window.left) > 0
    and arithmetic.weight(sides.width, x, window.right - 1) > 0
    and arithmetic.weight(sides.height, y, window.top) > 0
    and arithmetic.weight(sides.height, y, window.bottom - 1) > 0
}

proof fn window_is_around(program: Program, inputs: Inputs, read: Read, x: Int, y: Int) {
  spec window = meaning.window_of(program, inputs, read, x, y)

  require read.combiner is :blend, is_over(window, read, x, y)

  claim is_around(window, read.parts(), x, y)

  reads_what_has_weight(read.columns, x, window.left)
  reads_what_has_weight(read.rows, y, window.top)
}

proof fn blended_is_between(
  program: Program,
  inputs: Inputs,
  window: Window,
  sides: Shape,
  x: Int,
  y: Int,
  low: Value,
  high: Value,
) {
  require is_around(window, sides, x, y), is_between(program, inputs, window, low, high)

  spec own = meaning.cell(program, inputs, window.source, x / sides.width, y / sides.height)

  require own is not :missing

  claim meaning.blended(program, inputs, window, sides, x, y) is :number(value)
    and low <= value <= high

  Window { left, top, .. } = window
  read = [
    meaning.cell_in(program, inputs, window, left, top),
    meaning.cell_in(program, inputs, window, left + 1, top),
    meaning.cell_in(program, inputs, window, left, top + 1),
    meaning.cell_in(program, inputs, window, left + 1, top + 1),
  ]

  weights = meaning.weights(sides, left, top, x, y)

  // Each cell that's read has a positive weight.
  prove read[0] is not :number(_) or weights[0] > 0
  prove read[1] is not :number(_) or weights[1] > 0
  prove read[2] is not :number(_) or weights[2] > 0
  prove read[3] is not :number(_) or weights[3] > 0
  weighted_mean_is_between(own, read, weights, low, high)
}
