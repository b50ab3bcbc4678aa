// What each operator means, in exact numbers, as README.md describes it. Only claims use this. It
// calls none of the code in cells.stet, which is proved to agree with it, so keep the two apart.
import ./cells { Binary, Cell, Reducer, Unary, Value }

// A number is kept exactly if a cell can hold it.
pub spec fn exact(number: Int) -> Cell {
  if -2_147_483_646 <= number <= 2_147_483_646 { :number(number) } else { :overflow }
}

spec fn truth(holds: Bool) -> Cell {
  :number(if holds { 1 } else { 0 })
}

spec fn magnitude(number: Int) -> Int { max(number, -number) }

pub spec fn unary(operator: Unary, operand: Cell) -> Cell {
  if operand is :overflow { return :overflow }
  match (operator, operand) {
    (:is_missing, _) => truth(operand is :missing)
    (:negate, :number(a)) => exact(0 - a)
    (:abs, :number(a)) => exact(magnitude(a))
    (:invert, :number(a)) => truth(a == 0)
    else => :missing
  }
}

pub spec fn binary(operator: Binary, left: Cell, right: Cell) -> Cell {
  match (left, right) {
    (:number(a), :number(b)) => on_numbers(operator, a, b)
    (:missing, _) | (_, :missing) => :missing
    else => :overflow
  }
}

spec fn on_numbers(operator: Binary, a: Int, b: Int) -> Cell {
  match operator {
    :add => exact(a + b)
    :subtract => exact(a - b)
    :multiply => exact(a * b)
    :divide => if b == 0 { :missing } else { exact(toward_zero(a, b)) }
    :least => exact(if a <= b { a } else { b })
    :greatest => exact(if a >= b { a } else { b })
    :equal => truth(a == b)
    :unequal => truth(not (a == b))
    :less => truth(a < b)
    :at_most => truth(a < b or a == b)
    :greater => truth(b < a)
    :at_least => truth(b < a or a == b)
    :both => truth(not (a == 0 or b == 0))
    :either => truth(not (a == 0 and b == 0))
  }
}

spec fn toward_zero(a: Int, b: Int) -> Int {
  if b == 0 { return 0 }
  whole_times = magnitude(a) / magnitude(b)
  if (a < 0) == (b < 0) { whole_times } else { -whole_times }
}

pub spec fn choose(condition: Cell, yes: Cell, no: Cell) -> Cell {
  match condition {
    :missing => :missing
    :overflow => :overflow
    :number(0) => no
    :number(_) => yes
  }
}

pub spec fn fill(cell: Cell, fallback: Cell) -> Cell {
  match cell {
    :missing => fallback
    :number(_) | :overflow => cell
  }
}

// An overflow is only dropped where no number in its place would have changed the answer.
pub proof fn dropped_overflow_is_harmless(operator: Binary, a: Cell, b: Cell, value: Value) {
  spec lost = Cell.overflow
  spec number = Cell.number(value)
  claim binary(operator, lost, a) is :overflow
    or binary(operator, lost, a) == binary(operator, number, a)
  claim binary(operator, a, lost) is :overflow
    or binary(operator, a, lost) == binary(operator, a, number)
  claim choose(lost, a, b) is :overflow and fill(lost, a) is :overflow
  claim choose(a, lost, b) is :overflow or choose(a, lost, b) == choose(a, number, b)
  claim choose(a, b, lost) is :overflow or choose(a, b, lost) == choose(a, b, number)
  claim fill(a, lost) is :overflow or fill(a, lost) == fill(a, number)
}

// The numbers in a window, without its missing cells and overflows.
pub spec fn numbers_in(window: [Cell]) -> [Int] {
  window.flat_map(cell => if cell is :number(value) { [Int(value)] } else { [] })
}

// The value of `mean`, `sum`, `min`, `max` or `count`, over a window or a block with these cells.
pub spec fn reduce(reducer: Reducer, window: [Cell]) -> Cell {
  numbers = numbers_in(window)
  if window.has(:overflow) { return :overflow }
  if numbers.size == 0 {
    return if reducer is :count { :number(0) } else { :missing }
  }

  exact(match reducer {
    :mean => rounded(numbers.sum(), numbers.size)
    :sum => numbers.sum()
    :min => least_of(numbers)
    :max => greatest_of(numbers)
    :count => numbers.size
  })
}

// Twice a coarse cell's weight along one axis, which is its side less the distance between its
// center and the fine cell's. A partial block has the center of a full one.
pub spec fn weight(side: Int, fine: Int, coarse: Int) -> Int {
  2 * side - magnitude((2 * coarse + 1) * side - (2 * fine + 1))
}

// The value of `blend`, for a fine cell that lies in `own` and reads cells with these weights.
pub spec fn blend(own: Cell, read: [Cell], weights: [Int]) -> Cell {
  if own is :missing { return :missing }
  if read.has(:overflow) { return :overflow }
  exact(rounded(weighted_total(read, weights, read.size), present_weight(read, weights, read.size)))
}

// These two add up the numbers among the first `count` cells, and skip the rest.
pub spec fn weighted_total(read: [Cell], weights: [Int], count: Int) -> Int {
  if count <= 0 { return 0 }
  earlier = weighted_total(read, weights, count - 1)
  (some(:number(value)), some(factor)) =
    (read.get(count - 1), weights.get(count - 1)) else return earlier
  earlier + factor * value
}

pub spec fn present_weight(read: [Cell], weights: [Int], count: Int) -> Int {
  if count <= 0 { return 0 }
  earlier = present_weight(read, weights, count - 1)
  (some(:number(_)), some(factor)) =
    (read.get(count - 1), weights.get(count - 1)) else return earlier
  earlier + factor
}

// The whole number that's nearest to `total / count`, or of two, the one that's further from zero.
pub spec fn rounded(total: Int, count: Int) -> Int {
  claim if count > 0 {
    error = 2 * (result * count - total)
    if total >= 0 { -count < error <= count } else { -count <= error < count }
  }

  if count <= 0 { return 0 }
  toward_zero(2 * total + if total < 0 { -count } else { count }, 2 * count)
}

pub spec fn least_of(numbers: [Int]) -> Int {
  claim every number in numbers { result <= number }
  claim numbers.size == 0 or numbers.has(result)

  last = numbers.last() else return 0
  if numbers.size == 1 { last } else { min(least_of(numbers[..numbers.size - 1]), last) }
}

pub spec fn greatest_of(numbers: [Int]) -> Int {
  claim every number in numbers { result >= number }
  claim numbers.size == 0 or numbers.has(result)

  last = numbers.last() else return 0
  if numbers.size == 1 { last } else { max(greatest_of(numbers[..numbers.size - 1]), last) }
}

// A masked cell has no effect on a window, wherever it is.
pub proof fn masked_cell_is_skipped(reducer: Reducer, earlier: [Cell], later: [Cell]) {
  claim reduce(reducer, earlier + [Cell.missing] + later) == reduce(reducer, earlier + later)
}

// Smoothing never gives a number outside the range of the measurements, and so never overflows.
pub proof fn mean_is_in_range(window: [Cell], low: Value, high: Value) {
  require numbers_in(window).size > 0, not window.has(:overflow)
  require every number in numbers_in(window) { low <= number <= high }
  claim reduce(:mean, window) is :number(mean) and low <= mean <= high
}
