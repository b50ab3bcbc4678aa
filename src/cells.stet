// What one cell of a grid can hold, and the arithmetic on cells.
import ./arithmetic

// A cell is stored in 32 bits, and two of their patterns mark the cells that aren't numbers.
pub const max_value = 2_147_483_646

pub type Value = Int where -max_value <= it <= max_value

// An overflow is carried along like a value, and only fails a run if it reaches the output. Failing
// at once would make the outcome depend on which cells a schedule happens to compute.
pub type Cell = number(Value) | missing | overflow

pub fn of_int(exact: Int) -> Cell {
  claim result == arithmetic.exact(exact)

  if Value.of(exact) is some(value) { :number(value) } else { :overflow }
}

fn of_bool(holds: Bool) -> Cell { :number(Int(holds)) }

pub type Unary = negate | abs | invert | is_missing

pub fn Unary.apply(self, operand: Cell) -> Cell {
  claim result == arithmetic.unary(self, operand)
  claim (result is :missing) == (operand is :missing and self is not :is_missing)
  claim (result is :overflow) == (operand is :overflow)

  match operand {
    :overflow => :overflow
    :missing => if self is :is_missing { of_bool(true) } else { :missing }
    :number(value) => match self {
      :negate => :number(-value)
      :abs => :number(value.abs())
      :invert => of_bool(value == 0)
      :is_missing => of_bool(false)
    }
  }
}

pub type Binary =
  | add
  | subtract
  | multiply
  | divide
  | least
  | greatest
  | equal
  | unequal
  | less
  | at_most
  | greater
  | at_least
  | both
  | either

pub fn Binary.apply(self, left: Cell, right: Cell) -> Cell {
  claim result == arithmetic.binary(self, left, right)

  // A masked cell never turns into a measurement, and nor does an overflow.
  claim if left is :missing or right is :missing { result is :missing }
  claim if result is :number(_) { left is :number(_) and right is :number(_) }

  // Only a division by zero makes a new missing cell, so an overflow isn't passed off as one.
  claim if result is :missing {
    left is :missing or right is :missing or (self is :divide and right == :number(0))
  }

  // A sum, a difference or a product is exact, or else an overflow.
  claim if left is :number(a) and right is :number(b) {
    (if self is :add { is_exactly(result, a + b) })
      and (if self is :subtract { is_exactly(result, a - b) })
      and (if self is :multiply { is_exactly(result, a * b) })
  }

  if left is :missing or right is :missing { return :missing }
  :number(a) = left else return :overflow
  :number(b) = right else return :overflow
  match self {
    :add => of_int(a + b)
    :subtract => of_int(a - b)
    :multiply => of_int(a * b)
    :divide => if b == 0 { :missing } else { of_int(a / b) }
    :least => :number(min(a, b))
    :greatest => :number(max(a, b))
    :equal => of_bool(a == b)
    :unequal => of_bool(a != b)
    :less => of_bool(a < b)
    :at_most => of_bool(a <= b)
    :greater => of_bool(a > b)
    :at_least => of_bool(a >= b)
    :both => of_bool(a != 0 and b != 0)
    :either => of_bool(a != 0 or b != 0)
  }
}

spec fn is_exactly(cell: Cell, exact: Int) -> Bool {
  if -max_value <= exact <= max_value {
    cell is :number(value) and value == exact
  } else {
    cell is :overflow
  }
}

// The value of `if condition then yes else no` in a constant. A run can't use this, since it only
// evaluates the branch that's taken.
pub fn constant_if(condition: Cell, yes: Cell, no: Cell) -> Cell {
  claim result == arithmetic.choose(condition, yes, no)

  // A masked cell never decides between the branches, and nor does an overflow.
  claim if condition is not :number(_) { result == condition }

  match condition {
    :number(value) => if value != 0 { yes } else { no }
    :missing | :overflow => condition
  }
}

// The value of `fill(cell, fallback)` in a constant. A run only evaluates `fallback` at a gap.
pub fn constant_fill(cell: Cell, fallback: Cell) -> Cell {
  claim result == arithmetic.fill(cell, fallback)

  // Only a gap is filled, and never a measurement or an overflow.
  claim if cell is not :missing { result == cell }

  if cell is :missing { fallback } else { cell }
}

pub type Reducer = mean | sum | min | max | count

// What's known of the cells of a window so far. A window has few enough cells that `total` can't
// overflow.
pub data Tally {
  count: Size = 0,
  total: Int = 0,
  least: Value = max_value,
  greatest: Value = -max_value,
  has_overflow: Bool = false,
}

// This lets a claim range over lists of any size, and not just those that fit in memory.
pub spec data AnyWindow { cells: List<Cell> }

// Whether this is the tally of these cells.
pub spec fn Tally.is_of(self, window: [Cell]) -> Bool {
  numbers = arithmetic.numbers_in(window)
  @count == numbers.size
    and @total == numbers.sum()
    and @least == (if numbers.size == 0 { max_value } else { arithmetic.least_of(numbers) })
    and @greatest == (if numbers.size == 0 { -max_value } else { arithmetic.greatest_of(numbers) })
    and @has_overflow == window.has(:overflow)
}

pub fn Tally.including(self, cell: Cell) -> Tally {
  claim every window: AnyWindow {
    if @is_of(window.cells) { result.is_of(window.cells + [cell]) }
  }

  // A masked cell has no effect on a window.
  claim if cell is :missing { result == self }
  claim result.has_overflow == (@has_overflow or cell is :overflow)
  claim if cell is :number(value) {
    result.count == @count + 1 and result.total == @total + value
  }

  match cell {
    :missing => self
    :overflow => Tally { ..self, has_overflow: true }
    :number(value) => Tally {
      ..self,
      count: @count + 1,
      total: @total + value,
      least: min(@least, value),
      greatest: max(@greatest, value),
    }
  }
}

pub fn Tally.reduce(self, reducer: Reducer) -> Cell {
  claim every window: AnyWindow {
    if @is_of(window.cells) { result == arithmetic.reduce(reducer, window.cells) }
  }

  claim if @has_overflow { result is :overflow }
  claim (result is :missing) == (@count == 0 and not @has_overflow and reducer is not :count)
  claim if reducer is :sum and @count > 0 and not @has_overflow { is_exactly(result, @total) }

  if @has_overflow { return :overflow }
  if @count == 0 and reducer is not :count { return :missing }
  match reducer {
    :mean => of_int(rounded_quotient(@total, @count))
    :sum => of_int(@total)
    :min => :number(@least)
    :max => :number(@greatest)
    :count => of_int(@count)
  }
}

// The value of `blend`, at a fine cell that lies in `own`, which is one of the cells that are
// `read`.
pub fn blend(own: Cell, read: [Cell], weights: [Int]) -> Cell {
  require weights.size == read.size
  claim result == arithmetic.blend(own, read, weights)

  if own is :missing { return :missing }
  if read.has(:overflow) { return :overflow }
  var total = 0, total_weight = 0
  for index, cell in read {
    if cell is :number(value) {
      total += weights[index] * value
      total_weight += weights[index]
    }
  }

  of_int(rounded_quotient(total, total_weight))
}

// Rounds halves away from zero, so that smoothing favors neither uplift nor subsidence.
fn rounded_quotient(total: Int, count: Size) -> Int {
  require count > 0
  claim result == arithmetic.rounded(total, count)

  total.sign() * ((total.abs() + count / 2) / count)
}
