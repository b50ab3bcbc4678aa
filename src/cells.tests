fn reduced(reducer: Reducer, cells: [Cell]) -> Cell {
  var tally = Tally {}
  for cell in cells { tally = tally.including(cell) }
  tally.reduce(reducer)
}

test "each operator on a smaller, an equal and a larger number" {
  cases: List<(Binary, [Int; 3])> = [
    (:add, [-5, 4, 9]),
    (:subtract, [-9, 0, 5]),
    (:multiply, [-14, 4, 14]),
    (:divide, [-3, 1, 3]),
    (:least, [-7, 2, 2]),
    (:greatest, [2, 2, 7]),
    (:equal, [0, 1, 0]),
    (:unequal, [1, 0, 1]),
    (:less, [1, 0, 0]),
    (:at_most, [1, 1, 0]),
    (:greater, [0, 0, 1]),
    (:at_least, [0, 1, 1]),
  ]

  for (operator, expected) in cases {
    expect [-7, 2, 7].map(n => operator.apply(of_int(n), :number(2))) == expected.map(of_int)
  }
}

test "any number but zero is true" {
  (a, b) = (each(0, 1, -3), each(0, 1, -3))
  expect Binary.both.apply(of_int(a), of_int(b)) == of_bool(a * b != 0)
  expect Binary.either.apply(of_int(a), of_int(b)) == of_bool(a * a + b * b != 0)
  expect Unary.invert.apply(of_int(a)) == of_bool(a == 0)
  expect constant_if(of_int(a), :number(5), :missing)
    == if a == 0 { Cell.missing } else { of_int(5) }
}

test "a missing cell stays missing, unless it's filled or asked about" {
  expect Binary.multiply.apply(:number(0), :missing) == :missing
  expect Unary.negate.apply(:missing) == :missing
  expect constant_if(:missing, :number(1), :number(2)) == :missing
  expect Unary.is_missing.apply(:missing) == :number(1)
  expect Unary.is_missing.apply(:number(0)) == :number(0)
  expect constant_fill(:missing, :number(4)) == :number(4)
    and constant_fill(:number(0), :number(4)) == :number(0)
}

expect Binary.divide.apply(:number(1), :number(0)) == :missing

test "an overflow is never hidden" {
  expect Binary.add.apply(:number(max_value), :number(0)) == :number(max_value)
  expect Binary.add.apply(:number(max_value), :number(1)) == :overflow
  expect Binary.subtract.apply(:number(-max_value), :number(1)) == :overflow
  expect each(Unary.all).apply(:overflow) == :overflow
  expect constant_if(:overflow, :number(1), :number(2)) == :overflow
  expect constant_fill(:overflow, :number(0)) == :overflow
  expect reduced(each(Reducer.all), [:number(1), :overflow, :number(1)]) == :overflow
}

test "a window is reduced over the cells that are present" {
  cells: List<Cell> = [:number(-4), :missing, :number(9), :number(2)]
  expect Reducer.all.map(reducer => reduced(reducer, cells)) == [2, 7, -4, 9, 3].map(of_int)
  expect Reducer.all.map(reducer => reduced(reducer, [:missing]))
    == [:missing, :missing, :missing, :missing, :number(0)]
}

test "a mean rounds halves away from zero, and survives a sum that's too large" {
  expect reduced(:mean, [:number(1), :number(2)]) == :number(2)
  expect reduced(:mean, [:number(-1), :number(-2)]) == :number(-2)
  expect reduced(:mean, [:number(max_value), :number(max_value)]) == :number(max_value)
  expect reduced(:sum, [:number(max_value), :number(max_value)]) == :overflow
}

test "a mean is the nearest whole number" (values: List<Value>) {
  if values.is_empty() { return }
  :number(mean) = reduced(:mean, values.map(of_int)) else panic("a mean of numbers is a number")
  expect 2 * (mean * values.size - values.sum()).abs() <= values.size
}
