// How operators are written, for both the parser and the printed loops.
import ./cells { Binary }

// These say how tightly each kind of expression binds.
pub const if_level = 0
pub const not_level = 3
pub const comparison_level = 4
pub const minus_level = 7
pub const call_level = 8

// A symbol comes before any shorter one that it starts with.
pub table Infix | symbol: Str | level: Int       | operator: Binary {
  either        | "or"        | 1                | :either
  both          | "and"       | 2                | :both
  equal         | "=="        | comparison_level | :equal
  unequal       | "!="        | comparison_level | :unequal
  at_most       | "<="        | comparison_level | :at_most
  less          | "<"         | comparison_level | :less
  at_least      | ">="        | comparison_level | :at_least
  greater       | ">"         | comparison_level | :greater
  add           | "+"         | 5                | :add
  subtract      | "-"         | 5                | :subtract
  multiply      | "*"         | 6                | :multiply
  divide        | "/"         | 6                | :divide
}
