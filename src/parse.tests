import sim

fn last_stage(formulas: Str) -> Stage {
  parsed = parse("input a, b\n{formulas}")
  parsed.stages[parsed.output_index()]
}

fn constant(formula: Str) -> Cell {
  :formula(:binary(_, _, :constant(cell))) = last_stage("k = {formula}\nout = a + k").body else {
    panic("a constant is substituted")
  }

  cell
}

fn mistake(formulas: Str) -> Text {
  _ = last_stage(formulas) catch e { return "{e.line}:{e.column}: {e.message}" }
  "none"
}

test "operators bind as they do in arithmetic" {
  expect constant("1 + 2 * 3 - 8 / 2 / 2") == :number(5)
  expect constant("10 - 3 - 2") == :number(5)
  expect constant("-(1 + 2) * -2") == :number(6)
  expect constant("1 or 1 and 0") == :number(1)
  expect constant("not 1 + 1 == 3 and 2 <= 2") == :number(1)
  expect constant("if 1 > 2 then 3 else if 2 >= 2 then 4 else 5 + 6") == :number(4)
  expect constant("least(abs(-9), greatest(2, 5)) # a comment\n  + fill(1 / 0, 2)") == :number(7)
  expect constant("is_missing(missing) != 0") == :number(1)
}

// How tightly a formula's outermost operator binds, in README.md's order.
fn tightness(formula: Expr) -> Int {
  match formula {
    :choose(_, _, _) => 0
    :binary(:either, _, _) => 1
    :binary(:both, _, _) => 2
    :unary(:invert, _) => 3
    :binary(:add | :subtract, _, _) => 5
    :binary(:multiply | :divide, _, _) => 6
    :binary(_, _, _) => 4
    :unary(_, _) => 7
    else => 8
  }
}

// Whether no operator applies to one that's looser, which would take parentheses.
fn is_in_order(formula: Expr, level: Int = 0) -> Bool {
  own = tightness(formula)
  own >= level and match formula {
    :unary(_, operand) => is_in_order(operand, own)
    :binary(_, left, right) => is_in_order(left, own) and is_in_order(right, own + 1)
    :choose(condition, yes, no) => is_in_order(condition) and is_in_order(yes) and is_in_order(no)
    else => true
  }
}

// The words of a formula with no parentheses, and operators in any order.
fn any_words(depth: Int) -> List<Text> {
  if depth == 0 { return ["a"] }
  match Sim.below(6) {
    0 => ["a"]
    1 => words_of("-") + any_words(depth - 1)
    2 => words_of("not") + any_words(depth - 1)
    3 => words_of("if")
      + any_words(depth - 1)
      + words_of("then")
      + any_words(depth - 1)
      + words_of("else")
      + any_words(depth - 1)
    else => any_words(depth - 1) + words_of(sim.one_of(Infix.all).symbol) + any_words(depth - 1)
  }
}

fn words_of(text: Str) -> List<Text> { text.words().map(word => copy word) }

fn needs_parentheses(previous: Str, word: Str) -> Bool {
  is_after_arithmetic = words_of("+ - * / == != < <= > >=").has(previous)
  match word {
    "not" => is_after_arithmetic
    "if" => is_after_arithmetic or words_of("and or not").has(previous)
    else => false
  }
}

test "a formula is read in the order of its operators, or refused where it can't be" (_seed: u32) {
  words = any_words(3)
  formula = "c =\n  {words.join("\n  ")}"
  message = mistake(formula)
  if message.contains("comparisons don't chain") { return }

  for index in 1..words.size {
    if needs_parentheses(words[index - 1], words[index]) {
      expect message.starts_with("{index + 3}:3: `{words[index]}`")
      expect message.contains("parentheses")
      return
    }
  }

  expect last_stage(formula).body is :formula(parsed) and is_in_order(parsed)
}

test "each operator may be followed by a `not` or an `if` that's in parentheses" {
  (start, previous) = if each(true, false) {
    ("a ", each(Infix.all).symbol)
  } else {
    ("", each("-", "not"))
  }

  (word, rest) = each(("not", "b"), ("if", "b then 1 else 2"))
  expect mistake("c = {start}{previous} ({word} {rest})") == "none"
  expect mistake("c = {start}{previous} {word} {rest}").contains("parentheses")
    == needs_parentheses(previous, word)
}

test "cells, windows and blocks are all reads" {
  expect last_stage("c = a + b[2, -1] + sum(b[-1..+1, 0, nearest])").reads == [
    Read { source: 0 },
    Read { source: 1, columns: Reach { low: 2, high: 2 }, rows: Reach { low: -1, high: -1 } },
    Read {
      source: 1,
      columns: Reach { low: -1, high: 1 },
      edge: :nearest,
      combiner: :reduce(:sum),
    },
  ]

  coarse = last_stage("c = mean(a by 3)\nd = min(c by 4x2)")
  expect coarse.scale == Shape { width: 12, height: 6 }
  expect coarse.reads[0].columns == Reach { step: 4, low: 0, high: 3 }
  expect coarse.reads[0].rows == Reach { step: 2, low: 0, high: 1 }
}

// What may follow a grid's name, with the number of cells that it spells out.
const extents: List<(Text, Int)> = [
  ("", 0),
  ("[0, 0]", 1),
  ("[2, -1, nearest]", 1),
  ("[-1..1, 0..1]", 6),
  (" by 1", 1),
  (" by 3x2", 6),
]

fn any_gap() -> Text { sim.one_of(["", " ", "\n", " # [0, 0] by 2\n"]) }

test "a function reduces the cells that are spelled out, and is refused with none" (
  reducer: Reducer,
  _seed: u32,
) {
  grid: Text = sim.one_of(["a", "doubled", "by", "mean"])
  (extent, cell_count) = sim.one_of(extents)
  call = "{reducer}{any_gap()}({any_gap()}{grid}{any_gap()}{extent}{any_gap()})"
  formula: Text = sim.one_of([call, "1 - ({call})", "abs({call})", "if 0 then {call} else 1"])
  stages = "doubled = a * 2\nby = b\nmean = b\nc = {formula}"
  if cell_count == 0 {
    expect mistake(stages).contains("`{reducer}` needs a window")
    expect mistake("{stages}\nout = a") == mistake(stages)
  } else {
    Read { columns, rows, combiner, .. } = last_stage(stages).reads[0]
    expect combiner == :reduce(reducer)
    expect (columns.high - columns.low + 1) * (rows.high - rows.low + 1) == cell_count
  }
}

expect last_stage("order = a\nmean = order\nnote = mean(mean by 2)").name == "note"

test "each mistake is named, with its place" {
  expect mistake("") == "2:1: the file must end with a formula that reads a grid"
  expect mistake("c = a\nk = 1") == "3:6: the file must end with a formula that reads a grid"
  expect mistake("c = c + 1") == "2:5: `c` isn't defined above"
  expect mistake("a = b") == "2:1: `a` is already defined"
  expect mistake("if = b") == "2:1: expected a name"
  expect mistake("c a") == "2:3: expected `=`"
  expect mistake("c = a b") == "2:7: expected an operator or a new line"
  expect mistake("c = a +") == "2:8: expected a number, a name or `(`"
  expect mistake("c = if a then b") == "2:16: expected `else`"
  expect mistake("c = 0 < a < 9") == "2:11: comparisons don't chain, so join them with `and`"
  expect mistake("c = median(a)") == "2:5: there's no function called `median`"
  expect mistake("c = a[0..1, 0]") == "2:5: a window must be inside mean, sum, min, max or count"
  expect mistake("c = sum(a[1..0, 0])") == "2:11: a range must go from low to high"
  expect mistake("c = a[0, 0, wrap]") == "2:13: expected `nearest`"
  expect mistake("k = 1\nc = sum(k by 2)") == "3:9: `k` is a constant, not a grid"
}

test "mixing resolutions is a mistake, which says how to match them" {
  advice = "a block makes cells coarser, and `spread` or `blend` makes them finer"
  expect mistake("c = a - mean(a by 2)")
    == "2:14: the formula mixes cells of 1x1 with cells of 2x2; {advice}"
  expect mistake("c = mean(a by 4)\nd = a - spread(c by 4x2)")
    == "3:16: the formula mixes cells of 1x1 with cells of 1x2; {advice}"
}

test "a finer grid needs sides that leave whole input cells, even if it isn't used" {
  (function, rest) = (each("spread", "blend"), each("", "\nout = a"))
  coarse = "c = mean(a by 4x6)\nd = {function}"
  needs_by = "3:5: `{function}` needs `by`, as in {function}(c by 4)"
  expect mistake("{coarse}({each("c", "c[0, 0]", "c 4", "c + 1")}){rest}") == needs_by

  at = 6 + function.size
  whole = "since each must be a whole number of input cells"
  expect mistake("{coarse}(c by 3){rest}") == "3:{at}: cells of 4x6 can't be split by 3x3, {whole}"
  expect mistake("{coarse}(c by 4){rest}") == "3:{at}: cells of 4x6 can't be split by 4x4, {whole}"
  expect mistake("{coarse}(a by 2){rest}") == "3:{at}: cells of 1x1 can't be split by 2x2, {whole}"
  expect mistake("{coarse}(c by 0){rest}") == "3:{at + 5}: expected a whole number from 1 to 30,000"
  expect last_stage("{coarse}(c by 2x6)").scale == Shape { width: 2, height: 1 }
}

expect last_stage("spread = sum(a by 2)\nblend = spread(spread by 2)").name == "blend"
expect last_stage("blend = sum(a by 2)\nspread = blend(blend by 2)").name == "spread"

test "each limit is enforced" {
  expect mistake("c = a[30001, 0]") == "2:7: expected a whole number from -30,000 to 30,000"
  expect mistake("c = sum(a by 0)") == "2:14: expected a whole number from 1 to 30,000"
  expect mistake("c = 2147483647") == "2:5: expected a whole number from 0 to 2,147,483,646"
  expect mistake("k = 2147483646 + 1") == "2:5: the constant is too large for a cell"
  expect mistake("c = sum(a by 30000)\nd = sum(c by 30000)\ne = sum(d by 2)")
    == "4:9: a cell would be wider or taller than the largest grid"
  expect mistake("c = {"(".repeat(300)}").ends_with("the formula is nested too deeply")
  expect mistake("c = a{"+1".repeat(10_000)}").ends_with("the file has more than 10,000 terms")
}
