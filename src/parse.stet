// Parses a formula file. README.md describes the language.
import scan
import ./cells { Binary, Cell, Reducer, Unary, Value }
import ./geometry { Shape, Side }
import ./grid { Inputs }
import ./meaning
import ./order
import ./program { Edge, Expr, Offset, Program, Reach, Read, Stage, Step }
import ./syntax { Infix }

// Inlining can nest every term of a file inside one expression, and that has to fit on the stack.
const max_terms = 10_000

const digits = ascii_set("0123456789")
const word_bytes = ascii_set_where(c => c is 'a'..='z' | 'A'..='Z' | '0'..='9' | '_')
const keywords: List<Text> = ["input", "if", "then", "else", "and", "or", "not", "missing"]

type Definition = constant(Cell) | stage(Size)

type Parser {
  scanner: scan.Scanner,
  definitions: Map<Text, Definition> = Map(),
  inputs: List<Text> = [],
  stages: List<Stage> = [],
  term_count: Int = 0,
  reads: List<Read> = [],  // These belong to the formula that's being parsed.
  scale: Shape? = none,    // This is that formula's too, from its first read on.
}

pub fn parse(text: Str) -> Program { order.arrange(as_written(text)) }

// Returns all of the file's inputs and stages, in the file's order.
fn as_written(text: Str) -> Program {
  var parser = Parser { scanner: scan.new(text, scan.Comments { line: "#" }) }
  var ends_with_stage = false
  while parser.scanner.skip_to_token() is not none {
    ends_with_stage = parser.statement() catch TooDeep(_) {
      fail parser.scanner.error("the formula is nested too deeply")
    }
  }

  if not ends_with_stage {
    fail parser.scanner.error("the file must end with a formula that reads a grid")
  }

  Program { inputs: parser.inputs, stages: parser.stages, unused: [] }
}

// Returns whether the statement could be the output.
fn Parser.statement(edit self) -> Bool {
  (earlier, on_this_line) = @scanner.text_since(0).cut_last('\n')
  if not (on_this_line else earlier).is_blank() {
    fail @scanner.error("expected an operator or a new line")
  }

  if @eat("input") {
    @declare_input()
    while @eat(",") { @declare_input() }
    return false
  }

  name = @new_name()
  @require_token("=")
  start = @next_offset()
  formula = @expression(syntax.if_level)
  if @scale.take() is some(scale) {
    @add_stage(Stage { name, scale, body: :formula(formula), reads: replace(edit @reads, []) })
    return true
  }

  constant = fold(formula)
  if constant is :overflow {
    fail @scanner.error_at(start, "the constant is too large for a cell")
  }

  @definitions[name] = :constant(constant)
  false
}

fn Parser.declare_input(edit self) {
  name = @new_name()
  @add_stage(Stage { name, scale: Shape { width: 1, height: 1 }, body: :input(@inputs.size) })
  @inputs.push(name)
}

fn Parser.add_stage(edit self, take stage: Stage) {
  @definitions[stage.name] = :stage(@stages.size)
  @stages.push(stage)
}

// The value of a formula that reads no grid.
fn fold(formula: Expr) -> Cell {
  // Naming a constant gives what writing it out in a stage would.
  claim every program: Program {
    every inputs: Inputs { result == meaning.value(program, inputs, 0, formula, 0, 0) }
  }

  match formula {
    :constant(cell) => cell
    :read(_) => panic("a constant has no reads")
    :unary(operator, operand) => operator.apply(fold(operand))
    :binary(operator, left, right) => operator.apply(fold(left), fold(right))
    :fill(cell, fallback) => cells.constant_fill(fold(cell), fold(fallback))
    :choose(condition, yes, no) => cells.constant_if(fold(condition), fold(yes), fold(no))
  }
}

// Parses an expression whose operators bind at least as tightly as `level`.
fn Parser.expression(edit self, level: Int) -> Expr {
  max_depth 200

  var left = @term(level), is_comparison = false
  loop {
    start = @next_offset()
    infix = @eat_infix(level) else return left
    if is_comparison and infix.level == syntax.comparison_level {
      fail @scanner.error_at(start, "comparisons don't chain, so join them with `and`")
    }

    is_comparison = infix.level == syntax.comparison_level
    right = @expression(infix.level + 1)
    left = :binary(infix.operator, left, right)
  }
}

fn Parser.eat_infix(edit self, level: Int) -> Infix? {
  for infix in Infix.all {
    if infix.level >= level and @eat(infix.symbol) { return infix }
  }

  none
}

// A prefix takes in all that binds more tightly than it does. After a tighter operator, it would
// reach past the end of that one's operand, as in `a * not m + 1`.
fn Parser.eat_prefix(edit self, word: Str, own_level: Int, level: Int) -> Bool {
  start = @next_offset()
  if not @eat(word) { return false }
  if own_level < level {
    reason = "`{word}` binds more loosely than the operator before it"
    fail @scanner.error_at(start, "{reason}, so it needs parentheses")
  }

  true
}

fn Parser.term(edit self, level: Int) -> Expr {
  start = @next_offset()
  @term_count += 1
  if @term_count > max_terms {
    fail @scanner.error("the file has more than {max_terms.with_commas()} terms")
  }

  if @eat("-") { return :unary(:negate, @expression(syntax.minus_level)) }
  if @eat_prefix("not", syntax.not_level, level) {
    return :unary(:invert, @expression(syntax.not_level))
  }

  if @eat("missing") { return :constant(:missing) }
  if @eat("(") { return @expression_before(")") }
  if @eat_prefix("if", syntax.if_level, level) {
    condition = @expression_before("then")
    yes = @expression_before("else")
    return :choose(condition, yes, @expression(syntax.if_level))
  }

  if @scanner.peek_byte() is some('0'..='9') {
    return :constant(:number(Value(@number(0, cells.max_value))))
  }

  name = @name("a number, a name or `(`")
  if @eat("(") { return @call(name, start) }
  if @definitions.get(name) is some(:constant(cell)) { return :constant(cell) }
  read = @window(@source(name, start))
  if read.columns.low < read.columns.high or read.rows.low < read.rows.high {
    fail @scanner.error_at(start, "a window must be inside mean, sum, min, max or count")
  }

  @add_read(read, start)
}

fn Parser.expression_before(edit self, closer: Str) -> Expr {
  inner = @expression(syntax.if_level)
  @require_token(closer)
  inner
}

fn Parser.call(edit self, function: Str, start: Size) -> Expr {
  if Reducer.from_name(function) is some(reducer) { return @reduction(reducer, start) }
  match function {
    "spread" | "blend" => @refinement(function, start)
    "abs" => :unary(:abs, @expression_before(")"))
    "is_missing" => :unary(:is_missing, @expression_before(")"))
    "fill" => :fill(@expression_before(","), @expression_before(")"))
    "least" => :binary(:least, @expression_before(","), @expression_before(")"))
    "greatest" => :binary(:greatest, @expression_before(","), @expression_before(")"))
    else => fail @scanner.error_at(start, "there's no function called `{function}`")
  }
}

// The grid that a function reads.
data GridArgument { name: Text, source: Size, name_start: Size }

fn Parser.grid_argument(edit self) -> GridArgument {
  name_start = @next_offset()
  name = @name("the name of a grid")
  source = @source(name, name_start)
  GridArgument { name, source, name_start }
}

// Parses the rest of `mean(a[-1..1, -1..1])` or `max(a by 4x2)`.
fn Parser.reduction(edit self, reducer: Reducer, start: Size) -> Expr {
  GridArgument { name, source, name_start } = @grid_argument()

  // As a window of one cell, `mean(a)` would pass for the mean of the whole grid.
  if @eat(")") {
    window = "a window, such as {reducer}({name}[-1..1, -1..1])"
    block = "a block, such as {reducer}({name} by 4)"
    fail @scanner.error_at(start, "`{reducer}` needs {window}, or {block}")
  }

  read = if @eat("by") { @block(source) } else { @window(source) }
  @require_token(")")
  @add_read(Read { ..read, combiner: :reduce(reducer) }, name_start)
}

// Parses the rest of `spread(c by 4)` or `blend(c by 4x2)`.
fn Parser.refinement(edit self, function: Str, start: Size) -> Expr {
  GridArgument { name, source, name_start } = @grid_argument()
  if not @eat("by") {
    fail @scanner.error_at(start, "`{function}` needs `by`, as in {function}({name} by 4)")
  }

  (width, height) = @sides()
  @require_token(")")

  // A blend by 1 reads nothing but its own cell, so it's a copy like the spread.
  read = if function == "spread" or width * height == 1 {
    Read { source, columns: Reach { parts: width }, rows: Reach { parts: height } }
  } else {
    Read { source, columns: Reach.of_blend(width), rows: Reach.of_blend(height), combiner: :blend }
  }

  @add_read(read, name_start)
}

fn Parser.source(self, name: Str, start: Size) -> Size {
  match @definitions.get(name) {
    some(:stage(index)) => index
    some(:constant(_)) => fail @scanner.error_at(start, "`{name}` is a constant, not a grid")
    none => fail @scanner.error_at(start, "`{name}` isn't defined above")
  }
}

// Parses `[-1..1, 0]`, `[2, 0, nearest]` or nothing.
fn Parser.window(edit self, source: Size) -> Read {
  if not @eat("[") { return Read { source } }
  columns = @offsets()
  @require_token(",")
  rows = @offsets()
  edge: Edge = if @eat(",") { :nearest } else { :missing }
  if edge is :nearest { @require_token("nearest") }
  @require_token("]")
  Read { source, columns, rows, edge }
}

fn Parser.offsets(edit self) -> Reach {
  start = @next_offset()
  low = Offset(@number(-program.max_reach, program.max_reach))
  high = if @eat("..") { Offset(@number(-program.max_reach, program.max_reach)) } else { low }
  if low > high {
    fail @scanner.error_at(start, "a range must go from low to high")
  }

  Reach { low, high }
}

// Parses `4` or `4x2`.
fn Parser.sides(edit self) -> (Step, Step) {
  width = Step(@number(1, program.max_reach))
  (width, if @scanner.eat("x") { Step(@number(1, program.max_reach)) } else { width })
}

fn Parser.block(edit self, source: Size) -> Read {
  (width, height) = @sides()
  Read {
    source,
    columns: Reach { step: width, high: width - 1 },
    rows: Reach { step: height, high: height - 1 },
  }
}

fn Parser.add_read(edit self, read: Read, start: Size) -> Expr {
  Read { columns, rows, .. } = read
  source = @stages[read.source]
  if source.scale.width % columns.parts != 0 or source.scale.height % rows.parts != 0 {
    split = "cells of {source.scale} can't be split by {columns.parts}x{rows.parts}"
    fail @scanner.error_at(start, "{split}, since each must be a whole number of input cells")
  }

  width = Side.of(source.scale.width / columns.parts * columns.step)
  height = Side.of(source.scale.height / rows.parts * rows.step)
  (some(scale_x), some(scale_y)) = (width, height)
    else fail @scanner.error_at(start, "a cell would be wider or taller than the largest grid")

  scale = Shape { width: scale_x, height: scale_y }
  if @scale is some(earlier) and earlier != scale {
    advice = "a block makes cells coarser, and `spread` or `blend` makes them finer"
    fail @scanner.error_at(
      start,
      "the formula mixes cells of {earlier} with cells of {scale}; {advice}",
    )
  }

  @scale = scale
  @reads.push(read)
  :read(@reads.size - 1)
}

fn Parser.new_name(edit self) -> Text {
  start = @next_offset()
  name = @name("a name")
  if @definitions.has(name) { fail @scanner.error_at(start, "`{name}` is already defined") }
  name
}

fn Parser.name(edit self, expected: Str) -> Text {
  start = @next_offset()
  word = @scanner.eat_word(word_bytes)
  if word.is_empty() or word[0].is_digit() or keywords.has(word) {
    fail @scanner.error_at(start, "expected {expected}")
  }

  word
}

fn Parser.number(edit self, low: Int, high: Int) -> Int {
  start = @next_offset()
  _ = @scanner.eat("-") or @scanner.eat("+")
  @scanner.skip_while(digits)
  if @scanner.text_since(start).to_int() is some(number) and low <= number <= high { return number }
  range = "{low.with_commas()} to {high.with_commas()}"
  fail @scanner.error_at(start, "expected a whole number from {range}")
}

// Consumes a keyword or a symbol, if it comes next.
fn Parser.eat(edit self, token: Str) -> Bool {
  if token[0].is_letter() {
    @scanner.eat_keyword(token, word_bytes)
  } else {
    @scanner.eat_token(token)
  }
}

fn Parser.require_token(edit self, token: Str) {
  if not @eat(token) { fail @scanner.error("expected `{token}`") }
}

fn Parser.next_offset(edit self) -> Size {
  _ = @scanner.skip_to_token()
  @scanner.offset()
}
