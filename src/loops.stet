// Prints a plan's loops, as pseudocode in Python's syntax. README.md explains its few helpers.
import ./cells { Binary, Cell }
import ./outline { Loop, Range, Shift }
import ./plan { Layout, Plan }
import ./program { Expr }
import ./syntax { Infix }

pub fn print(plan: Plan) -> Text {
  layout = plan.layout
  var text = ""
  for index, slot in layout.slots {
    if not slot.placement.is_buffered {
      text.add(
        "def {name_of(layout, index)}(x, y): return {stage_code(layout, index)}  # inlined\n"
      )
    }
  }

  if not text.is_empty() { text.add("\n") }
  if layout.has_coarse_grain() {
    text.add("# x0, x1, y0 and y1 count grains of {layout.grain}.\n")
  }

  (output, grains_per_tile) = (layout.in_grains(layout.output_shape()), layout.in_grains(plan.tile))
  text.add("for y0, y1 in tiles({output.height}, {grains_per_tile.height}):\n")
  text.add("  for x0, x1 in tiles({output.width}, {grains_per_tile.width}):\n")
  for fill in outline.loops(plan) { text.add(loop_code(layout, fill)) }

  name = name_of(layout, layout.program.output_index())
  text + "    store({name})\n    del {name}\n"
}

fn loop_code(layout: Layout, fill: Loop) -> Text {
  name = name_of(layout, fill.stage)
  var text = "    {name} = buffer({fill.capacity.width}, {fill.capacity.height})\n"
  text.add("    for y in {range_code(fill.rows, "y0", "y1")}:\n")
  text.add("      for x in {range_code(fill.columns, "x0", "x1")}:\n")
  text.add("        {name}[x, y] = {stage_code(layout, fill.stage)}\n")
  if not fill.freed.is_empty() {
    text.add("    del {fill.freed.map(index => name_of(layout, index)).join(", ")}\n")
  }

  text
}

fn range_code(range: Range, first: Str, last: Str) -> Text {
  end = if range.parts == 1 {
    linear(range.step, last, range.end)
  } else {
    "{divided(range.step, last, range.end - 1, range.parts)} + 1"
  }

  bounds = "{divided(range.step, first, range.start, range.parts)}, {end}"
  match range.edge {
    :missing => "clip({bounds}, {range.side})"
    :nearest => "range({bounds})"
  }
}

fn linear(factor: Int, variable: Str, offset: Int) -> Text {
  product = if factor == 1 { "{variable}" } else { "{factor}*{variable}" }
  if offset == 0 { return product }
  "{product} {if offset < 0 { "-" } else { "+" }} {offset.abs()}"
}

fn divided(factor: Int, variable: Str, offset: Int, divisor: Int) -> Text {
  dividend = linear(factor, variable, offset)
  if divisor == 1 { return dividend }
  if offset == 0 { "{dividend} // {divisor}" } else { "({dividend}) // {divisor}" }
}

fn stage_code(layout: Layout, index: Size) -> Text {
  stage = layout.program.stages[index]
  match stage.body {
    :input(_) => "load(\"{stage.name}\", x, y)"
    :formula(formula) => {
      reads = List.filled_by(stage.reads.size, position => read_code(layout, index, position))
      expression(reads, formula).text
    }
  }
}

// An expression's text, and how tightly its outermost operator binds.
data Code { text: Text, level: Int = syntax.call_level }

// The text, in parentheses if it binds less tightly than `level`.
fn Code.within(self, level: Int) -> Text {
  if @level < level { "({@text})" } else { @text }
}

fn call(function: Str, arguments: [Code]) -> Code {
  Code { text: "{function}({arguments.map(argument => argument.text).join(", ")})" }
}

fn prefixed(symbol: Str, level: Int, operand: Code) -> Code {
  Code { text: "{symbol}{operand.within(level)}", level }
}

fn conditional(condition: Code, yes: Code, no: Code) -> Code {
  inner = syntax.if_level + 1
  text = "{yes.within(inner)} if {condition.within(inner)} else {no.text}"
  Code { text, level: syntax.if_level }
}

// `reads` has the code of each of the stage's reads.
fn expression(reads: [Code], formula: Expr) -> Code {
  match formula {
    :constant(cell) => constant(cell)
    :read(position) => reads[position]
    :unary(:negate, operand) => prefixed("-", syntax.minus_level, expression(reads, operand))
    :unary(:invert, operand) => prefixed("not ", syntax.not_level, expression(reads, operand))
    :unary(function, operand) => call(function.name, [expression(reads, operand)])
    :binary(operator, left, right) =>
      binary(operator, expression(reads, left), expression(reads, right))
    :fill(cell, fallback) => call("fill", [expression(reads, cell), expression(reads, fallback)])
    :choose(condition, yes, no) =>
      conditional(expression(reads, condition), expression(reads, yes), expression(reads, no))
  }
}

fn constant(cell: Cell) -> Code {
  match cell {
    :number(value) => Code { text: "{value}", level: syntax.minus_level }
    :missing => Code { text: "missing" }
    :overflow => panic("the parser refuses a constant that overflows")
  }
}

fn binary(operator: Binary, left: Code, right: Code) -> Code {
  infix = Infix.all.first_where(infix => infix.operator == operator)
    else return call(operator.name, [left, right])

  left_level = if infix.level == syntax.comparison_level { infix.level + 1 } else { infix.level }
  text = "{left.within(left_level)} {infix.symbol} {right.within(infix.level + 1)}"
  Code { text, level: infix.level }
}

fn read_code(layout: Layout, index: Size, position: Size) -> Code {
  source = layout.program.stages[index].reads[position].source
  match outline.access(layout, index, position) {
    :one_cell(columns, rows) => one_cell_code(layout, source, columns, rows)
    :window(combiner, columns, rows) => {
      cell = cell_code(layout, source, kept_on_grid("u", columns), kept_on_grid("v", rows))
      (vs, us) = (range_code(rows, "y", "y"), range_code(columns, "x", "x"))
      window = "{cell} for v in {vs} for u in {us}"
      match combiner {
        :reduce(reducer) => Code { text: "{reducer.name}({window})" }
        :blend => Code { text: "blend(x, y, {columns.parts}, {rows.parts}, \{(u, v): {window}})" }
      }
    }
  }
}

fn one_cell_code(layout: Layout, source: Size, columns: Shift, rows: Shift) -> Code {
  var coordinates = List<Text>(), tests = List<Text>()
  for (axis, shift) in [("x", columns), ("y", rows)] {
    var at = divided(1, axis, shift.offset, shift.parts)
    match shift.guard {
      :unneeded => {}
      :not_negative => tests.push("{at} >= 0")
      :below(side) => tests.push("{at} < {side}")
      :nearest(side) => at = "nearest({at}, {side})"
    }

    coordinates.push(at)
  }

  cell = Code { text: cell_code(layout, source, coordinates[0], coordinates[1]) }
  if tests.is_empty() { return cell }
  conditional(Code { text: tests.join(" and ") }, cell, constant(:missing))
}

fn kept_on_grid(coordinate: Str, range: Range) -> Text {
  if range.edge is :nearest { "nearest({coordinate}, {range.side})" } else { coordinate }
}

fn cell_code(layout: Layout, index: Size, x: Str, y: Str) -> Text {
  name = name_of(layout, index)
  if layout.slots[index].placement.is_buffered { "{name}[{x}, {y}]" } else { "{name}({x}, {y})" }
}

const own_words = """
  x y u v x0 x1 y0 y1 tiles buffer clip range nearest load store
  missing mean sum min max count abs is_missing fill least greatest blend
  """

// Python's syntax doesn't let these be assigned to.
const python_words = """
  False None True __debug__ and as assert async await break class continue def del elif else
  except finally for from global if import in is lambda nonlocal not or pass raise return try
  while with yield
  """

const reserved: List<Text> = "{own_words} {python_words}".words().map(word => copy word)

fn name_of(layout: Layout, index: Size) -> Text { printed_name(layout.program.stages[index].name) }

// A reserved word gets an underscore after it. So does one that has some already, to keep them
// apart.
fn printed_name(name: Str) -> Text {
  claim not reserved.has(result)

  if reserved.any(word => is_padded(name, word)) { "{name}_" } else { name }
}

// Whether a name is this word, with any number of underscores after it.
fn is_padded(name: Str, word: Str) -> Bool {
  name.starts_with(word) and name.bytes[word.size..].all(byte => byte == '_')
}

// No two stages are printed under the same name.
pub proof fn names_stay_apart(a: Str, b: Str) {
  require a != b
  claim printed_name(a) != printed_name(b)
}
