// Describes a plan: each stage's border and placement, and the memory that a tile takes. It also
// words a plan's warning, and the refusal of a tile.
import unicode
import ./plan { OverBudget, Plan }

// Borders may make a buffer this many times as large without a warning.
const max_border_ratio = 10

pub fn describe(plan: Plan) -> Text { "{overview(plan)}\n{stage_table(plan)}\n{memory(plan)}" }

fn overview(plan: Plan) -> Text {
  output = plan.layout.output_shape()
  tiles = output.reduced_by(plan.tile)
  count = (tiles.width * tiles.height).with_noun("tile", "tiles")
  var text =
    "Inputs of {plan.layout.input_shape} give an output of {output}, in {count} of {plan.tile}.\n"
  if plan.layout.has_coarse_grain() {
    text.add("The grain is {plan.layout.grain}, so that no tile cuts through a coarse cell.\n")
  }

  if plan.layout.has_alignment() { text.add("Tiles are aligned to {plan.layout.chunk}.\n") }
  text
}

fn stage_table(plan: Plan) -> Text {
  var rows: List<List<Text>> = [
    ["Stage", "Grid", "Left", "Right", "Top", "Bottom", "Buffer", "Bytes", "Because"],
  ]

  for index in 0..plan.layout.slots.size { rows.push(stage_row(plan, index)) }
  unicode.format_table(rows, [:left, :left, :right, :right, :right, :right, :left, :right])
}

fn stage_row(plan: Plan, index: Size) -> List<Text> {
  need = plan.layout.needs[index]
  placement = plan.layout.slots[index].placement
  [
    plan.layout.program.stages[index].name,
    "{need.shape}",
    "{need.columns.before()}",
    "{need.columns.after()}",
    "{need.rows.before()}",
    "{need.rows.after()}",
    if placement.is_buffered { "{plan.layout.capacity(index, plan.tile)}" } else { "inlined" },
    if placement.is_buffered {
      plan.layout.buffer_bytes(index, plan.tile).with_commas()
    } else {
      ""
    },
    placement.reason,
  ]
}

fn memory(plan: Plan) -> Text {
  layout = plan.layout
  var step = 0, names = List<Str>()
  while layout.held_bytes(step, plan.tile) < plan.peak_bytes { step += 1 }
  for index, stage in layout.program.stages {
    if layout.is_held(index, step) { names.push(stage.name) }
  }

  """
    Memory: at most {plan.peak_bytes.with_commas()} bytes, of a budget of {plan.budget.with_commas()}.
    The peak is when a tile holds {names.join(", ")}.

    """
}

// Each tile fills its borders afresh, so wide ones make a run slow. This names the last such stage,
// since those before it may only have their borders for its sake.
pub fn border_warning(plan: Plan) -> Text? {
  layout = plan.layout
  for index, slot in reverse layout.slots {
    if not slot.placement.is_buffered { continue }
    cells = layout.capacity(index, plan.tile).region().cell_count()
    bare_cells = layout.capacity_without_borders(index, plan.tile).region().cell_count()
    if cells > max_border_ratio * i128(bare_cells) {
      (name, ratio) = (layout.program.stages[index].name, (cells / bare_cells).with_commas())
      advice = "a larger tile or --inline may be faster"
      return "borders make the buffer of `{name}` {ratio} times as large; {advice}"
    }
  }

  none
}

pub fn over_budget_message(refusal: OverBudget) -> Text {
  advice = match refusal.largest_tile {
    some(tile) => "a tile of {tile} would fit"
    none if refusal.is_aligned => "no tile fits with this alignment and choice of inlined stages; "
      + "--align, --inline or --buffer may change that"
    none => "no tile fits with this choice of inlined stages; --inline or --buffer may change that"
  }

  (needed, allowed) = ("{refusal.bytes}".with_commas(), refusal.budget.with_commas())
  "a tile of {refusal.tile} needs {needed} bytes, but the budget is {allowed}; {advice}"
}
