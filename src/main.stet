// The command line, the files and the exit codes. No other module uses a port.
import cli
import io
import settings
import system
import ./cells
import ./geometry { Shape, one_cell }
import ./grains
import ./grid { Grid, Inputs }
import ./grid_text
import ./loops
import ./meaning
import ./parse
import ./plan { Layout, OverBudget, Plan }
import ./program { Program }
import ./report
import ./schedule { Overrides }
import ./tiled
import ./whole

// Compiles neighborhood formulas over large grids into tiled loops.
type Command =
  | plan(formulas: cli.File, input_size: Shape, Tiling)  // print the plan for inputs of WxH cells
  // run in tiles, on a grid for each input
  | run(formulas: cli.File, grids: List<cli.File>, Tiling)
  | whole(formulas: cli.File, grids: List<cli.File>)  // run without tiles, to compare

data Tiling {
  budget: Budget,           // the memory for one tile's buffers, such as 64MiB
  tile: Shape?,             // a tile's size in output cells (default: the largest square that fits)
  chunk: Shape = one_cell,  // line tiles up with stored chunks of this size, in output cells
  inlined: List<Text>,      // inline this stage into its readers
  buffered: List<Text>,     // give this stage a buffer
}

Command is cli.Cli

Tiling is cli.Cli {
  budget as "--budget BYTES",
  tile as "--tile WxH",
  chunk as "--align WxH",
  inlined as "--inline STAGE",
  buffered as "--buffer STAGE"
}

data Budget { bytes: Int }

Budget is Shown {
  fn text(self) -> Text { "{@bytes}" }
}

Budget is FromText {
  misfit = "must be an amount of memory such as 4096, 500KB or 64MiB"

  // MB is read as the smaller of its two meanings, so that the budget is kept under either.
  fn read(text: Str) -> Budget? {
    Budget { bytes: try settings.SizeBase.decimal.parse_size(text) }
  }
}

table Problem | exit_code: u8 {
  bad_input   | 1
  bad_command | 2
  file        | 2
  over_budget | 3
}

data Failure { problem: Problem, message: Text }

fn warn(message: Str) {
  io.print_error("tiles: warning: {system.unquoted_line(message)}")
}

// However the file was saved, the parsers get lines that end in LF, and no byte-order mark.
fn read_text(file: cli.File) -> Text {
  text = io.read_text(file.path()) catch e {
    fail Failure { problem: :file, message: e.unquoted() }
  }

  text.trim_prefix("\u{feff}").replace("\r\n", "\n").replace("\r", "\n")
}

fn read_program(file: cli.File) -> Program {
  claim if succeeds {
    any parse.as_written(_) returned written { meaning.is_equivalent(result, written) }
  }

  text = read_text(file)
  program = parse.parse(text) catch e {
    fail Failure { problem: :bad_input, message: "{file.text()}:{e.line}:{e.column}: {e.message}" }
  }

  // A mask that nothing reads is likely to be a slip.
  for name in program.unused { warn("the output doesn't use `{name}`") }

  program
}

fn read_inputs(program: Program, files: [cli.File]) -> Inputs {
  // The grids keep the order of their files, so two dates are never swapped.
  claim if succeeds {
    result.grids.size == files.size == program.inputs.size and every index, file in files {
      any read_grid(source) returned grid {
        source.text() == file.text() and identical(grid, result.grids[index])
      }
    }
  }

  if files.size != program.inputs.size {
    names = program.inputs.join(", ")
    message = "expected a grid for each input ({names}), but got {files.size}"
    fail Failure { problem: :bad_command, message }
  }

  warn_of_misplaced_files(program.inputs, files)
  grids = files.map(file => read_grid(file))
  shape = grids[0].region.shape()
  for index, grid in grids {
    if grid.region != shape.region() {
      message = "{files[index].text()} is {grid.region.shape()}, but {files[0].text()} is {shape}"
      fail Failure { problem: :bad_input, message }
    }
  }

  Inputs { shape, grids }
}

// A pattern such as *.grid gives the files in the order of their names, and not of the inputs.
fn warn_of_misplaced_files(inputs: [Text], files: [cli.File]) {
  reason = "grids go in the order that the inputs are declared"
  names = Set.of(inputs)
  for index, file in files {
    stem = stem_of(file.text())
    if stem != inputs[index] and names.has(stem) {
      warn("{file.text()} is read as `{inputs[index]}`, since {reason}")
    }
  }
}

// A file's name, less its folders and its last extension.
fn stem_of(path: Str) -> Str {
  name = path.cut_last('/').1 else path
  name.cut_last('.').0
}

fn read_grid(file: cli.File) -> Grid {
  text = read_text(file)
  grid_text.parse(text) catch e {
    fail Failure { problem: :bad_input, message: "{file.text()}: {e}" }
  }
}

// Whether a plan has the budget, the chunk, the tile and the placements on the command line.
spec fn is_as_asked(plan: Plan, tiling: Tiling) -> Bool {
  overrides = Overrides { inlined: tiling.inlined, buffered: tiling.buffered }
  plan.budget == tiling.budget.bytes
    and plan.layout.chunk == tiling.chunk
    and schedule.follows_overrides(plan.layout.slots, plan.layout.program, overrides)
    and match tiling.tile {
      some(tile) => plan.tile == plan.layout.rounded(tile)
      none => plan.layout.is_largest(plan.tile, plan.budget)
    }
}

fn make_plan(take program: Program, input_shape: Shape, tiling: Tiling) -> Plan {
  claim if succeeds { is_as_asked(result, tiling) }

  overrides = Overrides { inlined: tiling.inlined, buffered: tiling.buffered }
  layout = Layout(program, input_shape, overrides, tiling.chunk) catch e {
    problem: Problem = match e {
      grains.TooLarge(_) => :bad_input
      schedule.BadOverride(_) => :bad_command
    }

    fail Failure { problem, message: "{e}" }
  }

  plan = Plan(layout, tiling.tile, tiling.budget.bytes) catch e {
    fail Failure { problem: :over_budget, message: report.over_budget_message(e) }
  }

  if report.border_warning(plan) is some(message) { warn(message) }
  plan
}

fn output_text(output: Grid) -> Text {
  claim fails == grid_text.has_overflow(output)

  grid_text.format(output) catch e {
    limit = cells.max_value.with_commas()
    message = "the output at x = {e.x}, y = {e.y} needs a number outside -{limit} to {limit}"
    fail Failure { problem: :bad_input, message }
  }
}

// Whether a text is the grid that a program's formulas define, and that grid has no overflow.
spec fn is_answer(text: [u8], program: Program, inputs: Inputs) -> Bool {
  any output: Grid {
    meaning.is_output(output, program, inputs) and grid_text.is_text_of(text, output)
  }
}

// Returns all that the command prints, so that one that fails prints none of it.
fn execute(command: Command) -> Text {
  // `run` and `whole` only succeed with the answer of the formulas as they were written, so an
  // overflow in it always fails them.
  claim if succeeds and command is not :plan(_, _, _) {
    any parse.as_written(_) returned program {
      any read_inputs(_, _) returned inputs { is_answer(result, program, inputs) }
    }
  }

  // Those inputs are the grid files on the command line, in its order.
  claim if command is :run(_, grids, _) | :whole(_, grids) {
    every read_inputs(_, files) returned _ { identical(files, grids) }
  }

  // `run` can't get around the budget or the other options.
  claim if command is :run(_, _, tiling) {
    whole.run never called and every tiled.run(plan, _) returned _ { is_as_asked(plan, tiling) }
  }

  // `plan` prints the table and the loops of one plan, which is for the program that was read, and
  // the size and the options that it was given.
  claim if succeeds and command is :plan(_, input_shape, tiling) {
    any loops.print(plan) returned code {
      is_as_asked(plan, tiling)
        and plan.layout.input_shape == input_shape
        and (any read_program(_) returned program { identical(plan.layout.program, program) })
        and any report.describe(described) returned summary {
          identical(described, plan) and result == "{summary}\n{code}"
        }
    }
  }

  match command {
    :plan(formulas, input_shape, tiling) => {
      plan = make_plan(read_program(formulas), input_shape, tiling)
      "{report.describe(plan)}\n{loops.print(plan)}"
    }
    :run(formulas, grids, tiling) => {
      program = read_program(formulas)
      inputs = read_inputs(program, grids)
      plan = make_plan(program, inputs.shape, tiling)
      output = tiled.run(plan, inputs)
      proof meaning.output_is_shared(output, plan.layout.program, inputs)
      output_text(output)
    }
    :whole(formulas, grids) => {
      program = read_program(formulas)
      inputs = read_inputs(program, grids)
      output = whole.run(program, inputs)

      // The arranged program's output is that of the written one too.
      proof meaning.output_is_shared(output, program, inputs)
      output_text(output)
    }
  }
}

fn main() -> u8 {
  // A command that fails exits with an error, and prints nothing on standard output.
  claim if execute failed _ { result != 0 and io.printed() == "" }
  claim if result == 0 {
    every execute(_) returned text { io.printed() == text }
  }

  // The command that's given is the one that's carried out.
  claim after cli.read<Command>(_) returned command { execute(command) called }

  command = cli.read<Command>("tiles") catch e { return cli.report(e) }
  text = execute(command) catch e {
    return io.report(e.problem.exit_code, "tiles: {system.unquoted_line(e.message)}")
  }

  io.with_stdout(add => add(text)) catch e {
    return io.report(Problem.file.exit_code, "tiles: the output is incomplete: {e}")
  }

  0
}
