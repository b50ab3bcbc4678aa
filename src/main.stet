// The command line, the files and the exit codes. No other module uses a port.
import cli
import io
import system
import ./cells
import ./grid { Grid, Inputs }
import ./grid_text
import ./parse
import ./program { Program }
import ./whole

// Compiles neighborhood formulas over large grids into tiled loops.
type Command =
  | whole(formulas: cli.File, grids: List<cli.File>)  // run without tiles, on a grid for each input

Command is cli.Cli

table Problem | exit_code: u8 {
  bad_input   | 1
  bad_command | 2
  file        | 2
}

data Failure { problem: Problem, message: Text }

fn read_text(file: cli.File) -> Text {
  io.read_text(file.path()) catch e { fail Failure { problem: :file, message: e.unquoted() } }
}

fn read_program(file: cli.File) -> Program {
  text = read_text(file)
  program = parse.parse(text) catch e {
    fail Failure { problem: :bad_input, message: "{file.text()}:{e.line}:{e.column}: {e.message}" }
  }

  // A mask that nothing reads is likely to be a slip.
  for name in program.unused {
    io.print_error("tiles: warning: the output doesn't use `{name}`")
  }

  program
}

fn read_inputs(program: Program, files: [cli.File]) -> Inputs {
  if files.size != program.inputs.size {
    names = program.inputs.join(", ")
    message = "expected a grid for each input ({names}), but got {files.size}"
    fail Failure { problem: :bad_command, message }
  }

  grids = files.map(file => read_grid(file))
  shape = grids[0].region.shape()
  for index, grid in grids {
    if grid.region != shape.region() {
      message = "{files[index].text()} is {grid.region.shape()}, but {files[0].text()} is {shape}"
      fail Failure { problem: :bad_input, message }
    }
  }

  Inputs { shape, grids }
}

fn read_grid(file: cli.File) -> Grid {
  text = read_text(file)
  grid_text.parse(text) catch e {
    fail Failure { problem: :bad_input, message: "{file.text()}: {e}" }
  }
}

fn output_text(output: Grid) -> Text {
  grid_text.format(output) catch e {
    limit = cells.max_value.with_commas()
    message = "the output at x = {e.x}, y = {e.y} needs a number outside -{limit} to {limit}"
    fail Failure { problem: :bad_input, message }
  }
}

// Returns all that the command prints, so that one that fails prints none of it.
fn execute(command: Command) -> Text {
  match command {
    :whole(formulas, grids) => {
      program = read_program(formulas)
      output_text(whole.run(program, read_inputs(program, grids)))
    }
  }
}

fn main() -> u8 {
  command = cli.read<Command>("tiles") catch e { return cli.report(e) }
  text = execute(command) catch e {
    return io.report(e.problem.exit_code, "tiles: {system.unquoted_line(e.message)}")
  }

  io.with_stdout(add => add(text)) catch e {
    return io.report(Problem.file.exit_code, "tiles: the output is incomplete: {e}")
  }

  0
}
