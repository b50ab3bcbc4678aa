// The warnings about unused stages, wide borders and files in the wrong order.
import sim
import server/scenarios { CommandResult, run_command, write_file }
import ../main { with_tool }

const long_distance_plan: Str = embed "golden/long_distance.plan"
const in_order = "since grids go in the order that the inputs are declared"

fn border_warning(stage: Str, ratio: Str) -> Text {
  advice = "a larger tile or --inline may be faster"
  "tiles: warning: borders make the buffer of `{stage}` {ratio} times as large; {advice}\n"
}

test "a stage that the output doesn't use gets a warning" with scenarios {
  with_tool(() => {
    write_file("f", "input a\ngood = if a < 50 then a else missing\ntop = max(a by 3)\n")
    write_file("a", "2 5 99\n1 1 9\n. 4 4\n")
    expect run_command("whole f a")
      == CommandResult { stdout: "99\n", stderr: "tiles: warning: the output doesn't use `good`\n" }
  })
}

test "a difference over a long distance keeps its plan, and gets a warning" with scenarios {
  with_tool(() => {
    write_file("f", "input a\ns = mean(a[-2..2, -2..2])\nout = s - s[350, 350]\n")
    outcome = run_command("plan f 1000x1000 --budget 1MiB")
    expect outcome.stderr == border_warning("s", "1,296")
    expect outcome.exit_code == 0 and outcome.stdout == long_distance_plan
  })
}

test "a grid that's named after another input gets a warning" with scenarios {
  command = each("run f.tiles --budget 1KB", "whole f.tiles")
  with_tool(() => {
    write_file("f.tiles", "input before, after\nchange = after - before\n")
    write_file("day/after.grid", "7 5 .\n")
    write_file("day/before.grid", "10 20 30\n")
    expect run_command("{command} day/before.grid day/after.grid")
      == CommandResult { stdout: " -3 -15   .\n" }
    expect run_command("{command} day/after.grid day/before.grid") == CommandResult {
      stdout: " 3 15  .\n",
      stderr: "tiles: warning: day/after.grid is read as `before`, {in_order}\n"
        + "tiles: warning: day/before.grid is read as `after`, {in_order}\n",
    }
  })
}

test "just the files that are named after other inputs get warnings" (_seed: u32) with scenarios {
  inputs: List<Text> = ["before", "idle", "after"]
  stems = inputs + ["Before", "after2", "x.after", "after.old", ".after", "change"]
  with_tool(() => {
    var paths = List<Text>(), values = List<Int>()
    var stderr = "tiles: warning: the output doesn't use `idle`\n"
    for input in inputs {
      value = Sim.below(if Sim.below(2) == 0 { inputs.size } else { stems.size })
      stem = stems[value]
      folder: Text = sim.one_of(["", "./", "day.1/", "old/after/", "before.d/"])
      extension: Text =
        sim.one_of([".grid", ".after", ".", if stem.has('.') { ".txt" } else { "" }])
      path = "{folder}{stem}{extension}"
      write_file(path.trim_prefix("./"), "{value}\n")
      if inputs.has(stem) and stem != input {
        stderr.add("tiles: warning: {path} is read as `{input}`, {in_order}\n")
      }

      paths.push(path)
      values.push(value)
    }

    write_file("f", "input before, idle\ninput after\nchange = after - before\n")
    command: Text = sim.one_of(["run f --budget 1KB", "whole f"])
    expect run_command("{command} {paths.join(" ")}")
      == CommandResult { stdout: "{values[2] - values[0]}\n", stderr }
  })
}
