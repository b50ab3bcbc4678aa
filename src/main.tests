// These tests run the real main on a simulated machine. They cover the command line and the output
// stream, and share their helpers with the tests in command/, which has a file for each other
// subject.
import server/scenarios { CommandResult, run_command, start_command, write_file }

// The disk starts out empty, so a test writes each file that it runs on.
pub fn with_tool(scene: fn()) { scenarios.run(main, autostart: false, scene) }

pub fn refusal(exit_code: u8, message: Str) -> CommandResult {
  CommandResult { exit_code, stderr: "tiles: {message}\n" }
}

pub const every_read = """
  # This has every kind of read.
  input before, after
  limit = 50
  change = after - before
  good = if abs(change) < limit then change else missing
  smooth = mean(good[-1..1, 0, nearest])
  coarse = max(smooth by 2)
  """

pub const movement = """
  input before, after, quality
  change = after - before
  good = if quality >= 3 then change else missing
  smooth = mean(good[-1..1, -1..1])
  coarse = mean(smooth by 4)
  """

pub const blur = "input a\nb = mean(a[-1..1, -1..1])\n"

expect Budget.read("2MB") == Budget { bytes: 2_000_000 }
expect Budget.read("2MiB") == Budget { bytes: 2 << 20 }

test "a wrong command line exits with 2" with scenarios {
  with_tool(() => {
    write_file("f", every_read)
    write_file("a", "1 1 1\n1 1 1\n1 . 1\n")
    write_file("b", "2 5 99\n1 1 9\n. 4 4\n")
    expect run_command("whole f a x") == refusal(2, "x: no such file or folder")
    expect run_command("whole f a")
      == refusal(2, "expected a grid for each input (before, after), but got 1")
    expect run_command("run f a b --budget 1KB --inline god")
      == refusal(2, "the output uses no stage called `god`")
    for options in ["", "--budget lots", "--budget -1", "--budget 1KB --tile 0x4"] {
      expect run_command("run f a b {options}").exit_code == 2
    }
  })
}

test "a wrong --align exits with 2, as does giving it to whole" with scenarios {
  with_tool(() => {
    write_file("f", every_read)
    write_file("a", "1 1 1\n1 1 1\n1 . 1\n")
    write_file("b", "2 5 99\n1 1 9\n. 4 4\n")
    var commands: List<Text> = ["whole f a b --align 1", "whole f a b --align 2"]
    for chunk in ["0", "4x0", "-4", "4x", "1000000001", ""] {
      commands.push("plan f 100x100 --budget 1MB --align {chunk}")
      commands.push("run f a b --budget 1MB --align {chunk}")
    }

    for command in commands {
      outcome = run_command(command)
      expect outcome.exit_code == 2 and outcome.stdout == "" and outcome.stderr.contains("--align")
    }
  })
}

test "inlining an input exits with 2" with scenarios {
  with_tool(() => {
    write_file("f", "input a\nb = a + a[20, 0]\n")
    expect run_command("plan f 100x100 --budget 1MB --inline a")
      == refusal(2, "`a` is an input or the output, so it can't be inlined")
  })
}

test "the help has --align" with scenarios {
  command = each("plan", "run")
  with_tool(() => {
    expect run_command("{command} --help").stdout.contains("--align WxH")
  })
}

test "a reader that goes away ends the tool with 141" with scenarios {
  with_tool(() => {
    write_file("f", every_read)
    write_file("a", "1 1 1\n1 1 1\n1 . 1\n")
    write_file("b", "2 5 99\n1 1 9\n. 4 4\n")
    process = start_command("whole f a b")
    process.close_output()
    expect process.wait_for_exit(1m) == 141
  })
}
