// Outputs that need a number that's too large for a cell.
import server/scenarios { CommandResult, run_command, write_file }
import ../main { refusal, with_tool }

fn overflow_at(x: Int, y: Int) -> CommandResult {
  range = "-2,147,483,646 to 2,147,483,646"
  refusal(1, "the output at x = {x}, y = {y} needs a number outside {range}")
}

test "an overflow exits with 1, even if an `and` has 0 on its other side" with scenarios {
  (formula, grid_file) = each(("a * a", "1 50000\n"), ("a < 40000 and a * a > 9", "3 50000\n"))
  with_tool(() => {
    write_file("f", "input a\nb = {formula}\n")
    write_file("a", grid_file)
    expect run_command("whole f a") == overflow_at(x: 1, y: 0)
  })
}

test "an overflow that's blended fails a run, at the first cell that reads it" with scenarios {
  with_tool(() => {
    write_file("f", "input a\nc = sum(a by 3x1)\nd = blend(c by 3x1)\n")
    write_file("a", "1 2 3 2147483646 2147483646 1\n")
    expect run_command("run f a --budget 1KB --tile 1") == overflow_at(x: 2, y: 0)
  })
}

test "an overflow in the last tile fails a run, which then prints no earlier tile" with scenarios {
  options = each("--tile 1", "--tile 2 --inline b", "--tile 2x1 --buffer b")
  with_tool(() => {
    write_file("wide", "1 2 3\n4 . 50000\n")
    write_file("square", "input a\nb = a * a\nc = fill(b, 0) / 50000\n")
    expect run_command("run square wide --budget 1KB {options}") == overflow_at(x: 2, y: 1)
  })
}

test "an overflow is harmless if it meets a missing cell, or its branch isn't taken"
    with scenarios {
  with_tool(() => {
    write_file("f", "input a, m\nsquare = a * a\nb = if a < 60000 then square + m else -1\n")
    write_file("a", "3 50000 70000\n")
    write_file("m", "1 . 1\n")
    expect run_command("run f a m --budget 1KB --buffer square")
      == CommandResult { stdout: "10  . -1\n" }
  })
}
