// Outputs that need a number that's too large for a cell.
import server/scenarios { run_command, write_file }
import ../main { refusal, with_tool }

test "an overflow that's blended fails a run, at the first cell that reads it" with scenarios {
  with_tool(() => {
    write_file("f", "input a\nc = sum(a by 3x1)\nd = blend(c by 3x1)\n")
    write_file("a", "1 2 3 2147483646 2147483646 1\n")
    expect run_command("run f a --budget 1KB --tile 1") == refusal(
      1,
      "the output at x = 2, y = 0 needs a number outside -2,147,483,646 to 2,147,483,646",
    )
  })
}

test "an overflow in the last tile fails a run, which then prints no earlier tile" with scenarios {
  options = each("--tile 1", "--tile 2 --inline b", "--tile 2x1 --buffer b")
  with_tool(() => {
    write_file("wide", "1 2 3\n4 . 50000\n")
    write_file("square", "input a\nb = a * a\nc = fill(b, 0) / 50000\n")
    expect run_command("run square wide --budget 1KB {options}") == refusal(
      1,
      "the output at x = 2, y = 1 needs a number outside -2,147,483,646 to 2,147,483,646",
    )
  })
}
