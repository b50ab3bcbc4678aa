// The grids that `run` and `whole` print.
import server/scenarios { CommandResult, run_command, write_file }
import ../main { blur, every_read, refusal, with_tool }

fn expect_both_ways(stages: Str, options: Str, grid_file: Str, stdout: Str) {
  write_file("f", "input a\n{stages}\n")
  write_file("a", grid_file)
  expect run_command("run f a {options}") == CommandResult { stdout }
  expect run_command("whole f a") == CommandResult { stdout }
}

test "whole prints the last stage" with scenarios {
  with_tool(() => {
    write_file("f", every_read)
    write_file("a", "1 1 1\n1 1 1\n1 . 1\n")
    write_file("b", "2 5 99\n1 1 9\n. 4 4\n")
    expect run_command("whole f a b") == CommandResult { stdout: "3 5\n3 3\n" }
    expect run_command("--help").stdout.contains("usage")
  })
}

test "run prints the same, however it's tiled" with scenarios {
  options = each("", "--tile 1", "--tile 2x1 --inline good --buffer change --buffer smooth")
  with_tool(() => {
    write_file("f", every_read)
    write_file("a", "1 1 1\n1 1 1\n1 . 1\n")
    write_file("b", "2 5 99\n1 1 9\n. 4 4\n")
    expect run_command("run f a b --budget 1KB {options}") == CommandResult { stdout: "3 5\n3 3\n" }
  })
}

test "run aligns its tiles too" with scenarios {
  with_tool(() => {
    write_file("f", blur)
    write_file("a", " 1  3 10  .  7\n 5  7 20 30  9\n .  . -4 -5  6\n")
    expect run_command("run f a --budget 64 --tile 1 --align 2")
      == CommandResult { stdout: " 4  8 14 15 15\n 4  6  9  9  9\n 6  7 10  9 10\n" }
    expect run_command("run f a --budget 107 --tile 3 --align 2")
      == refusal(3, "a tile of 4x3 needs 108 bytes, but the budget is 107; a tile of 2x2 would fit")
  })
}

test "spread brings a coarse grid back to fine cells" with scenarios {
  with_tool(() => {
    expect_both_ways(
      "c = mean(a by 2)\nd = a - spread(c by 2)",
      "--budget 36 --tile 1",
      " 1  3 10  .  7\n 5  7 20 30  9\n .  . -4 -5  6\n",
      " -3  -1 -10   .  -1\n  1   3   0  10   1\n  .   .   1   0   0\n",
    )
  })
}

test "blend takes a broad trend out of a grid, at any resolution" with scenarios {
  with_tool(() => {
    expect_both_ways(
      "regional = mean(a by 4x1)\nlocal = a - blend(regional by 4x1)",
      "--budget 1KB --tile 3",
      "  0   8  16  24  32  90  -2  56  64  72  80  88  96 104\n",
      "-12  -4   0   0   0  50 -50   0   0   0   1   3   5   7\n",
    )
    expect_both_ways(
      "c = max(a by 2x3)\nd = blend(c by 2x3)",
      "--budget 1KB --tile 1",
      "-10 . . . 40\n. . . . .\n. . . . .\n. -3 -9 . 12\n. . . . .\n",
      """
        -10 -10   .   .  40
        -10 -10   .   .  40
         -8  -8   .   .  27
         -5  -6  -8   1  16
         -3  -5  -8  -4   7

        """,
    )
    expect_both_ways(
      """
        spread = sum(a by 4x2)
        blend = blend(spread by 2)
        fine = spread(blend by 2x1) + a[-1, 0, nearest]
        out = min(fine by 3x1) - 1
        """,
      "--budget 1KB --tile 1 --inline spread",
      """
        -3  0  3  6 -2  1  4  7 -1  2  5 -3  0  3
         2  5 -3  0  3  6 -2  1  .  7 -1  2  5 -3
         6 -2  1  4  7 -1  2  5 -3  0  3  6 -2  1
        """,
      " 6 13 16 11  3\n11  8 12  6  6\n 8 11 11  5 -1\n",
    )
  })
}

test "a function may take one cell that's spelled out" with scenarios {
  with_tool(() => {
    write_file("f", "input a\nb = mean(a[0, 0]) + count(a[1, 0]) + sum(a by 1)\n")
    write_file("a", "1 2\n. 10\n")
    expect run_command("run f a --budget 1KB") == CommandResult { stdout: " 3  4\n . 20\n" }
  })
}

test "parentheses, `and not`, `not not` and `else if` are accepted, as is a tab after each cell"
    with scenarios {
  choice = "if not not m and not a > 6 then 1000 else if not m then 2000 else 3000"
  with_tool(() => {
    write_file("f", "input a, m\nb = a * (not m) + 100 * m + ({choice})\n")
    write_file("a", "# one\t\tdate\n5\t5\t7\t\n\n .\t-4 \t 7\t# two\t\ttabs\n")
    write_file("m", "1 0 1\n0 0 .\n")
    expect run_command("run f a m --budget 1KB")
      == CommandResult { stdout: "1100 2005 3100\n   . 1996    .\n" }
  })
}

test "a condition that's filled takes in the gaps, and one with `is_missing(a) or` doesn't"
    with scenarios {
  with_tool(() => {
    expect_both_ways(
      """
        b = if fill(a < 0, 1) then 0 else a
        c = if is_missing(a) or a < 0 then 0 else a
        out = 10 * b + fill(c, 7)
        """,
      "--budget 1KB",
      "5 . -1\n",
      "55  7  0\n",
    )
  })
}

test "a constant's `if`, `fill` and `/` treat gaps as a stage's do" with scenarios {
  constants = "gap = if missing then 1 else 2\nk = fill(gap, fill(1 / 0, 99))"
  with_tool(() => {
    write_file("f", "input a, n\n{constants}\nb = fill(a / n, k)\n")
    write_file("a", "-7 7 5 .\n")
    write_file("n", "2 -2 0 3\n")
    expect run_command("whole f a n") == CommandResult { stdout: "-3 -3 99 99\n" }
  })
}

test "a window isn't visited in a branch that isn't taken, or a fill with no gap" with scenarios {
  costly = "mean(a[-30000..30000, -30000..30000, nearest])"
  with_tool(() => {
    expect_both_ways(
      "b = if is_missing(a) then mean(a[-1..1, -1..1]) else fill(a, {costly})",
      "--budget 1KB",
      "1 2 3 4\n5 . 7 8\n9 10 12 .\n",
      " 1  2  3  4\n 5  6  7  8\n 9 10 12  9\n",
    )
    expect_both_ways(
      "b = if a < 0 then {costly} else if a < 100 then fill(2 * a, {costly}) else {costly}",
      "--budget 1KB",
      "1 2 3 4\n5 . 7 .\n",
      " 2  4  6  8\n10  . 14  .\n",
    )
  })
}
