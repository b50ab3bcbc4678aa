// Mistakes in formula files and grid files.
import server/scenarios { CommandResult, run_command, write_file }
import ../main { refusal, with_tool }

test "a mistake in a file exits with 1" with scenarios {
  with_tool(() => {
    write_file("f", "input a, b\nc = a + b\n")
    write_file("a", "1 1 1\n1 1 1\n1 . 1\n")
    write_file("small", "1 50000\n")
    write_file("not_a_grid", "input a\nb = a * a\n")
    expect run_command("whole a a") == refusal(1, "a:1:1: expected a name")
    expect run_command("whole f a small") == refusal(1, "small is 2x1, but a is 3x3")
    expect run_command("whole f a not_a_grid")
      == refusal(1, "not_a_grid: line 2 has 5 cells, but the first row has 2")
  })
}

test "a spread that would cut input cells is refused, even in a stage that isn't used"
    with scenarios {
  with_tool(() => {
    write_file("f", "input a\nc = mean(a by 4)\nidle = spread(c by 3)\nd = spread(c by 4)\n")
    write_file("a", "1 2 3 4\n")
    expect run_command("whole f a") == refusal(
      1,
      "f:3:15: cells of 4x4 can't be split by 3x3, since each must be a whole number of input cells",
    )
  })
}

test "a function of a bare name is refused, even in a stage that isn't used" with scenarios {
  (command, stages, place, function) = each(
    ("run f a --budget 1KB", "b = a - mean(a)", "2:9", "mean"),
    ("whole f a", "b = a - mean(a)", "2:9", "mean"),
    ("plan f 10x10 --budget 1KB", "seen = count(a)\nb = a + 1", "2:8", "count"),
  )

  window = "a window, such as {function}(a[-1..1, -1..1])"
  block = "a block, such as {function}(a by 4)"
  with_tool(() => {
    write_file("f", "input a\n{stages}\n")
    write_file("a", "1 2\n3 10\n")
    expect run_command(command) == refusal(1, "f:{place}: `{function}` needs {window}, or {block}")
  })
}

test "a `not` or an `if` in the middle of arithmetic is refused, even in a stage that isn't used"
    with scenarios {
  (command, stages, place, word) = each(
    ("whole f a m", "b = a * not m + 100 * m", "2:9", "not"),
    ("run f a m --budget 1KB", "b = a * if m then 2 else 3 + 100", "2:9", "if"),
    ("plan f 10x10 --budget 1KB", "idle = a * if m then 2 else 3 + 100\nb = a + m", "2:12", "if"),
  )

  advice = "binds more loosely than the operator before it, so it needs parentheses"
  with_tool(() => {
    write_file("f", "input a, m\n{stages}\n")
    write_file("a", "5 5\n")
    write_file("m", "1 0\n")
    expect run_command(command) == refusal(1, "f:{place}: `{word}` {advice}")
  })
}

test "a grid is refused if a word only begins with #" with scenarios {
  (command, grid_file, line) = each(
    ("whole f a", "1 2\n#N/A 4\n5 6\n", 2),
    ("run f a --budget 1KB", "1 #N/A\n3 #N/A\n", 1),
    ("whole f a", "#heights\n1 2\n3 4\n", 1),
    ("whole f a", "1 2\r3\r\r#N/A #N/A\r", 4),
  )

  advice = "a missing cell is written as a dot, and a comment needs a space after its #"
  with_tool(() => {
    write_file("f", "input a\nb = a + 0\n")
    write_file("a", grid_file)
    expect run_command(command) == refusal(1, "a: line {line}: {advice}")
  })
}

test "a grid is refused if it has an empty field" with scenarios {
  (command, grid_file, line) = each(
    ("whole f a", "1\t\t3\n4\t5\t\n", 1),
    ("whole f a", "1\t2\n\t\n5\t6\n", 2),
    ("run f a --budget 1KB", "1\t2\t\r\r \t5\t6\r", 3),
    ("run f a --budget 1KB", "\u{feff}\t2\r\n3\t\r\n", 1),
  )

  with_tool(() => {
    write_file("f", "input a\nb = a + 0\n")
    write_file("a", grid_file)
    expect run_command(command) == refusal(
      1,
      "a: line {line} has an empty field before a tab; a missing cell is written as a dot",
    )
  })
}

test "a grid of another size is refused, even if its input isn't used" with scenarios {
  with_tool(() => {
    write_file("f", "input a, idle\nb = a + 1\n")
    write_file("a", "1 2\n")
    write_file("idle", "1\n2\n")
    expect run_command("run f a idle --budget 1KB") == CommandResult {
      exit_code: 1,
      stderr: "tiles: warning: the output doesn't use `idle`\ntiles: idle is 1x2, but a is 2x1\n",
    }
  })
}
