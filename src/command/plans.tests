// The tiles that `plan` chooses, and what it prints about them.
import server/scenarios { CommandResult, run_command, write_file }
import ../main { blur, every_read, movement, refusal, with_tool }

const aligned_movement_plan: Str = embed "golden/aligned_movement.plan"
const oblong_chunk_plan: Str = embed "golden/oblong_chunk.plan"
const cut_down_plan: Str = embed "golden/cut_down.plan"
const offset_block_plan: Str = embed "golden/offset_block.plan"

fn inlined_stages(plan: Str) -> List<Str> {
  plan.lines().filter_map(line => line.cut('(').0.strip_prefix("def "))
}

test "plan needs no grids, and chooses a tile for the budget" with scenarios {
  with_tool(() => {
    write_file("f", every_read)
    printed = run_command("plan f 40000x30000 --budget 1MB").stdout
    expect printed.contains("an output of 20000x15000, in 14,700 tiles of 143x143.")
    expect printed.contains("Memory: at most 988,416 bytes, of a budget of 1,000,000.")
    expect printed.contains("\nfor y0, y1 in tiles(15000, 143):\n")
    expect run_command("plan f 40000x30000 --budget 1MB --tile 144").exit_code == 3
  })
}

test "a trend's borders count toward the budget" with scenarios {
  with_tool(() => {
    trend = "regional = mean(change by 100)\nlocal = change - blend(regional by 100)"
    write_file("f", "input before, after\nchange = after - before\n{trend}\n")
    needs = "needs 69,120,000 bytes, but the budget is 67,108,864"
    expect run_command("plan f 40000x30000 --budget 64MiB --tile 2101")
      == refusal(3, "a tile of 2200x2200 {needs}; a tile of 2100x2100 would fit")

    rows = run_command("plan f 40000x30000 --budget 64MiB").stdout
      .lines()
      .map(line => line.words().list().join(" "))
    expect rows.any(row => row.starts_with("change 40000x30000 100 100 100 100 2300x2300 "))
    expect rows.any(row => row.starts_with("regional 400x300 1 1 1 1 23x23 "))
  })
}

test "a plan shows negative borders, and only renames a keyword in its loops" with scenarios {
  with_tool(() => {
    write_file("f", "input a\nlambda = a[3, -1] + 1\nout = sum(lambda by 2)\n")
    outcome = run_command("plan f 9x6 --budget 1KiB --tile 2 --buffer lambda")
    expect outcome.stdout.contains("\na       9x6     -3      3    1      -1 ")
    expect outcome.stdout.contains("holds a, lambda.") and outcome.stdout.contains("del lambda_\n")
    expect outcome == CommandResult { stdout: offset_block_plan }
  })
}

test "with --align, the default tile is whole chunks, and the same stages are inlined"
    with scenarios {
  with_tool(() => {
    write_file("f", movement)
    outcome = run_command("plan f 40000x30000 --budget 64MiB --align 128")
    expect outcome.stdout.contains("in 540 tiles of 384x384.\nTiles are aligned to 128x128.\n")
    expect inlined_stages(outcome.stdout) == ["change", "smooth"]
    expect inlined_stages(run_command("plan f 40000x30000 --budget 64MiB").stdout)
      == ["change", "smooth"]
    expect outcome == CommandResult { stdout: aligned_movement_plan }
  })
}

test "with an oblong chunk, the largest square needn't be square" with scenarios {
  with_tool(() => {
    write_file("f", blur)
    outcome = run_command("plan f 100x50 --budget 655 --align 4x2")
    expect outcome.stdout.contains("in 117 tiles of 8x6.")
    expect outcome == CommandResult { stdout: oblong_chunk_plan }
  })
}

test "an aligned tile is cut down to the output before it's checked" with scenarios {
  with_tool(() => {
    write_file("f", "input a\nb = a + 1\n")
    outcome = run_command("plan f 10x50 --budget 640 --tile 9x8 --align 8")
    expect outcome.stdout.contains("in 7 tiles of 10x8.")
    expect outcome.stdout.contains("at most 640 bytes, of a budget of 640.")
    expect outcome == CommandResult { stdout: cut_down_plan }
  })
}

test "a plan states its chunk after its grain, and its tile is a multiple of both" with scenarios {
  with_tool(() => {
    write_file("f", "input a\nc = mean(a by 6x3)\nd = spread(c by 6x3)\n")
    expect run_command("plan f 120x30 --budget 1MB --tile 5 --align 4x1").stdout.starts_with("""
      Inputs of 120x30 give an output of 120x30, in 50 tiles of 12x6.
      The grain is 6x3, so that no tile cuts through a coarse cell.
      Tiles are aligned to 4x1.

      Stage
      """)
  })
}

test "--align 1 is the same as leaving it out" with scenarios {
  job = "{each("plan f 90x70", "run f a b")} --budget {each("1KB", "107 --tile 2", "8")}"
  chunk = each("1", "1x1")
  with_tool(() => {
    write_file("f", every_read)
    write_file("a", "1 1 1\n1 1 1\n1 . 1\n")
    write_file("b", "2 5 99\n1 1 9\n. 4 4\n")
    expect run_command("{job} --align {chunk}") == run_command(job)
  })
}
