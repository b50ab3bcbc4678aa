// These tests run the real main on a simulated machine.
import sim
import server/scenarios { CommandResult, run_command, start_command, write_file }

const every_read = """
  # This has every kind of read.
  input before, after
  limit = 50
  change = after - before
  good = if abs(change) < limit then change else missing
  smooth = mean(good[-1..1, 0, nearest])
  coarse = max(smooth by 2)
  """

// The disk starts out empty, so a test writes each file that it runs on.
fn with_tool(scene: fn()) { scenarios.run(main, autostart: false, scene) }

fn refusal(exit_code: u8, message: Str) -> CommandResult {
  CommandResult { exit_code, stderr: "tiles: {message}\n" }
}

test "whole prints the last stage" with scenarios {
  with_tool(() => {
    write_file("f", every_read)
    write_file("a", "1 1 1\n1 1 1\n1 . 1\n")
    write_file("b", "2 5 99\n1 1 9\n. 4 4\n")
    expect run_command("whole f a b") == CommandResult { stdout: "3 5\n3 3\n" }
    expect run_command("--help").stdout.contains("usage")
  })
}

test "run prints the same, however it's tiled" with scenarios {
  options = each("", "--tile 1", "--tile 2x1 --inline good --buffer change --buffer smooth")
  with_tool(() => {
    write_file("f", every_read)
    write_file("a", "1 1 1\n1 1 1\n1 . 1\n")
    write_file("b", "2 5 99\n1 1 9\n. 4 4\n")
    expect run_command("run f a b --budget 1KB {options}") == CommandResult { stdout: "3 5\n3 3\n" }
  })
}

test "plan needs no grids, and chooses a tile for the budget" with scenarios {
  with_tool(() => {
    write_file("f", every_read)
    printed = run_command("plan f 40000x30000 --budget 1MB").stdout
    expect printed.contains("an output of 20000x15000, in 14,700 tiles of 143x143.")
    expect printed.contains("Memory: at most 988,416 bytes, of a budget of 1,000,000.")
    expect printed.contains("\nfor y0, y1 in tiles(15000, 143):\n")
    expect run_command("plan f 40000x30000 --budget 1MB --tile 144").exit_code == 3
  })
}

const no_tile_fits =
  "no tile fits with this choice of inlined stages; --inline or --buffer may change that"

test "a tile that's over the budget exits with 3" with scenarios {
  with_tool(() => {
    write_file("f", every_read)
    write_file("a", "1 1 1\n1 1 1\n1 . 1\n")
    write_file("b", "2 5 99\n1 1 9\n. 4 4\n")
    expect run_command("run f a b --budget 108 --tile 2").exit_code == 0
    expect run_command("run f a b --budget 107 --tile 2")
      == refusal(3, "a tile of 2x2 needs 108 bytes, but the budget is 107; a tile of 1x1 would fit")
    expect run_command("run f a b --budget 71")
      == refusal(3, "a tile of 1x1 needs 72 bytes, but the budget is 71; {no_tile_fits}")
  })
}

test "no tile fits is said only of the stages that are inlined" with scenarios {
  with_tool(() => {
    write_file("f", "input a, b, c\nd = a + b\ne = d + c\n")
    write_file("a", "1 2\n")
    write_file("b", "10 .\n")
    write_file("c", "100 200\n")
    expect run_command("run f a b c --budget 12 --buffer d")
      == CommandResult { stdout: "111   .\n" }
    expect run_command("run f a b c --budget 12")
      == refusal(3, "a tile of 1x1 needs 16 bytes, but the budget is 12; {no_tile_fits}")
  })
}

// Every way to place the stages d and e.
fn placements() -> List<Text> {
  ["", "--inline d", "--buffer d"].flat_map(d => ["{d}", "{d} --inline e", "{d} --buffer e"])
}

fn runs(command: Str) -> Bool { run_command(command).exit_code == 0 }

test "a refusal shows the way to any job that would run" (_seed: u32) with scenarios {
  with_tool(() => {
    d: Text = sim.one_of(["a + b", "sum(a[0..1, 0]) + b", "mean(a[-1..1, -1..1]) - b"])
    e: Text = sim.one_of(["d + c", "max(d[0, 0..1]) + c"])
    out: Text = sim.one_of(["e", "sum(e[-1..1, 0])", "sum(e by 2)"])
    write_file("f", "input a, b, c\nd = {d}\ne = {e}\nout = {out}\n")

    job = "plan f 20x20 --budget {8 + Sim.below(120)}"
    placement = sim.one_of(placements())
    tile: Text = sim.one_of(["", "--tile 1", "--tile 5x2"])
    outcome = run_command("{job} {placement} {tile}")
    if outcome.exit_code == 0 { return }
    expect outcome.exit_code == 3

    if outcome.stderr.strip_suffix(" would fit\n") is some(advice) {
      expect runs("{job} {placement} --tile {advice.cut_last(' ').1 else ""}")
    } else {
      expect not runs("{job} {placement} --tile 1")
      if placements().any(other => runs("{job} {other}")) {
        expect outcome.stderr.contains("--inline") and outcome.stderr.contains("--buffer")
      }
    }
  })
}

fn expect_both_ways(stages: Str, options: Str, grid_file: Str, stdout: Str) {
  write_file("f", "input a\n{stages}\n")
  write_file("a", grid_file)
  expect run_command("run f a {options}") == CommandResult { stdout }
  expect run_command("whole f a") == CommandResult { stdout }
}

test "spread brings a coarse grid back to fine cells" with scenarios {
  with_tool(() => {
    expect_both_ways(
      "c = mean(a by 2)\nd = a - spread(c by 2)",
      "--budget 36 --tile 1",
      " 1  3 10  .  7\n 5  7 20 30  9\n .  . -4 -5  6\n",
      " -3  -1 -10   .  -1\n  1   3   0  10   1\n  .   .   1   0   0\n",
    )
  })
}

test "blend takes a broad trend out of a grid, at any resolution" with scenarios {
  with_tool(() => {
    expect_both_ways(
      "regional = mean(a by 4x1)\nlocal = a - blend(regional by 4x1)",
      "--budget 1KB --tile 3",
      "  0   8  16  24  32  90  -2  56  64  72  80  88  96 104\n",
      "-12  -4   0   0   0  50 -50   0   0   0   1   3   5   7\n",
    )
    expect_both_ways(
      "c = max(a by 2x3)\nd = blend(c by 2x3)",
      "--budget 1KB --tile 1",
      "-10 . . . 40\n. . . . .\n. . . . .\n. -3 -9 . 12\n. . . . .\n",
      """
        -10 -10   .   .  40
        -10 -10   .   .  40
         -8  -8   .   .  27
         -5  -6  -8   1  16
         -3  -5  -8  -4   7

        """,
    )
    expect_both_ways(
      """
        spread = sum(a by 4x2)
        blend = blend(spread by 2)
        fine = spread(blend by 2x1) + a[-1, 0, nearest]
        out = min(fine by 3x1) - 1
        """,
      "--budget 1KB --tile 1 --inline spread",
      """
        -3  0  3  6 -2  1  4  7 -1  2  5 -3  0  3
         2  5 -3  0  3  6 -2  1  .  7 -1  2  5 -3
         6 -2  1  4  7 -1  2  5 -3  0  3  6 -2  1
        """,
      " 6 13 16 11  3\n11  8 12  6  6\n 8 11 11  5 -1\n",
    )
  })
}

test "an overflow that's blended fails a run, at the first cell that reads it" with scenarios {
  with_tool(() => {
    write_file("f", "input a\nc = sum(a by 3x1)\nd = blend(c by 3x1)\n")
    write_file("a", "1 2 3 2147483646 2147483646 1\n")
    expect run_command("run f a --budget 1KB --tile 1") == refusal(
      1,
      "the output at x = 2, y = 0 needs a number outside -2,147,483,646 to 2,147,483,646",
    )
  })
}

test "a trend's borders count toward the budget" with scenarios {
  with_tool(() => {
    trend = "regional = mean(change by 100)\nlocal = change - blend(regional by 100)"
    write_file("f", "input before, after\nchange = after - before\n{trend}\n")
    needs = "needs 69,120,000 bytes, but the budget is 67,108,864"
    expect run_command("plan f 40000x30000 --budget 64MiB --tile 2101")
      == refusal(3, "a tile of 2200x2200 {needs}; a tile of 2100x2100 would fit")

    rows = run_command("plan f 40000x30000 --budget 64MiB").stdout
      .lines()
      .map(line => line.words().list().join(" "))
    expect rows.any(row => row.starts_with("change 40000x30000 100 100 100 100 2300x2300 "))
    expect rows.any(row => row.starts_with("regional 400x300 1 1 1 1 23x23 "))
  })
}

test "plans and refusals give the tile in whole grains" with scenarios {
  with_tool(() => {
    blocks = "idle = mean(a by 7)\np = max(a by 4x2)\nq = min(a by 6x3)"
    write_file("f", "input a\n{blocks}\nd = spread(p by 4x2) - spread(q by 6x3)\n")
    expect run_command("plan f 1000x1000 --budget 1MB --tile 13").stdout.starts_with("""
      Inputs of 1000x1000 give an output of 1000x1000, in 2,352 tiles of 24x18.
      The grain is 12x6, so that no tile cuts through a coarse cell.

      """)

    warning = "warning: the output doesn't use `idle`\ntiles:"
    expect run_command("plan f 1000x1000 --budget 339") == refusal(
      3,
      "{warning} a tile of 12x6 needs 340 bytes, but the budget is 339; {no_tile_fits}",
    )
  })
}

test "a grain that's too large is refused, except by whole" with scenarios {
  with_tool(() => {
    coarse = "b = max(a by 30000)\nc = max(b by 30000)\nd = spread(c by 30000)"
    write_file("f", "input a\n{coarse}\ne = spread(d by 30000)\nf = max(e by 7x3)\n")
    write_file("a", "2 5 99\n1 1 9\n. 4 4\n")
    too_large =
      "the grain is more than 1,000,000,000 input cells a side, so the formulas can't be tiled"
    expect run_command("plan f 10 --budget 1KB") == refusal(1, too_large)
    expect run_command("run f a --budget 1KB --inline nothing") == refusal(1, too_large)
    expect run_command("whole f a") == CommandResult { stdout: "99\n" }
  })
}

test "a spread that would cut input cells is refused, even in a stage that isn't used"
    with scenarios {
  with_tool(() => {
    write_file("f", "input a\nc = mean(a by 4)\nidle = spread(c by 3)\nd = spread(c by 4)\n")
    write_file("a", "1 2 3 4\n")
    expect run_command("whole f a") == refusal(
      1,
      "f:3:15: cells of 4x4 can't be split by 3x3, since each must be a whole number of input cells",
    )
  })
}

const movement = """
  input before, after, quality
  change = after - before
  good = if quality >= 3 then change else missing
  smooth = mean(good[-1..1, -1..1])
  coarse = mean(smooth by 4)
  """

const blur = "input a\nb = mean(a[-1..1, -1..1])\n"

test "with --align, the default tile is whole chunks, and the same stages are inlined"
    with scenarios {
  with_tool(() => {
    write_file("f", movement)
    stdout = """
      Inputs of 40000x30000 give an output of 10000x7500, in 540 tiles of 384x384.
      Tiles are aligned to 128x128.

      Stage    Grid         Left  Right  Top  Bottom  Buffer         Bytes  Because
      after    40000x30000     1      1    1       1  1538x1538  9,461,776  it's an input
      before   40000x30000     1      1    1       1  1538x1538  9,461,776  it's an input
      change   40000x30000     1      1    1       1  inlined               its cells are read only once
      quality  40000x30000     1      1    1       1  1538x1538  9,461,776  it's an input
      good     40000x30000     1      1    1       1  1538x1538  9,461,776  its cells are read more than once
      smooth   40000x30000     0      0    0       0  inlined               its cells are read only once
      coarse   10000x7500      0      0    0       0  384x384      589,824  it's the output

      Memory: at most 37,847,104 bytes, of a budget of 67,108,864.
      The peak is when a tile holds after, before, quality, good.

      def change(x, y): return after[x, y] - before[x, y]  # inlined
      def smooth(x, y): return mean(good[u, v] for v in clip(y - 1, y + 2, 30000) for u in clip(x - 1, x + 2, 40000))  # inlined

      for y0, y1 in tiles(7500, 384):
        for x0, x1 in tiles(10000, 384):
          after = buffer(1538, 1538)
          for y in clip(4*y0 - 1, 4*y1 + 1, 30000):
            for x in clip(4*x0 - 1, 4*x1 + 1, 40000):
              after[x, y] = load("after", x, y)
          before = buffer(1538, 1538)
          for y in clip(4*y0 - 1, 4*y1 + 1, 30000):
            for x in clip(4*x0 - 1, 4*x1 + 1, 40000):
              before[x, y] = load("before", x, y)
          quality = buffer(1538, 1538)
          for y in clip(4*y0 - 1, 4*y1 + 1, 30000):
            for x in clip(4*x0 - 1, 4*x1 + 1, 40000):
              quality[x, y] = load("quality", x, y)
          good = buffer(1538, 1538)
          for y in clip(4*y0 - 1, 4*y1 + 1, 30000):
            for x in clip(4*x0 - 1, 4*x1 + 1, 40000):
              good[x, y] = change(x, y) if quality[x, y] >= 3 else missing
          del after, before, quality
          coarse = buffer(384, 384)
          for y in clip(y0, y1, 7500):
            for x in clip(x0, x1, 10000):
              coarse[x, y] = mean(smooth(u, v) for v in clip(4*y, 4*y + 4, 30000) for u in clip(4*x, 4*x + 4, 40000))
          del good
          store(coarse)
          del coarse

      """

    expect run_command("plan f 40000x30000 --budget 64MiB --align 128") == CommandResult { stdout }
  })
}

test "with an oblong chunk, the largest square needn't be square" with scenarios {
  with_tool(() => {
    write_file("f", blur)
    stdout = """
      Inputs of 100x50 give an output of 100x50, in 117 tiles of 8x6.
      Tiles are aligned to 4x2.

      Stage  Grid    Left  Right  Top  Bottom  Buffer  Bytes  Because
      a      100x50     1      1    1       1  10x8      320  it's an input
      b      100x50     0      0    0       0  8x6       192  it's the output

      Memory: at most 512 bytes, of a budget of 655.
      The peak is when a tile holds a, b.

      for y0, y1 in tiles(50, 6):
        for x0, x1 in tiles(100, 8):
          a = buffer(10, 8)
          for y in clip(y0 - 1, y1 + 1, 50):
            for x in clip(x0 - 1, x1 + 1, 100):
              a[x, y] = load("a", x, y)
          b = buffer(8, 6)
          for y in clip(y0, y1, 50):
            for x in clip(x0, x1, 100):
              b[x, y] = mean(a[u, v] for v in clip(y - 1, y + 2, 50) for u in clip(x - 1, x + 2, 100))
          del a
          store(b)
          del b

      """

    expect run_command("plan f 100x50 --budget 655 --align 4x2") == CommandResult { stdout }
  })
}

test "an aligned tile is cut down to the output before it's checked" with scenarios {
  with_tool(() => {
    write_file("f", "input a\nb = a + 1\n")
    stdout = """
      Inputs of 10x50 give an output of 10x50, in 7 tiles of 10x8.
      Tiles are aligned to 8x8.

      Stage  Grid   Left  Right  Top  Bottom  Buffer  Bytes  Because
      a      10x50     0      0    0       0  10x8      320  it's an input
      b      10x50     0      0    0       0  10x8      320  it's the output

      Memory: at most 640 bytes, of a budget of 640.
      The peak is when a tile holds a, b.

      for y0, y1 in tiles(50, 8):
        for x0, x1 in tiles(10, 10):
          a = buffer(10, 8)
          for y in clip(y0, y1, 50):
            for x in clip(x0, x1, 10):
              a[x, y] = load("a", x, y)
          b = buffer(10, 8)
          for y in clip(y0, y1, 50):
            for x in clip(x0, x1, 10):
              b[x, y] = a[x, y] + 1
          del a
          store(b)
          del b

      """

    expect run_command("plan f 10x50 --budget 640 --tile 9x8 --align 8") == CommandResult { stdout }
  })
}

const no_aligned_tile_fits = "no tile fits with this alignment and choice of inlined stages; --align, --inline or --buffer may change that"

test "a refusal gives the aligned tile, and only suggests an aligned one" with scenarios {
  with_tool(() => {
    write_file("f", movement)
    needs = "needs 67,240,000 bytes, but the budget is 67,108,864"
    expect run_command("plan f 40000x30000 --budget 64MiB --tile 300 --align 256")
      == refusal(3, "a tile of 512x512 {needs}; a tile of 256x256 would fit")

    write_file("f", "input a\nb = a + 1\n")
    expect run_command("plan f 100x100 --budget 2047 --align 16") == refusal(
      3,
      "a tile of 16x16 needs 2,048 bytes, but the budget is 2,047; {no_aligned_tile_fits}",
    )
  })
}

test "run aligns its tiles too" with scenarios {
  with_tool(() => {
    write_file("f", blur)
    write_file("a", " 1  3 10  .  7\n 5  7 20 30  9\n .  . -4 -5  6\n")
    expect run_command("run f a --budget 64 --tile 1 --align 2")
      == CommandResult { stdout: " 4  8 14 15 15\n 4  6  9  9  9\n 6  7 10  9 10\n" }
    expect run_command("run f a --budget 107 --tile 3 --align 2")
      == refusal(3, "a tile of 4x3 needs 108 bytes, but the budget is 107; a tile of 2x2 would fit")
  })
}

test "a plan states its chunk after its grain, and its tile is a multiple of both" with scenarios {
  with_tool(() => {
    write_file("f", "input a\nc = mean(a by 6x3)\nd = spread(c by 6x3)\n")
    expect run_command("plan f 120x30 --budget 1MB --tile 5 --align 4x1").stdout.starts_with("""
      Inputs of 120x30 give an output of 120x30, in 50 tiles of 12x6.
      The grain is 6x3, so that no tile cuts through a coarse cell.
      Tiles are aligned to 4x1.

      Stage
      """)
  })
}

test "--align 1 is the same as leaving it out" with scenarios {
  job = "{each("plan f 90x70", "run f a b")} --budget {each("1KB", "107 --tile 2", "8")}"
  chunk = each("1", "1x1")
  with_tool(() => {
    write_file("f", every_read)
    write_file("a", "1 1 1\n1 1 1\n1 . 1\n")
    write_file("b", "2 5 99\n1 1 9\n. 4 4\n")
    expect run_command("{job} --align {chunk}") == run_command(job)
  })
}

test "a wrong --align exits with 2, as does giving it to whole" with scenarios {
  with_tool(() => {
    write_file("f", every_read)
    write_file("a", "1 1 1\n1 1 1\n1 . 1\n")
    write_file("b", "2 5 99\n1 1 9\n. 4 4\n")
    var commands: List<Text> = ["whole f a b --align 1", "whole f a b --align 2"]
    for chunk in ["0", "4x0", "-4", "4x", "1000000001", ""] {
      commands.push("plan f 100x100 --budget 1MB --align {chunk}")
      commands.push("run f a b --budget 1MB --align {chunk}")
    }

    for command in commands {
      outcome = run_command(command)
      expect outcome.exit_code == 2 and outcome.stdout == "" and outcome.stderr.contains("--align")
    }
  })
}

test "the help has --align" with scenarios {
  command = each("plan", "run")
  with_tool(() => {
    expect run_command("{command} --help").stdout.contains("--align WxH")
  })
}

expect Budget.read("2MB") == Budget { bytes: 2_000_000 }
expect Budget.read("2MiB") == Budget { bytes: 2 << 20 }

test "a stage that the output doesn't use gets a warning" with scenarios {
  with_tool(() => {
    write_file("f", "input a\ngood = if a < 50 then a else missing\ntop = max(a by 3)\n")
    write_file("a", "2 5 99\n1 1 9\n. 4 4\n")
    expect run_command("whole f a")
      == CommandResult { stdout: "99\n", stderr: "tiles: warning: the output doesn't use `good`\n" }
  })
}

fn border_warning(stage: Str, ratio: Str) -> Text {
  advice = "a larger tile or --inline may be faster"
  "tiles: warning: borders make the buffer of `{stage}` {ratio} times as large; {advice}\n"
}

test "a difference over a long distance keeps its plan, and gets a warning" with scenarios {
  with_tool(() => {
    write_file("f", "input a\ns = mean(a[-2..2, -2..2])\nout = s - s[350, 350]\n")
    stdout = """
      Inputs of 1000x1000 give an output of 1000x1000, in 10,000 tiles of 10x10.

      Stage  Grid       Left  Right  Top  Bottom  Buffer     Bytes  Because
      a      1000x1000     2    352    2     352  364x364  529,984  it's an input
      s      1000x1000     0    350    0     350  360x360  518,400  its cells are read more than once
      out    1000x1000     0      0    0       0  10x10        400  it's the output

      Memory: at most 1,048,384 bytes, of a budget of 1,048,576.
      The peak is when a tile holds a, s.

      for y0, y1 in tiles(1000, 10):
        for x0, x1 in tiles(1000, 10):
          a = buffer(364, 364)
          for y in clip(y0 - 2, y1 + 352, 1000):
            for x in clip(x0 - 2, x1 + 352, 1000):
              a[x, y] = load("a", x, y)
          s = buffer(360, 360)
          for y in clip(y0, y1 + 350, 1000):
            for x in clip(x0, x1 + 350, 1000):
              s[x, y] = mean(a[u, v] for v in clip(y - 2, y + 3, 1000) for u in clip(x - 2, x + 3, 1000))
          del a
          out = buffer(10, 10)
          for y in clip(y0, y1, 1000):
            for x in clip(x0, x1, 1000):
              out[x, y] = s[x, y] - (s[x + 350, y + 350] if x + 350 < 1000 and y + 350 < 1000 else missing)
          del s
          store(out)
          del out

      """

    expect run_command("plan f 1000x1000 --budget 1MiB")
      == CommandResult { stdout, stderr: border_warning("s", "1,296") }
  })
}

const in_order = "since grids go in the order that the inputs are declared"

test "a grid that's named after another input gets a warning" with scenarios {
  command = each("run f.tiles --budget 1KB", "whole f.tiles")
  with_tool(() => {
    write_file("f.tiles", "input before, after\nchange = after - before\n")
    write_file("day/after.grid", "7 5 .\n")
    write_file("day/before.grid", "10 20 30\n")
    expect run_command("{command} day/before.grid day/after.grid")
      == CommandResult { stdout: " -3 -15   .\n" }
    expect run_command("{command} day/after.grid day/before.grid") == CommandResult {
      stdout: " 3 15  .\n",
      stderr: "tiles: warning: day/after.grid is read as `before`, {in_order}\n"
        + "tiles: warning: day/before.grid is read as `after`, {in_order}\n",
    }
  })
}

test "just the files that are named after other inputs get warnings" (_seed: u32) with scenarios {
  inputs: List<Text> = ["before", "idle", "after"]
  stems = inputs + ["Before", "after2", "x.after", "after.old", ".after", "change"]
  with_tool(() => {
    var paths = List<Text>(), values = List<Int>()
    var stderr = "tiles: warning: the output doesn't use `idle`\n"
    for input in inputs {
      value = Sim.below(if Sim.below(2) == 0 { inputs.size } else { stems.size })
      stem = stems[value]
      folder: Text = sim.one_of(["", "./", "day.1/", "old/after/", "before.d/"])
      extension: Text =
        sim.one_of([".grid", ".after", ".", if stem.has('.') { ".txt" } else { "" }])
      path = "{folder}{stem}{extension}"
      write_file(path.trim_prefix("./"), "{value}\n")
      if inputs.has(stem) and stem != input {
        stderr.add("tiles: warning: {path} is read as `{input}`, {in_order}\n")
      }

      paths.push(path)
      values.push(value)
    }

    write_file("f", "input before, idle\ninput after\nchange = after - before\n")
    command: Text = sim.one_of(["run f --budget 1KB", "whole f"])
    expect run_command("{command} {paths.join(" ")}")
      == CommandResult { stdout: "{values[2] - values[0]}\n", stderr }
  })
}

test "a carriage return ends a line, and a byte-order mark is skipped" with scenarios {
  (formula_file, grid_file) = each(
    ("input a\nb = a * 2\n", "1 2\r3 4\r"),
    ("input a\nb = a * 2\n", "1 2 # north\r3 4\r"),
    ("input a\nb = a # raw\rc = b * 2\n", "1 2\n3 4\n"),
    ("\u{feff}input a\r\nb = a * 2\r\n", "1 2\n3 4\n"),
  )

  with_tool(() => {
    write_file("f", formula_file)
    write_file("a", grid_file)
    expect run_command("whole f a") == CommandResult { stdout: "2 4\n6 8\n" }
  })
}

// Adds what an editor or a person might, around lines that mean the same without it.
fn saved_any_way(lines: [Str], blank: Str) -> Text {
  var text: Text = sim.one_of(["", "\u{feff}"])
  for index, line in lines {
    while Sim.below(4) == 0 { text.add(any_comment(blank) + any_line_end()) }
    text.add(line + any_comment(" \t"))
    if index + 1 < lines.size or Sim.below(2) == 0 { text.add(any_line_end()) }
  }

  text
}

fn any_comment(blank: Str) -> Text { sim.one_of(["", blank, "#", " # 7 8", " # b = 5°"]) }

fn any_line_end() -> Text { sim.one_of(["\n", "\r\n", "\r"]) }

test "how the files were saved never changes the answer" (_seed: u32) with scenarios {
  with_tool(() => {
    write_file("f", saved_any_way(["input a", "b = a * 2", "+ 1", "c = b[0, 1]"], blank: " \t"))
    write_file("a", saved_any_way(["1 2", "3 .", "-5 6"], blank: "  "))
    expect run_command("whole f a") == CommandResult { stdout: " 7  .\n-9 13\n .  .\n" }
  })
}

test "a mistake has the same line number with any line ending" with scenarios {
  end = each("\n", "\r\n", "\r")
  with_tool(() => {
    write_file("f", "input a, b\nc = a + b\n")
    write_file("a", "1 2\n3 4\n")
    write_file("g", "input a{end}{end}b = c{end}")
    write_file("ragged", "1 2{end}{end}3{end}")
    expect run_command("whole g a") == refusal(1, "g:3:5: `c` isn't defined above")
    expect run_command("whole f a ragged")
      == refusal(1, "ragged: line 3 has 1 cell, but the first row has 2")
  })
}

test "a grid is refused if a word only begins with #" with scenarios {
  (command, grid_file, line) = each(
    ("whole f a", "1 2\n#N/A 4\n5 6\n", 2),
    ("run f a --budget 1KB", "1 #N/A\n3 #N/A\n", 1),
    ("whole f a", "#heights\n1 2\n3 4\n", 1),
    ("whole f a", "1 2\r3\r\r#N/A #N/A\r", 4),
  )

  advice = "a missing cell is written as a dot, and a comment needs a space after its #"
  with_tool(() => {
    write_file("f", "input a\nb = a + 0\n")
    write_file("a", grid_file)
    expect run_command(command) == refusal(1, "a: line {line}: {advice}")
  })
}

test "a grid is refused if it has an empty field" with scenarios {
  (command, grid_file, line) = each(
    ("whole f a", "1\t\t3\n4\t5\t\n", 1),
    ("whole f a", "1\t2\n\t\n5\t6\n", 2),
    ("run f a --budget 1KB", "1\t2\t\r\r \t5\t6\r", 3),
    ("run f a --budget 1KB", "\u{feff}\t2\r\n3\t\r\n", 1),
  )

  with_tool(() => {
    write_file("f", "input a\nb = a + 0\n")
    write_file("a", grid_file)
    expect run_command(command) == refusal(
      1,
      "a: line {line} has an empty field before a tab; a missing cell is written as a dot",
    )
  })
}

test "a real comment may hold anything, and a formula's needs no space" with scenarios {
  with_tool(() => {
    write_file("f", "input a #one date\nb = a + 0\n")
    write_file("a", "# track 15, #N/A removed\n1 2 # good\n#\r\n3 .#\tcloud\n5 6 #")
    expect run_command("whole f a") == CommandResult { stdout: "1 2\n3 .\n5 6\n" }
  })
}

test "a function of a bare name is refused, even in a stage that isn't used" with scenarios {
  (command, stages, place, function) = each(
    ("run f a --budget 1KB", "b = a - mean(a)", "2:9", "mean"),
    ("whole f a", "b = a - mean(a)", "2:9", "mean"),
    ("plan f 10x10 --budget 1KB", "seen = count(a)\nb = a + 1", "2:8", "count"),
  )

  window = "a window, such as {function}(a[-1..1, -1..1])"
  block = "a block, such as {function}(a by 4)"
  with_tool(() => {
    write_file("f", "input a\n{stages}\n")
    write_file("a", "1 2\n3 10\n")
    expect run_command(command) == refusal(1, "f:{place}: `{function}` needs {window}, or {block}")
  })
}

test "a function may take one cell that's spelled out" with scenarios {
  with_tool(() => {
    write_file("f", "input a\nb = mean(a[0, 0]) + count(a[1, 0]) + sum(a by 1)\n")
    write_file("a", "1 2\n. 10\n")
    expect run_command("run f a --budget 1KB") == CommandResult { stdout: " 3  4\n . 20\n" }
  })
}

test "a `not` or an `if` in the middle of arithmetic is refused, even in a stage that isn't used"
    with scenarios {
  (command, stages, place, word) = each(
    ("whole f a m", "b = a * not m + 100 * m", "2:9", "not"),
    ("run f a m --budget 1KB", "b = a * if m then 2 else 3 + 100", "2:9", "if"),
    ("plan f 10x10 --budget 1KB", "idle = a * if m then 2 else 3 + 100\nb = a + m", "2:12", "if"),
  )

  advice = "binds more loosely than the operator before it, so it needs parentheses"
  with_tool(() => {
    write_file("f", "input a, m\n{stages}\n")
    write_file("a", "5 5\n")
    write_file("m", "1 0\n")
    expect run_command(command) == refusal(1, "f:{place}: `{word}` {advice}")
  })
}

test "parentheses, `and not`, `not not` and `else if` are accepted, as is a tab after each cell"
    with scenarios {
  choice = "if not not m and not a > 6 then 1000 else if not m then 2000 else 3000"
  with_tool(() => {
    write_file("f", "input a, m\nb = a * (not m) + 100 * m + ({choice})\n")
    write_file("a", "# one\t\tdate\n5\t5\t7\t\n\n .\t-4 \t 7\t# two\t\ttabs\n")
    write_file("m", "1 0 1\n0 0 .\n")
    expect run_command("run f a m --budget 1KB")
      == CommandResult { stdout: "1100 2005 3100\n   . 1996    .\n" }
  })
}

test "a window isn't visited in a branch that isn't taken, or a fill with no gap" with scenarios {
  costly = "mean(a[-30000..30000, -30000..30000, nearest])"
  with_tool(() => {
    expect_both_ways(
      "b = if is_missing(a) then mean(a[-1..1, -1..1]) else fill(a, {costly})",
      "--budget 1KB",
      "1 2 3 4\n5 . 7 8\n9 10 12 .\n",
      " 1  2  3  4\n 5  6  7  8\n 9 10 12  9\n",
    )
    expect_both_ways(
      "b = if a < 0 then {costly} else if a < 100 then fill(2 * a, {costly}) else {costly}",
      "--budget 1KB",
      "1 2 3 4\n5 . 7 .\n",
      " 2  4  6  8\n10  . 14  .\n",
    )
  })
}

test "a mistake in a file exits with 1" with scenarios {
  with_tool(() => {
    write_file("f", "input a, b\nc = a + b\n")
    write_file("a", "1 1 1\n1 1 1\n1 . 1\n")
    write_file("small", "1 50000\n")
    write_file("square", "input a\nb = a * a\n")
    expect run_command("whole a a") == refusal(1, "a:1:1: expected a name")
    expect run_command("whole f a small") == refusal(1, "small is 2x1, but a is 3x3")
    expect run_command("whole f a square")
      == refusal(1, "square: line 2 has 5 cells, but the first row has 2")
    expect run_command("whole square small") == refusal(
      1,
      "the output at x = 1, y = 0 needs a number outside -2,147,483,646 to 2,147,483,646",
    )
  })
}

test "an overflow in the last tile fails a run, which then prints no earlier tile" with scenarios {
  options = each("--tile 1", "--tile 2 --inline b", "--tile 2x1 --buffer b")
  with_tool(() => {
    write_file("wide", "1 2 3\n4 . 50000\n")
    write_file("square", "input a\nb = a * a\nc = fill(b, 0) / 50000\n")
    expect run_command("run square wide --budget 1KB {options}") == refusal(
      1,
      "the output at x = 2, y = 1 needs a number outside -2,147,483,646 to 2,147,483,646",
    )
  })
}

test "a wrong command line exits with 2" with scenarios {
  with_tool(() => {
    write_file("f", every_read)
    write_file("a", "1 1 1\n1 1 1\n1 . 1\n")
    write_file("b", "2 5 99\n1 1 9\n. 4 4\n")
    expect run_command("whole f a x") == refusal(2, "x: no such file or folder")
    expect run_command("whole f a")
      == refusal(2, "expected a grid for each input (before, after), but got 1")
    expect run_command("run f a b --budget 1KB --inline god")
      == refusal(2, "the output uses no stage called `god`")
    for options in ["", "--budget lots", "--budget -1", "--budget 1KB --tile 0x4"] {
      expect run_command("run f a b {options}").exit_code == 2
    }
  })
}

test "a reader that goes away ends the tool with 141" with scenarios {
  with_tool(() => {
    write_file("f", every_read)
    write_file("a", "1 1 1\n1 1 1\n1 . 1\n")
    write_file("b", "2 5 99\n1 1 9\n. 4 4\n")
    process = start_command("whole f a b")
    process.close_output()
    expect process.wait_for_exit(1m) == 141
  })
}
