// The tiles that `plan` chooses, and what it prints about them.
import server/scenarios { CommandResult, run_command, write_file }
import ../main { blur, every_read, movement, refusal, with_tool }

test "plan needs no grids, and chooses a tile for the budget" with scenarios {
  with_tool(() => {
    write_file("f", every_read)
    printed = run_command("plan f 40000x30000 --budget 1MB").stdout
    expect printed.contains("an output of 20000x15000, in 14,700 tiles of 143x143.")
    expect printed.contains("Memory: at most 988,416 bytes, of a budget of 1,000,000.")
    expect printed.contains("\nfor y0, y1 in tiles(15000, 143):\n")
    expect run_command("plan f 40000x30000 --budget 1MB --tile 144").exit_code == 3
  })
}

test "a trend's borders count toward the budget" with scenarios {
  with_tool(() => {
    trend = "regional = mean(change by 100)\nlocal = change - blend(regional by 100)"
    write_file("f", "input before, after\nchange = after - before\n{trend}\n")
    needs = "needs 69,120,000 bytes, but the budget is 67,108,864"
    expect run_command("plan f 40000x30000 --budget 64MiB --tile 2101")
      == refusal(3, "a tile of 2200x2200 {needs}; a tile of 2100x2100 would fit")

    rows = run_command("plan f 40000x30000 --budget 64MiB").stdout
      .lines()
      .map(line => line.words().list().join(" "))
    expect rows.any(row => row.starts_with("change 40000x30000 100 100 100 100 2300x2300 "))
    expect rows.any(row => row.starts_with("regional 400x300 1 1 1 1 23x23 "))
  })
}

test "with --align, the default tile is whole chunks, and the same stages are inlined"
    with scenarios {
  with_tool(() => {
    write_file("f", movement)
    stdout = """
      Inputs of 40000x30000 give an output of 10000x7500, in 540 tiles of 384x384.
      Tiles are aligned to 128x128.

      Stage    Grid         Left  Right  Top  Bottom  Buffer         Bytes  Because
      after    40000x30000     1      1    1       1  1538x1538  9,461,776  it's an input
      before   40000x30000     1      1    1       1  1538x1538  9,461,776  it's an input
      change   40000x30000     1      1    1       1  inlined               its cells are read only once
      quality  40000x30000     1      1    1       1  1538x1538  9,461,776  it's an input
      good     40000x30000     1      1    1       1  1538x1538  9,461,776  its cells are read more than once
      smooth   40000x30000     0      0    0       0  inlined               its cells are read only once
      coarse   10000x7500      0      0    0       0  384x384      589,824  it's the output

      Memory: at most 37,847,104 bytes, of a budget of 67,108,864.
      The peak is when a tile holds after, before, quality, good.

      def change(x, y): return after[x, y] - before[x, y]  # inlined
      def smooth(x, y): return mean(good[u, v] for v in clip(y - 1, y + 2, 30000) for u in clip(x - 1, x + 2, 40000))  # inlined

      for y0, y1 in tiles(7500, 384):
        for x0, x1 in tiles(10000, 384):
          after = buffer(1538, 1538)
          for y in clip(4*y0 - 1, 4*y1 + 1, 30000):
            for x in clip(4*x0 - 1, 4*x1 + 1, 40000):
              after[x, y] = load("after", x, y)
          before = buffer(1538, 1538)
          for y in clip(4*y0 - 1, 4*y1 + 1, 30000):
            for x in clip(4*x0 - 1, 4*x1 + 1, 40000):
              before[x, y] = load("before", x, y)
          quality = buffer(1538, 1538)
          for y in clip(4*y0 - 1, 4*y1 + 1, 30000):
            for x in clip(4*x0 - 1, 4*x1 + 1, 40000):
              quality[x, y] = load("quality", x, y)
          good = buffer(1538, 1538)
          for y in clip(4*y0 - 1, 4*y1 + 1, 30000):
            for x in clip(4*x0 - 1, 4*x1 + 1, 40000):
              good[x, y] = change(x, y) if quality[x, y] >= 3 else missing
          del after, before, quality
          coarse = buffer(384, 384)
          for y in clip(y0, y1, 7500):
            for x in clip(x0, x1, 10000):
              coarse[x, y] = mean(smooth(u, v) for v in clip(4*y, 4*y + 4, 30000) for u in clip(4*x, 4*x + 4, 40000))
          del good
          store(coarse)
          del coarse

      """

    expect run_command("plan f 40000x30000 --budget 64MiB --align 128") == CommandResult { stdout }
  })
}

test "with an oblong chunk, the largest square needn't be square" with scenarios {
  with_tool(() => {
    write_file("f", blur)
    stdout = """
      Inputs of 100x50 give an output of 100x50, in 117 tiles of 8x6.
      Tiles are aligned to 4x2.

      Stage  Grid    Left  Right  Top  Bottom  Buffer  Bytes  Because
      a      100x50     1      1    1       1  10x8      320  it's an input
      b      100x50     0      0    0       0  8x6       192  it's the output

      Memory: at most 512 bytes, of a budget of 655.
      The peak is when a tile holds a, b.

      for y0, y1 in tiles(50, 6):
        for x0, x1 in tiles(100, 8):
          a = buffer(10, 8)
          for y in clip(y0 - 1, y1 + 1, 50):
            for x in clip(x0 - 1, x1 + 1, 100):
              a[x, y] = load("a", x, y)
          b = buffer(8, 6)
          for y in clip(y0, y1, 50):
            for x in clip(x0, x1, 100):
              b[x, y] = mean(a[u, v] for v in clip(y - 1, y + 2, 50) for u in clip(x - 1, x + 2, 100))
          del a
          store(b)
          del b

      """

    expect run_command("plan f 100x50 --budget 655 --align 4x2") == CommandResult { stdout }
  })
}

test "an aligned tile is cut down to the output before it's checked" with scenarios {
  with_tool(() => {
    write_file("f", "input a\nb = a + 1\n")
    stdout = """
      Inputs of 10x50 give an output of 10x50, in 7 tiles of 10x8.
      Tiles are aligned to 8x8.

      Stage  Grid   Left  Right  Top  Bottom  Buffer  Bytes  Because
      a      10x50     0      0    0       0  10x8      320  it's an input
      b      10x50     0      0    0       0  10x8      320  it's the output

      Memory: at most 640 bytes, of a budget of 640.
      The peak is when a tile holds a, b.

      for y0, y1 in tiles(50, 8):
        for x0, x1 in tiles(10, 10):
          a = buffer(10, 8)
          for y in clip(y0, y1, 50):
            for x in clip(x0, x1, 10):
              a[x, y] = load("a", x, y)
          b = buffer(10, 8)
          for y in clip(y0, y1, 50):
            for x in clip(x0, x1, 10):
              b[x, y] = a[x, y] + 1
          del a
          store(b)
          del b

      """

    expect run_command("plan f 10x50 --budget 640 --tile 9x8 --align 8") == CommandResult { stdout }
  })
}

test "a plan states its chunk after its grain, and its tile is a multiple of both" with scenarios {
  with_tool(() => {
    write_file("f", "input a\nc = mean(a by 6x3)\nd = spread(c by 6x3)\n")
    expect run_command("plan f 120x30 --budget 1MB --tile 5 --align 4x1").stdout.starts_with("""
      Inputs of 120x30 give an output of 120x30, in 50 tiles of 12x6.
      The grain is 6x3, so that no tile cuts through a coarse cell.
      Tiles are aligned to 4x1.

      Stage
      """)
  })
}

test "--align 1 is the same as leaving it out" with scenarios {
  job = "{each("plan f 90x70", "run f a b")} --budget {each("1KB", "107 --tile 2", "8")}"
  chunk = each("1", "1x1")
  with_tool(() => {
    write_file("f", every_read)
    write_file("a", "1 1 1\n1 1 1\n1 . 1\n")
    write_file("b", "2 5 99\n1 1 9\n. 4 4\n")
    expect run_command("{job} --align {chunk}") == run_command(job)
  })
}
