// Jobs that can't be tiled as they were asked for, and the advice that they get.
import sim
import server/scenarios { CommandResult, run_command, write_file }
import ../main { every_read, movement, refusal, with_tool }

const no_tile_fits =
  "no tile fits with this choice of inlined stages; --inline or --buffer may change that"

const no_aligned_tile_fits = "no tile fits with this alignment and choice of inlined stages; --align, --inline or --buffer may change that"

// Every way to place the stages d and e.
fn placements() -> List<Text> {
  ["", "--inline d", "--buffer d"].flat_map(d => ["{d}", "{d} --inline e", "{d} --buffer e"])
}

fn runs(command: Str) -> Bool { run_command(command).exit_code == 0 }

test "a tile that's over the budget exits with 3" with scenarios {
  with_tool(() => {
    write_file("f", every_read)
    write_file("a", "1 1 1\n1 1 1\n1 . 1\n")
    write_file("b", "2 5 99\n1 1 9\n. 4 4\n")
    expect run_command("run f a b --budget 108 --tile 2").exit_code == 0
    expect run_command("run f a b --budget 107 --tile 2")
      == refusal(3, "a tile of 2x2 needs 108 bytes, but the budget is 107; a tile of 1x1 would fit")
    expect run_command("run f a b --budget 71")
      == refusal(3, "a tile of 1x1 needs 72 bytes, but the budget is 71; {no_tile_fits}")
  })
}

test "no tile fits is said only of the stages that are inlined" with scenarios {
  with_tool(() => {
    write_file("f", "input a, b, c\nd = a + b\ne = d + c\n")
    write_file("a", "1 2\n")
    write_file("b", "10 .\n")
    write_file("c", "100 200\n")
    expect run_command("run f a b c --budget 12 --buffer d")
      == CommandResult { stdout: "111   .\n" }
    expect run_command("run f a b c --budget 12")
      == refusal(3, "a tile of 1x1 needs 16 bytes, but the budget is 12; {no_tile_fits}")
  })
}

test "a refusal shows the way to any job that would run" (_seed: u32) with scenarios {
  with_tool(() => {
    d: Text = sim.one_of(["a + b", "sum(a[0..1, 0]) + b", "mean(a[-1..1, -1..1]) - b"])
    e: Text = sim.one_of(["d + c", "max(d[0, 0..1]) + c"])
    out: Text = sim.one_of(["e", "sum(e[-1..1, 0])", "sum(e by 2)"])
    write_file("f", "input a, b, c\nd = {d}\ne = {e}\nout = {out}\n")

    job = "plan f 20x20 --budget {8 + Sim.below(120)}"
    placement = sim.one_of(placements())
    tile: Text = sim.one_of(["", "--tile 1", "--tile 5x2"])
    outcome = run_command("{job} {placement} {tile}")
    if outcome.exit_code == 0 { return }
    expect outcome.exit_code == 3

    if outcome.stderr.strip_suffix(" would fit\n") is some(advice) {
      expect runs("{job} {placement} --tile {advice.cut_last(' ').1 else ""}")
    } else {
      expect not runs("{job} {placement} --tile 1")
      if placements().any(other => runs("{job} {other}")) {
        expect outcome.stderr.contains("--inline") and outcome.stderr.contains("--buffer")
      }
    }
  })
}

test "plans and refusals give the tile in whole grains" with scenarios {
  with_tool(() => {
    blocks = "idle = mean(a by 7)\np = max(a by 4x2)\nq = min(a by 6x3)"
    write_file("f", "input a\n{blocks}\nd = spread(p by 4x2) - spread(q by 6x3)\n")
    expect run_command("plan f 1000x1000 --budget 1MB --tile 13").stdout.starts_with("""
      Inputs of 1000x1000 give an output of 1000x1000, in 2,352 tiles of 24x18.
      The grain is 12x6, so that no tile cuts through a coarse cell.

      """)

    warning = "warning: the output doesn't use `idle`\ntiles:"
    expect run_command("plan f 1000x1000 --budget 339") == refusal(
      3,
      "{warning} a tile of 12x6 needs 340 bytes, but the budget is 339; {no_tile_fits}",
    )
  })
}

test "a refusal gives the aligned tile, and only suggests an aligned one" with scenarios {
  with_tool(() => {
    write_file("f", movement)
    needs = "needs 67,240,000 bytes, but the budget is 67,108,864"
    expect run_command("plan f 40000x30000 --budget 64MiB --tile 300 --align 256")
      == refusal(3, "a tile of 512x512 {needs}; a tile of 256x256 would fit")

    write_file("f", "input a\nb = a + 1\n")
    expect run_command("plan f 100x100 --budget 2047 --align 16") == refusal(
      3,
      "a tile of 16x16 needs 2,048 bytes, but the budget is 2,047; {no_aligned_tile_fits}",
    )
  })
}

test "a grain that's too large is refused, except by whole" with scenarios {
  with_tool(() => {
    coarse = "b = max(a by 30000)\nc = max(b by 30000)\nd = spread(c by 30000)"
    write_file("f", "input a\n{coarse}\ne = spread(d by 30000)\nf = max(e by 7x3)\n")
    write_file("a", "2 5 99\n1 1 9\n. 4 4\n")
    too_large =
      "the grain is more than 1,000,000,000 input cells a side, so the formulas can't be tiled"
    expect run_command("plan f 10 --budget 1KB") == refusal(1, too_large)
    expect run_command("run f a --budget 1KB --inline nothing") == refusal(1, too_large)
    expect run_command("whole f a") == CommandResult { stdout: "99\n" }
  })
}
