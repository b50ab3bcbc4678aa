import sim
import ./grid_text
import ./parse
import ./schedule { Overrides }

fn expect_same_as_whole(formulas: Str, inputs: Inputs, tile: Shape, overrides: Overrides) {
  program = parse.parse(formulas)
  tiled = run(Plan(Layout(program, inputs.shape, overrides), tile, 1 << 30), inputs)
  expected = whole.run(program, inputs)
  expect tiled.region == expected.region
  for y in 0..tiled.region.rows.end {
    for x in 0..tiled.region.columns.end { expect tiled.at(x, y) == expected.at(x, y) }
  }
}

test "every tile size and every placement gives the whole grid's answer" {
  formulas = """
    input a
    b = if a > 1 then a * 3 - a[1, -1, nearest] else missing
    c = mean(b[-1..1, -1..2])
    d = sum(c by 2x1) + count(b by 2x1)
    e = fill(d[-2, 1], 1000) - max(d[0..1, -1..1, nearest])
    """

  grid =
    grid_text.parse("5 8 . 1 9 2 7\n3 . . 6 4 0 8\n9 2 7 . 3 5 1\n4 6 1 8 . 9 3\n7 3 5 2 6 . 4")
  var overrides = Overrides {}
  for name in ["b", "c", "d"] {
    if each(true, false) { overrides.inlined.push(name) } else { overrides.buffered.push(name) }
  }

  for width in 1..=4 {
    for height in 1..=5 {
      inputs = Inputs { shape: grid.region.shape(), grids: [grid] }
      expect_same_as_whole(formulas, inputs, Shape { width, height }, overrides)
    }
  }
}

test "the last tile has all that it reads, though it ends partway through a grain" {
  shifted = "c[{each(-9..=9)}, 0{each("", ", nearest")}]"
  formulas = "input a\nb = sum(a by 4x1)\nc = spread(b by 4x1)\nd = {shifted}"
  grid = grid_text.parse("1 2 3 4 5 6 7 8 9 10 11")
  inputs = Inputs { shape: grid.region.shape(), grids: [grid] }
  for width in [1, 5, 11] {
    expect_same_as_whole(formulas, inputs, Shape { width, height: 1 }, Overrides {})
  }
}

fn any_offsets(width: Int) -> Text {
  low = if Sim.below(8) == 0 { Sim.below(25) - 12 } else { Sim.below(5) - 2 }
  "{low}..{low + Sim.below(width)}"
}

fn any_read(names: [Text]) -> Text {
  name = sim.one_of(names)
  edge = sim.one_of(["", ", nearest"])
  match Sim.below(3) {
    0 => name
    1 => "{name}[{any_offsets(1)}, {any_offsets(1)}{edge}]"
    else => "{sim.one_of(cells.Reducer.all).name}({name}[{any_offsets(3)}, {any_offsets(3)}{edge}])"
  }
}

fn any_formula(names: [Text]) -> Text {
  (a, b) = (any_read(names), any_read(names))
  sim.one_of([a, "{a} - {b}", "{a} * {b}", "fill({a}, {b})", "if {a} > 0 then {b} else -1"])
}

fn any_refinement() -> Text { sim.one_of(["spread", "blend"]) }

fn any_divisor(number: Int) -> Int {
  sim.one_of(List.filled_by(number, index => index + 1).filter(each => number % each == 0))
}

// Each formula reads the stages since the last change of scale.
fn any_formulas() -> Text {
  var formulas = "input a, b\n", names: List<Text> = ["a", "b"]
  var scale_x = 1, scale_y = 1
  for index in 0..=Sim.below(8) {
    if scale_x * scale_y > 1 and Sim.below(3) == 0 {
      (width, height) = (any_divisor(scale_x), any_divisor(scale_y))
      (scale_x, scale_y) = (scale_x / width, scale_y / height)
      sides = "by {width}x{height}"
      formulas.add("s{index} = {any_refinement()}({names[names.size - 1]} {sides})")
      formulas.add(" - 2 * {any_refinement()}({sim.one_of(names)} {sides})\n")
      names.clear()
      if scale_x * scale_y == 1 { names.push("a") }
    } else if Sim.below(4) == 0 {
      (width, height) = (1 + Sim.below(3), 1 + Sim.below(3))
      (scale_x, scale_y) = (scale_x * width, scale_y * height)
      block = "by {width}x{height}"
      formulas.add("s{index} = sum({names[names.size - 1]} {block})")
      formulas.add(" + count({sim.one_of(names)} {block})\n")
      names.clear()
    } else {
      formulas.add("s{index} = {any_formula(names)}\n")
    }

    names.push("s{index}")
  }

  formulas
}

fn any_grid(shape: Shape) -> Grid {
  var grid = Grid(shape.region())
  for y in 0..shape.height {
    for x in 0..shape.width {
      if Sim.below(6) > 0 { grid.set(x, y, cells.of_int(Sim.below(1000) - 500)) }
    }
  }

  grid
}

test "random programs give the whole grid's answer" (_seed: u32) {
  formulas = any_formulas()
  shape = Shape { width: 1 + Sim.below(14), height: 1 + Sim.below(14) }
  tile = Shape { width: 1 + Sim.below(4), height: 1 + Sim.below(4) }
  stages = parse.parse(formulas).stages
  var overrides = Overrides {}
  for stage in stages[..stages.size - 1] {
    choice = Sim.below(4)
    if choice == 0 { overrides.buffered.push(stage.name) }
    if choice == 1 and stage.body is :formula(_) { overrides.inlined.push(stage.name) }
  }

  trace(formulas)
  inputs = Inputs { shape, grids: [any_grid(shape), any_grid(shape)] }
  expect_same_as_whole(formulas, inputs, tile, overrides)
}

// A formula that has `unwanted` only where no cell's value calls for it, and is only missing where
// `a` is. No cell of `a` may be 0, and `a * huge` has to be missing or an overflow.
fn any_sparing(unwanted: Str, depth: Int) -> Text {
  if depth == 0 { return "a" }
  inner = "({any_sparing(unwanted, depth - 1)})"
  sim.one_of([
    "if a then {inner} else {unwanted}",
    "if a - a then {unwanted} else {inner}",
    "if a > 0 then (if a < 0 then {unwanted} else 7) else (if a < 0 then {inner} else {unwanted})",
    "fill(if missing then {unwanted} else {unwanted}, {inner})",
    "fill({inner} + fill(a, 0), if is_missing(a) then 1 else {unwanted})",
    "fill(fill({inner}, 0), {unwanted})",
    "{inner} + fill(missing * (if a * huge then {unwanted} else {unwanted}), 1)",
    "{inner} + fill(missing * fill(fill(a, 2) * huge, {unwanted}), 1)",
    "abs(-{inner})",
  ])
}

test "no time is spent on a part of a formula that a cell doesn't use" (_seed: u32) {
  // One cell of this window takes more steps than a test may.
  costly = "sum(a[-30000..30000, -30000..30000, nearest])"
  formula = any_sparing("UNWANTED", 1 + Sim.below(3))
  reader: Text = sim.one_of(["b", "sum(b[-1..1, 0])", "max(b by 2)"])
  stages = "input a\nhuge = 2147483646\nc = {costly}\nb = {formula}\nout = {reader}"
  grid = grid_text.parse("5 -8 .\n. 2 -3")
  inputs = Inputs { shape: grid.region.shape(), grids: [grid] }
  expected = grid_text.format(whole.run(parse.parse(stages.replace("UNWANTED", "0")), inputs))

  direct = parse.parse(stages.replace("UNWANTED", costly))
  expect grid_text.format(whole.run(direct, inputs)) == expected

  // With tiles, a stage that's inlined is spared too.
  through_stage = parse.parse(stages.replace("UNWANTED", "c"))
  for program in [direct, through_stage] {
    names = program.stages.map(stage => stage.name)
    var overrides = Overrides { inlined: names.filter(name => name == "c") }
    if Sim.below(2) == 0 { overrides.inlined.push("b") } else { overrides.buffered.push("b") }
    plan = Plan(Layout(program, inputs.shape, overrides), Shape { width: 2, height: 1 }, 1 << 30)
    expect grid_text.format(run(plan, inputs)) == expected
  }
}
