import ./layouts { layout_of, shape }

const input_shape = shape(100, 40)

fn code_of(formula: Str) -> Text {
  stage_code(layout_of("k = -2\nb = {formula}", input_shape), 1)
}

test "each buffer is filled over its region, and freed after its last reader" {
  layout = layout_of("b = a * 2\nc = sum(b by 2)\nd = c[-1, 0] - c", input_shape)
  expect print(Plan(layout, shape(10, 8), 3000)) == """
    def b(x, y): return a[x, y] * 2  # inlined

    for y0, y1 in tiles(20, 8):
      for x0, x1 in tiles(50, 10):
        a = buffer(22, 16)
        for y in clip(2*y0, 2*y1, 40):
          for x in clip(2*x0 - 2, 2*x1, 100):
            a[x, y] = load("a", x, y)
        c = buffer(11, 8)
        for y in clip(y0, y1, 20):
          for x in clip(x0 - 1, x1, 50):
            c[x, y] = sum(b(u, v) for v in clip(2*y, 2*y + 2, 40) for u in clip(2*x, 2*x + 2, 100))
        del a
        d = buffer(10, 8)
        for y in clip(y0, y1, 20):
          for x in clip(x0, x1, 50):
            d[x, y] = (c[x - 1, y] if x - 1 >= 0 else missing) - c[x, y]
        del c
        store(d)
        del d

    """
}

test "with a grain, the loops over tiles count grains" {
  layout = layout_of("b = sum(a by 3x1)\nc = spread(b by 3x1)\nd = c[-1, 0]", input_shape)
  expect print(Plan(layout, shape(10, 8), 3000)) == """
    def c(x, y): return b[x // 3, y]  # inlined

    # x0, x1, y0 and y1 count grains of 3x1.
    for y0, y1 in tiles(40, 8):
      for x0, x1 in tiles(34, 4):
        a = buffer(15, 8)
        for y in clip(y0, y1, 40):
          for x in clip(3*x0 - 3, 3*x1, 100):
            a[x, y] = load("a", x, y)
        b = buffer(5, 8)
        for y in clip(y0, y1, 40):
          for x in clip(x0 - 1, x1, 34):
            b[x, y] = sum(a[u, v] for v in clip(y, y + 1, 40) for u in clip(3*x, 3*x + 3, 100))
        del a
        d = buffer(12, 8)
        for y in clip(y0, y1, 40):
          for x in clip(3*x0, 3*x1, 100):
            d[x, y] = c(x - 1, y) if x - 1 >= 0 else missing
        del b
        store(d)
        del d

    """
}

test "a read says what it does at the edge" {
  expect code_of("a[2, -1]") == "a[x + 2, y - 1] if x + 2 < 100 and y - 1 >= 0 else missing"
  expect code_of("a[0, 3, nearest]") == "a[x, nearest(y + 3, 40)]"
  expect code_of("min(a[-1..1, 0, nearest])")
    == "min(a[nearest(u, 100), nearest(v, 40)] for v in range(y, y + 1) for u in range(x - 1, x + 2))"
}

test "a blend shows the coarse cells that it reads" {
  (vs, us) = ("clip(y, y + 1, 40)", "clip((x - 2) // 4, (x + 2) // 4 + 1, 25)")
  expect stage_code(layout_of("blend = sum(a by 4x1)\nc = blend(blend by 4x1)", input_shape), 2)
    == "blend(x, y, 4, 1, \{(u, v): blend_[u, v] for v in {vs} for u in {us}})"
}

test "parentheses are kept where they matter" {
  expect code_of("((a + 1)) * k - (3 - 4) + (5 * 6)") == "(a[x, y] + 1) * -2 - (3 - 4) + 5 * 6"
  expect code_of("(a < 1) == (not 2 or 3)") == "(a[x, y] < 1) == (not 2 or 3)"
  expect code_of("-(a + 1) + least(abs(1), fill(2, 3))")
    == "-(a[x, y] + 1) + least(abs(1), fill(2, 3))"
  expect code_of("if a then (if 1 then 2 else 3) else 4") == "(2 if 1 else 3) if a[x, y] else 4"
}

test "a stage's name can't be mistaken for a coordinate or for another stage" {
  expect stage_code(layout_of("x = a + 1\nx_ = a + 2\nb = x - x_", input_shape), 3)
    == "x_(x, y) - x__(x, y)"
}

test "a stage's name can't be one of Python's keywords" {
  layout =
    layout_of("lambda = a + 1\nclass = a + 2\nNone = a + 3\nb = lambda - class * None", input_shape)
  expect stage_code(layout, 4) == "lambda_(x, y) - class_(x, y) * None_(x, y)"
}

test printed_name {
  "lambdas"   => "lambdas"
  "lambda__"  => "lambda___"
  "_x"        => "_x"
  "__debug_"  => "__debug_"
  "__debug__" => "__debug___"
}
