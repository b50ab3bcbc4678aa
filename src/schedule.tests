import ./parse

fn decided(formulas: Str, overrides: Overrides = Overrides {}) -> List<Slot> {
  decide(parse.parse("input a\n{formulas}"), overrides)
}

// The placements of the stages between the input and the output.
fn placed(formulas: Str, overrides: Overrides = Overrides {}) -> List<Placement> {
  all = decided(formulas, overrides).map(slot => slot.placement)
  expect all.first() == :input and all.last() == :output
  copy all[1..all.size - 1]
}

test "a stage is inlined unless that would repeat its work" {
  expect placed("b = a + 1\nc = b[3, 0] * 2") == [:read_once]
  expect placed("b = a + 1\nc = mean(b by 4)") == [:read_once]
  expect placed("b = a + 1\nc = b * b") == [:reread]
  expect placed("b = a + 1\nc = mean(b[0, 0..1])") == [:reread]
  expect placed("b = a + 1\nc = b[3, 0, nearest]") == [:reread]
  expect placed("b = a + 1\nc = b * 2\nd = b + c") == [:reread, :read_once]
}

test "a copy is inlined, and a reduction is buffered" {
  expect placed("b = a + 1\nc = b[1, 0]\nd = c * c") == [:reread, :plain_copy]
  expect placed("b = mean(a by 2)\nc = b + 1") == [:reduction]
}

test "a cell that feeds several finer ones is read more than once, and a spread is a copy" {
  coarse = "b = sum(a by 2)\nc = b + 1"
  expect placed("{coarse}\nd = spread(c by {each("2", "1x2", "2x1")})") == [:reduction, :reread]
  expect placed("{coarse}\nd = spread(c by 1)") == [:reduction, :read_once]
  expect placed("{coarse}\nd = spread(c by 2)\ne = d * d") == [:reduction, :reread, :plain_copy]
  expect placed("{coarse}\nd = spread(c by 2) + 1\ne = d * d") == [:reduction, :reread, :reread]
}

test "a blend is more than a copy, unless it's by 1" {
  coarse = "b = sum(a by 2)\nc = b + 1"
  expect placed("{coarse}\nd = blend(c by 2)\ne = d * d") == [:reduction, :reread, :reread]
  expect placed("{coarse}\nd = blend(c by 2)\ne = d + 1") == [:reduction, :reread, :read_once]
  expect placed("{coarse}\nd = blend(c by 1)\ne = d + 1") == [:reduction, :read_once, :plain_copy]
}

test "an override also changes how often earlier stages are read" {
  formulas = "b = a + 1\nc = b * 2\nd = sum(c[-1..1, 0])"
  expect placed(formulas) == [:read_once, :reread]
  expect placed(formulas, Overrides { inlined: ["c"] }) == [:reread, :chosen_inline]
  expect placed(formulas, Overrides { buffered: ["b"] }) == [:chosen_buffer, :reread]
}

test "an override that can't be met is refused" {
  formulas = "b = a + 1\nc = b * 2"
  expect decided(formulas, Overrides { buffered: ["z"] }) fails BadOverride.unknown("z")
  expect decided(formulas, Overrides { inlined: [each("a", "c")] }) fails BadOverride.needs_buffer(
    _
  )
  expect decided(formulas, Overrides {
    inlined: ["b"],
    buffered: ["b"],
  }) fails BadOverride.contradicted("b")
}

test "a buffer lasts until the last loop that reads it, even through an inlined stage" {
  expect decided("b = a + 1\nc = b * b\nd = c * c").map(slot => slot.last_use) == [1, 2, 3, 3]
  expect decided("b = a + 1\nc = a - 1\nd = b + c * c").map(slot => slot.last_use) == [3, 3, 3, 3]
}
