import ./parse

test "unused stages are left out, and each input comes just before its first reader" {
  parsed = parse.parse("input a, b, c\nd = b + b\ne = c + d\nf = e\ng = a - d")
  expect parsed.stages.map(stage => stage.name) == ["b", "d", "a", "g"]
  expect parsed.unused == ["c", "e", "f"]
  expect parsed.stages[3].reads.map(read => read.source) == [2, 1]
  expect parsed.stages[0].body == :input(1) and parsed.inputs == ["a", "b", "c"]
}
