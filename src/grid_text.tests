expect format(parse("# heights\r\n1\t. -30\r\n\r\n+4 5 6  # last row"))
  == "  1   . -30\n  4   5   6\n"

test "a grid that isn't a rectangle of cells is refused" {
  expect parse(" \n# nothing\n") fails BadGrid.empty
  expect parse("1 2\n\n3\n") fails BadGrid.ragged(3, 1, 2)
  expect parse("1 2\n3 4.5\n") fails BadGrid.bad_cell(2, 2)
  expect parse("2147483646 2147483647") fails BadGrid.bad_cell(1, 2)
  expect parse("-2147483646 -2147483647") fails BadGrid.bad_cell(1, 2)
}

test "an overflow is never written" {
  var grid = parse("1 2\n3 4\n")
  grid.set(0, 1, :overflow)
  expect format(grid) fails Overflow { x: 0, y: 1 }
}

test "a grid reads back as it was written" (values: [Value?; 6]) {
  var grid = Grid(Shape { width: 3, height: 2 }.region())
  for index, value in values {
    if value is some(number) { grid.set(index % 3, index / 3, :number(number)) }
  }

  back = parse(format(grid))
  expect back.region == grid.region
  for index in 0..6 {
    expect back.at(index % 3, index / 3) == grid.at(index % 3, index / 3)
  }
}
