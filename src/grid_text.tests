import sim

expect format(parse("# heights\r\n1\t. -30\r\n\r\n+4 5 6  # last row"))
  == "  1   . -30\n  4   5   6\n"

test "a grid that isn't a rectangle of cells is refused" {
  expect parse(" \n# nothing\n") fails BadGrid.empty
  expect parse("1 2\n\n3\n") fails BadGrid.ragged(3, 1, 2)
  expect parse("1 2\n3 4.5\n") fails BadGrid.bad_cell(2, 2)
  expect parse("2147483646 2147483647") fails BadGrid.bad_cell(1, 2)
  expect parse("-2147483646 -2147483647") fails BadGrid.bad_cell(1, 2)
}

test "only a space, a tab or the end of the line makes a # a comment" {
  rest = each("N/A", "#", "# 3", "3", ".", "\u{b}", "\u{c}", "\u{a0}3", "\u{200b}", "é")
  start = each("", " ", "1 ", "1 2", "1 2 ")
  expect parse("1 2\n{start}#{rest}\n") fails BadGrid.bad_comment(2)
  expect parse("1 2\n{start}#{rest} # note") fails BadGrid.bad_comment(2)
}

test "the first false comment is the first complaint, and real ones change nothing" (_seed: u32) {
  var text = "", plain = "", false_lines = List<Int>()
  for line in 1..=Sim.below(6) {
    row: Text = sim.one_of(["", " ", "1 2", "3 . ", "4", "5 6.5"])
    is_false = Sim.below(5) == 0
    comment: Text = if is_false {
      sim.one_of(["#N/A", "#N/A 4", "## 7", "#8 # 9"])
    } else {
      sim.one_of(["", "#", "# 7 8", "#\t#N/A", "# ##"])
    }

    if is_false { false_lines.push(line) }
    text.add("{row}{comment}\n")
    plain.add("{row}\n")
  }

  if false_lines.first() is some(line) {
    expect parse(text) fails BadGrid.bad_comment(line)
  } else {
    expect outcome(text) == outcome(plain)
  }
}

// A sheet of one column has no tabs, and so its empty fields are just blank lines.
test "a spreadsheet is refused, or has each of its cells in its place" (_seed: u32) {
  (width, height) = (2 + Sim.below(2), 1 + Sim.below(3))
  var text = "", numbers = List<(Int, Int)>()
  for y in 0..height {
    var fields = List<Text>()
    is_empty_row = Sim.below(4) == 0
    for x in 0..width {
      if is_empty_row or Sim.below(4) == 0 {
        fields.push(sim.one_of(["", "", "  ", "\u{c}", "\u{a0}"]))
      } else {
        fields.push("{sim.one_of(["", " "])}{10 * y + x}{sim.one_of(["", " "])}")
        numbers.push((x, y))
      }
    }

    text.add("{fields.join("\t")}{sim.one_of(["", "\t", " # 7\t\t8"])}\n")
  }

  grid = parse(text) catch _ {
    expect numbers.size < width * height
    return
  }

  expect grid.region.cell_count() == numbers.size
  for (x, y) in numbers {
    expect grid.region.has(x, y) and grid.at(x, y) == cells.of_int(10 * y + x)
  }
}

test "the first empty field is the complaint, unless there's one about a #" {
  other = each("1 2", "", "3", "4 5.5")
  empty = each("\t", " \t# note", "\t1 2", "1\t \t2", "1\t2\t\t", "1\t\u{c}\t2", "\u{a0}\t")
  expect parse("{other}\n1 2\n{empty}\n\t\n") fails BadGrid.empty_field(3)
  expect parse("{other}\n1 2\n{empty}\n#N/A\n") fails BadGrid.bad_comment(4)
  expect parse(empty) fails BadGrid.empty_field(1)
}

test "one tab may follow a row's last cell, and a comment may have any" {
  end = each("\t", " \t ", "\t#\t\t", "\t # a\t\tb")
  expect outcome("#\t\t\n 1 \t 2{end}\n \n3 .{end}") == "1 2\n3 .\n"
}

fn outcome(text: Str) -> Text {
  grid = parse(text) catch e { return "{e}" }
  format(grid)
}

test "an overflow is never written" {
  var grid = parse("1 2\n3 4\n")
  grid.set(0, 1, :overflow)
  expect format(grid) fails Overflow { x: 0, y: 1 }
}

test "a grid reads back as it was written" (values: [Value?; 6]) {
  var grid = Grid(Shape { width: 3, height: 2 }.region())
  for index, value in values {
    if value is some(number) { grid.set(index % 3, index / 3, :number(number)) }
  }

  back = parse(format(grid))
  expect back.region == grid.region
  for index in 0..6 {
    expect back.at(index % 3, index / 3) == grid.at(index % 3, index / 3)
  }
}
