// Line endings, byte-order marks, blank lines and comments, none of which changes what a file
// means.
import sim
import server/scenarios { CommandResult, run_command, write_file }
import ../main { refusal, with_tool }

// Adds what an editor or a person might, around lines that mean the same without it.
fn saved_any_way(lines: [Str], blank: Str) -> Text {
  var text: Text = sim.one_of(["", "\u{feff}"])
  for index, line in lines {
    while Sim.below(4) == 0 { text.add(any_comment(blank) + any_line_end()) }
    text.add(line + any_comment(" \t"))
    if index + 1 < lines.size or Sim.below(2) == 0 { text.add(any_line_end()) }
  }

  text
}

fn any_comment(blank: Str) -> Text { sim.one_of(["", blank, "#", " # 7 8", " # b = 5°"]) }

fn any_line_end() -> Text { sim.one_of(["\n", "\r\n", "\r"]) }

test "a carriage return ends a line, and a byte-order mark is skipped" with scenarios {
  (formula_file, grid_file) = each(
    ("input a\nb = a * 2\n", "1 2\r3 4\r"),
    ("input a\nb = a * 2\n", "1 2 # north\r3 4\r"),
    ("input a\nb = a # raw\rc = b * 2\n", "1 2\n3 4\n"),
    ("\u{feff}input a\r\nb = a * 2\r\n", "1 2\n3 4\n"),
  )

  with_tool(() => {
    write_file("f", formula_file)
    write_file("a", grid_file)
    expect run_command("whole f a") == CommandResult { stdout: "2 4\n6 8\n" }
  })
}

test "how the files were saved never changes the answer" (_seed: u32) with scenarios {
  with_tool(() => {
    write_file("f", saved_any_way(["input a", "b = a * 2", "+ 1", "c = b[0, 1]"], blank: " \t"))
    write_file("a", saved_any_way(["1 2", "3 .", "-5 6"], blank: "  "))
    expect run_command("whole f a") == CommandResult { stdout: " 7  .\n-9 13\n .  .\n" }
  })
}

test "a mistake has the same line number with any line ending" with scenarios {
  end = each("\n", "\r\n", "\r")
  with_tool(() => {
    write_file("f", "input a, b\nc = a + b\n")
    write_file("a", "1 2\n3 4\n")
    write_file("g", "input a{end}{end}b = c{end}")
    write_file("ragged", "1 2{end}{end}3{end}")
    expect run_command("whole g a") == refusal(1, "g:3:5: `c` isn't defined above")
    expect run_command("whole f a ragged")
      == refusal(1, "ragged: line 3 has 1 cell, but the first row has 2")
  })
}

test "a real comment may hold anything, and a formula's needs no space" with scenarios {
  with_tool(() => {
    write_file("f", "input a #one date\nb = a + 0\n")
    write_file("a", "# track 15, #N/A removed\n1 2 # good\n#\r\n3 .#\tcloud\n5 6 #")
    expect run_command("whole f a") == CommandResult { stdout: "1 2\n3 .\n5 6\n" }
  })
}

test "a blank line is skipped, even in a grid of one column" with scenarios {
  with_tool(() => {
    write_file("f", "input a\nb = a[0, 1, nearest]\n")
    write_file("a", "1\n\n.\n-30\n")
    expect run_command("run f a --budget 1KB --tile 1")
      == CommandResult { stdout: "  .\n-30\n-30\n" }
  })
}
