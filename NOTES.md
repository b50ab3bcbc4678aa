# Notes

## Open question
- Should a blank line between the rows of a grid of one column be refused? A spreadsheet of one column writes an empty field that way, with no tab, so the cells below it move up, against the spirit of rule 11. It can't be told from the blank lines that any grid may have, and the ticket only refuses tabs, so it's still skipped.

## Rules that must always hold
1. Tiling never changes my answer. Tiled output equals whole-grid output cell for cell, including edges and missing values, whatever the tile size and whichever stages are inlined.
2. Every cell that's read from a buffer has already been computed.
3. A tile size is accepted only if its buffers fit my memory budget, and no tile holds more than the estimate said.
4. A masked cell is never used as a measurement, unless my formula fills it in.
5. A number that's too large for a cell is never wrapped, clamped or passed off as missing.
6. The loops that are printed are the loops that are run.
7. A grid file that's accepted has lost no row or cell to a word that only begins with `#`.
8. A blended cell lies between the least and the greatest of the cells that it's made from, and is missing exactly where the spread one is.
9. A tile never cuts through a cell of any stage that the output uses.
10. With `--align`, no chunk of the output is shared by two tiles.
11. In an accepted grid file, no empty field has moved a cell to another row or column.

## Other rules
- A stage is inlined if no tile could read one of its cells twice, or if it only copies a cell. Inlining goes by what a tile of any size could read twice, so "its cells are read more than once" may not be true of the tile that's chosen. A cell that feeds several finer ones is read more than once. A stage that's just a `spread` only copies a cell, and so does one that's just a `blend` by 1. One that reduces resolution is buffered, even if it also spreads or blends. Neither the budget nor `--align` changes these choices, so a tile may be refused where other choices would fit. README.md's first example needs 67 MB for a tile of 512, and 50 MB with `--buffer change`.
- A refusal that has no tile to suggest says that none fits with this choice of inlined stages, and that `--inline` or `--buffer` may change that. With a chunk of more than one cell, it names the alignment and `--align` too, even if nothing would fit without them. It doesn't search the other choices.
- An input is loaded just before the first formula that reads it, and a buffer is freed after the last loop that reads it. The estimate is the most that's held at once, with each buffer at its full size, even on a grid so small that every tile touches an edge. So it can refuse a tile that would have fitted.
- A border is a rectangle around all that's read. A stage that's only read at an offset has a negative border on one side, unless that read uses `nearest`, when its region is stretched to take in the first of its cells under each grain of the tile. The estimate counts all of that, so one cell of `a[1000, 1000, nearest]` needs 4 MB.
- A `nearest` window visits each of its cells, as the printed loops say, so one that's far larger than the grid is slow. One of 60,001x60,001 takes about 8 seconds for each cell that uses it.
- If an `if`'s condition is missing or an overflow, neither branch is evaluated.
- Each side of a tile is rounded up to a multiple of both the grain's and the chunk's, and then cut down to the output, before it's checked against the budget. That multiple has no limit, since the output's whole side cuts nothing. So the largest square that fits may not be square: with a grain of 12x6, one of 13 becomes 24x18.
- A plan states the chunk as it was given, after the grain, even if it's larger than the output or changes no tile. A chunk of 1x1 is the same as none.
- Where the output ends partway through a grain, the last tile's borders are measured from the end of that grain.
- `plan` and `run` refuse a grain of more than a billion input cells a side, ahead of a wrong `--inline` or `--buffer`. `whole` has no tiles, and accepts it.
- In a budget, KB, MB and GB are powers of 1,000, and KiB, MiB and GiB are powers of 1,024.
- A stage or an input that the output doesn't use isn't computed, and gets a warning. An unused input still needs its grid file.
- A file's name has to match another input's exactly, in case too, to get a warning, and that input may be unused. These warnings come once the number of files is right, and before any grid is read.
- The warning about borders compares the buffer in the plan's table with the stage's cells under a tile, both cut down to the stage's grid. The ratio is only rounded down to print it, so one of 10.5 gets a warning that says 10. It may name an input, which can't itself be inlined.
- Warnings go to standard error, and change neither the output nor the exit code.
- An overflow doesn't fail a run if it's in a branch that isn't taken, or if an operator combines it with a missing cell. `and`, `or` and `/` use both sides, so a 0 doesn't hide an overflow, and `is_missing(a) or a < 0` is missing at a gap.
- A command that fails prints nothing on standard output.
- A grid file that's refused for a `#` is refused at the first such line, ahead of any other complaint about its rows or cells. The first empty field comes next, even if it's on an earlier line. Files are checked one at a time, in the order of the command line.
- A field is empty if it holds only what a blank line may, which includes a form feed or a no-break space. A tab on an otherwise blank line, or one that indents a row or a comment, ends an empty field.
- Files are UTF-8, with or without a byte-order mark, and a line ends in LF, CR LF or CR. The last line needs no ending, so a grid that's cut short within its last cell is accepted.
- A formula goes on past blank lines and comments, so the rest of one whose first line is commented out joins the formula above.
- In the printed loops, a stage named like one of their own words or one of Python's keywords, such as `u`, `mean`, `blend` or `lambda`, gets an underscore after it. So does such a word that ends in underscores already.
- An offset, or a side after `by`, is at most 30,000, so that a window's sum and a blend's fit in 64 bits. A file has at most 10,000 terms, nested at most 200 deep, so that it fits on the stack. The formula is one level, and each pair of parentheses, part of an `if` and operand after an operator adds one. No stage's cell can be more than a billion input cells a side.
