# Notes

## Rules that must always hold
1. Tiling never changes my answer. Tiled output equals whole-grid output cell for cell, including edges and missing values, whatever the tile size and whichever stages are inlined.
2. Every cell that's read from a buffer has already been computed.
3. A tile size is accepted only if its buffers fit my memory budget, and no tile holds more than the estimate said.
4. A masked cell is never used as a measurement, unless my formula fills it in.
5. A number that's too large for a cell is never wrapped, clamped or passed off as missing.
6. The loops that are printed are the loops that are run.
7. A grid file that's accepted has lost no row or cell to a word that only begins with `#`.
8. A blended cell lies between the least and the greatest of the cells that it's made from, and is missing exactly where the spread one is.
9. A tile never cuts through a cell of any stage that the output uses.
10. With `--align`, no chunk of the output is shared by two tiles.
11. Where tabs separate the fields of an accepted grid file, no empty field has moved a cell to another row or column.

## Other rules
These are the ones that neither SPEC.md nor README.md gives.

### Files
- **Encoding.** Files are UTF-8, with or without a byte-order mark, and a line ends in LF, CR LF or CR. The last line needs no ending, so a grid that's cut short within its last cell is accepted.
- **Long formulas.** A formula goes on past blank lines and comments, so the rest of one whose first line is commented out joins the formula above.
- **Limits on formulas.** An offset, or a side after `by`, is at most 30,000, so that a window's sum and a blend's fit in 64 bits. A file has at most 10,000 terms, nested at most 200 deep, so that it fits on the stack. The formula is one level, and each pair of parentheses, part of an `if` and operand after an operator adds one. No stage's cell can be more than a billion input cells a side.
- **Refused grid files.** Files are checked one at a time, in the order of the command line. The complaint is about the first line with a `#` that starts no comment, or else about the first empty field, ahead of any other about rows or cells. A field is empty if it holds only what a blank line may, which includes a form feed or a no-break space. A tab on an otherwise blank line, or one that indents a row or a comment, ends an empty field.

### Computing
- **Unused stages.** A stage or an input that the output doesn't use isn't computed. An unused input still needs its grid file.
- **Overflows.** An overflow doesn't fail a run if it's in a branch that isn't taken, or if an operator combines it with a missing cell. `and`, `or` and `/` use both sides, so a 0 doesn't hide an overflow.
- **Time.** If an `if`'s condition is missing or an overflow, neither branch is evaluated. A `nearest` window visits each of its cells, as the printed loops say, so one that's far larger than the grid is slow. One of 60,001x60,001 takes about 8 seconds for each cell that uses it.

### Planning
- **Inlining.** A cell that feeds several finer ones counts as read more than once. A stage that's just a `spread`, or just a `blend` by 1, counts as a copy. One that reduces resolution is buffered, even if it also spreads or blends.
- **Borders.** A border is a rectangle around all that's read. A stage that's only read at an offset has a negative border on one side, unless that read uses `nearest`, when its region is stretched to take in the first of its cells under each grain of the tile. So one cell of `a[1000, 1000, nearest]` needs 4 MB. Where the output ends partway through a grain, the last tile's borders are measured from the end of that grain.
- **The estimate.** An input is loaded just before the first formula that reads it, and a buffer is freed after the last loop that reads it. The estimate is the most that's held at once, with each buffer at its full size, even on a grid so small that every tile touches an edge. So it can refuse a tile that would have fitted.
- **Units.** In a budget, KB, MB and GB are powers of 1,000, and KiB, MiB and GiB are powers of 1,024.
- **Rounding.** The multiple of grain and chunk that a side is rounded up to has no limit, since the output's whole side cuts nothing. Each side is rounded by itself, so the largest square that fits may not be square: with a grain of 12x6, one of 13 becomes 24x18. A plan states a chunk of more than one cell as it was given, after the grain, even if it's larger than the output or changes no tile.

### Messages
- **Refusals.** A command that fails prints nothing on standard output. A grain that's too large is refused ahead of a wrong `--inline` or `--buffer`, but `whole` has no tiles, and accepts it. A refusal that has no tile to suggest says that none fits with this choice of inlined stages, and that `--inline` or `--buffer` may change that. With a chunk of more than one cell, it names the alignment and `--align` too, even if nothing would fit without them. It doesn't search the other choices.
- **Warnings.** They go to standard error, and change neither the output nor the exit code.
  - Each unused stage or input gets one.
  - A file's name has to match another input's exactly, in case too, to get one, and that input may be unused. These come once the number of files is right, and before any grid is read.
  - The one about borders compares the buffer in the plan's table with the stage's cells under a tile, both cut down to the stage's grid. The ratio is only rounded down to print it, so one of 10.5 gets a warning that says 10. It may name an input, which can't itself be inlined.
