# tiles

`tiles` is a command for people who compute on grids that are too large to hold several copies of in memory, such as satellite measurements of ground movement. You write a formula for each *stage* of the work, and it compiles them into loops that make the output one *tile*, or rectangle, at a time, within your memory budget.

It prints those loops and their memory estimate for grids of up to a billion cells a side, and runs them on small integer grids. It's proved that tiling never changes the answer, and that a tile's buffers stay within the budget. Parsing your formulas and writing out a plan's text are only tested. [The last section](#whats-proved-and-whats-tested) has the full list.

## A first run
From the project's folder, build the program, and run it on the three sample grids. It prints the output grid, where a dot is a missing cell.

    $ stet build -o tmp/tiles
    $ tmp/tiles run examples/movement.tiles examples/before.grid examples/after.grid examples/quality.grid --budget 1KB
    -11 -24 -17   .   .
    -24 -50 -32  -5  -1
    -15 -32 -20  -4   1

The formulas are in examples/movement.tiles. They subtract two dates, mask bad cells, smooth, and reduce the resolution.

    input before, after, quality

    min_quality = 3

    change = after - before
    good = if quality >= min_quality then change else missing
    smooth = mean(good[-1..1, -1..1])
    coarse = mean(smooth by 4)

`run` takes a grid file for each input, **in the order that they're declared**. To compare its answer with one that's computed without tiles, use `whole`, which takes the same files and no options.

## Planning a large job
`plan` needs only the size of the inputs. It works backward from a tile of the output to the region that each stage needs, which has an extra *border* if neighboring cells are read. Then it either gives the stage a *buffer*, which holds that region, or *inlines* it, so that its cells are computed where they're read. It chooses the largest square tile whose buffers fit the budget.

    $ tmp/tiles plan examples/movement.tiles 40000x30000 --budget 64MiB
    Inputs of 40000x30000 give an output of 10000x7500, in 300 tiles of 511x511.

    Stage    Grid         Left  Right  Top  Bottom  Buffer          Bytes  Because
    after    40000x30000     1      1    1       1  2046x2046  16,744,464  it's an input
    before   40000x30000     1      1    1       1  2046x2046  16,744,464  it's an input
    change   40000x30000     1      1    1       1  inlined                its cells are read only once
    quality  40000x30000     1      1    1       1  2046x2046  16,744,464  it's an input
    good     40000x30000     1      1    1       1  2046x2046  16,744,464  its cells are read more than once
    smooth   40000x30000     0      0    0       0  inlined                its cells are read only once
    coarse   10000x7500      0      0    0       0  511x511     1,044,484  it's the output

    Memory: at most 66,977,856 bytes, of a budget of 67,108,864.
    The peak is when a tile holds after, before, quality, good.

    def change(x, y): return after[x, y] - before[x, y]  # inlined
    ...
    for y0, y1 in tiles(7500, 511):
      for x0, x1 in tiles(10000, 511):
        ...
        good = buffer(2046, 2046)
        for y in clip(4*y0 - 1, 4*y1 + 1, 30000):
          for x in clip(4*x0 - 1, 4*x1 + 1, 40000):
            good[x, y] = change(x, y) if quality[x, y] >= 3 else missing
        del after, before, quality
        ...

You can also ask for a tile size, which is only accepted if it fits.

    $ tmp/tiles plan examples/movement.tiles 40000x30000 --budget 64MiB --tile 512
    tiles: a tile of 512x512 needs 67,240,000 bytes, but the budget is 67,108,864; a tile of 511x511 would fit

## Formulas
A file has `input` lines and `name = formula` lines. A formula may use the names above it and go on over several lines, and the last one is the output. One that reads no grid is a constant. `#` starts a comment.

| Write | For |
|-|-|
| `a` | The cell of `a` at the same place. |
| `a[2, -1]` | The cell two to the right and one up. Past the edge, it's missing. |
| `a[2, -1, nearest]` | The same, but past the edge it's the nearest cell of the grid. Windows take `nearest` too. |
| `mean(a[-1..1, -2..2])` | A window, here 3 wide and 5 high. There are also `sum`, `min`, `max` and `count`. |
| `mean(a by 4)`, `max(a by 4x2)` | One cell for each block, with the same five functions. A partial block at an edge counts. A formula can't mix resolutions. |
| `spread(c by 4)`, `blend(c by 4x2)` | Cells that are that much finer, copied or interpolated from those of `c`. |
| `+ - * /`, `abs(a)`, `least(a, b)`, `greatest(a, b)` | Arithmetic. `/` rounds toward zero, and dividing by zero gives a missing cell. |
| `== != < <= > >=`, `and`, `or`, `not` | 1 or 0. Any number but 0 is true. |
| `if c then a else b` | Missing if `c` is. |
| `missing`, `is_missing(a)`, `fill(a, b)` | A missing cell, a test for one, and `a` with `b` in its gaps. |

The five functions need a window or a block, so `mean(a)` is a mistake, even in a stage that the output doesn't use. One cell is allowed if it's spelled out, as in `mean(a[0, 0])` or `sum(a by 1)`.

From the loosest to the tightest, operators bind in this order: `if`, `or`, `and`, `not`, comparisons, `+ -`, `* /`, and a minus sign. A `not` or an `if` that comes straight after a tighter operator needs parentheses, even in a stage that the output doesn't use. So write `a * (not m)` and `a or (if m then 2 else 3)`, though `and not`, `not not` and `else if` need none.

Arithmetic, comparisons and logic on a missing cell are missing. Windows and blocks skip missing cells, so smoothing gives a masked cell its neighbors' mean. If no cell is present they're missing, and `count` is 0. `mean` rounds halves away from zero.

Even `or` is missing if either side is. So `if is_missing(a) or a < 0 then 0 else a` leaves the gaps missing, and turns `5 . -1` into `5 . 0`. To fill them too, write `if fill(a < 0, 1) then 0 else a`, which gives `5 0 0`.

A cell spends no time on a branch that it doesn't take, or on a `fill`'s second part unless the first is missing. But a stage that has a buffer is computed in full, as is every used stage in `whole`. So a large window that few cells need is best written inside the branch.

Cells go from -2,147,483,646 to 2,147,483,646. If an output cell depends on a number outside that range, the run fails and names the cell.

## Grid files
A grid file has a line for each row, with spaces between the cells and `.` for a missing one. All inputs have the same size. Blank lines are skipped in every grid. The first `#` on a line starts a comment if a space, a tab or the end of the line follows it. Otherwise, as in a spreadsheet's `#N/A`, the file is refused.

Tabs may separate cells too, but an empty field isn't a missing cell. Outside comments, a tab with nothing but spaces between it and the previous tab, or its line's start, refuses the file. One tab may follow a row's last cell. This only protects fields that tabs separate. A spreadsheet of one column has no tabs, so an empty field there is a blank line. It's skipped, and the cells below it move up.

`run` and `whole` warn of a file whose name, less its folders and its last extension, is that of an input other than its own. That happens to after.grid if `*.grid` puts it first.

## From coarse cells back to fine ones
examples/local.tiles subtracts a broad trend from every cell.

    input before, after

    change = after - before
    regional = mean(change by 100)
    local = change - blend(regional by 100)

`spread` and `blend` need `by`, and each cell of the result has to be a whole number of input cells, so what was reduced by 4 can't be spread by 3. The result has the size of any other grid at its resolution. Both words are free as names.
- `spread` gives each fine cell its own coarse cell, the one that it lies in.
- `blend` interpolates. Along an axis with side k, a coarse cell weighs k less the distance, in fine cells, between its center and the fine cell's, and is only read if that's positive. A partial block has the center of a full one. The two axes' weights are multiplied. Cells that are missing or past the edge are skipped, and the weighted mean of the rest is rounded once, halves away from zero.
- A blend is missing if its own cell is. Otherwise, an overflow in any cell that it reads makes it one.

A tile never cuts through a coarse cell, so it's made of whole *grains*. The grain is the smallest rectangle of output cells that's also a whole number of cells of every stage that the output uses. It's 100x100 here, and 12x6 if blocks of 4x2 and of 6x3 are both brought back to input cells. A plan states it unless it's 1x1, and `plan` and `run` refuse one of more than a billion input cells a side.

    $ tmp/tiles plan examples/local.tiles 40000x30000 --budget 64MiB --tile 2101
    tiles: a tile of 2200x2200 needs 69,120,000 bytes, but the budget is 67,108,864; a tile of 2100x2100 would fit

## Lining tiles up with chunks
Large outputs are often stored in compressed chunks, counted from the top left, and a chunk that two tiles share has to be unpacked and written again. With `--align`, each side of a tile is rounded up to a multiple of the chunk's, and then cut down to the output. So with `--align 256`, `--tile 300` is 512x512.

    $ tmp/tiles plan examples/movement.tiles 40000x30000 --budget 64MiB --align 128
    Inputs of 40000x30000 give an output of 10000x7500, in 540 tiles of 384x384.
    Tiles are aligned to 128x128.
    ...

A tile is still whole grains, so its side is a multiple of both the grain's and the chunk's. That can be far larger than either: examples/local.tiles has a grain of 100x100, so its smallest tile with `--align 256` is 6400x6400.

## Choosing which stages are inlined
By default, a stage is inlined if it only copies a cell, or if no tile could read one of its cells twice, unless it reduces resolution. `--inline` and `--buffer` override that choice. Inlining a stage that a window reads saves its buffer, and repeats its work.

Neither the budget nor `--align` steers what's inlined, so a tile may be refused where other choices would fit. At 40000x30000, examples/movement.tiles needs 67 MB for a tile of 512, but 50 MB with `--buffer change`.

The default goes by what a tile of any size could read twice, so a plan's "its cells are read more than once" may not be true of the tile that's chosen. For example, `s` has a buffer in `out = s - s[350, 350]`, even with tiles of 10x10, each of which then fills 360x360 cells of it.

If an accepted tile gives a buffer more than 10 times the cells that it would have with no borders, `plan` and `run` warn before computing anything. The warning names the last such stage in the plan's table.

    tiles: warning: borders make the buffer of `s` 1,296 times as large; a larger tile or --inline may be faster

## Options and exit codes
`plan` and `run` take these options.

| Option | Meaning |
|-|-|
| `--budget BYTES` | This is required. It covers one tile's buffers, at 4 bytes a cell. `run` also holds the whole input and output grids and their text, outside the budget. |
| `--tile WxH` | This is the tile's size in output cells, or one number for a square. Each side is rounded up to whole grains and chunks, and then cut down to the output, before it's checked against the budget. The default is the largest square that fits when treated so. |
| `--align WxH` | This is the size of the stored output's chunks, in output cells, or one number for a square. No chunk is shared by two tiles. `--align 1` is the same as leaving it out. |
| `--inline STAGE`, `--buffer STAGE` | These inline a stage, or give it a buffer. |

The program exits with 1 for a mistake in a file, an overflow or a grain that's too large. It exits with 2 for a wrong command line or a file that can't be read, and with 3 if the tile doesn't fit.

## Reading a plan
Left, Right, Top and Bottom are the extra border that a stage needs around the tile, in its own cells. The loops are pseudocode in Python's syntax, whose operators treat cells as formulas do.
- `tiles(side, step)` gives each tile's start and end, counted in grains. Ends aren't included.
- `clip(start, end, side)` is the part of a range that's on the grid, and `nearest(at, side)` is the closest coordinate that is.
- `buffer(width, height)` is indexed by the coordinates of the stage's whole grid, and `del` frees it.
- `//` divides a coordinate and rounds down, so `c[x // 4, y // 4]` is a spread.
- `blend(x, y, width, height, cells)` is the blend at a fine cell, with those sides, of the coarse cells that it reads, which are keyed by their coordinates.
- `fill(a, b)` only evaluates `b` if `a` is missing, unlike a function of Python's.
- `load` reads a cell of an input, and `store` writes a tile of the output.

## What's proved, and what's tested
The proofs hold for every program, grid, tile size and choice of inlining. They cover each run that finishes, and say nothing of how long it takes. They start from the formulas as the parser read them. What a formula means is defined apart from the code that runs it, in src/meaning.stet and src/arithmetic.stet.

**The answer.** These are proved:
- Tiled output equals whole-grid output cell for cell, including edges and missing values.
- If `run` or `whole` succeeds, it has printed the grid that the formulas define, each cell in its place. Leaving out unused stages and loading inputs late doesn't change that grid.
- Every operator, and each of `mean`, `sum`, `min`, `max`, `count`, `spread` and `blend`, gives the value that's described above.
- A blended cell lies between the least and the greatest of the cells that it's made from, and is missing exactly where the spread one is. If it isn't missing and it reads an overflow, it's an overflow too.
- Every cell that's read from a buffer has already been computed.
- Arithmetic, comparisons and logic on a missing cell are missing, and so is an `if` whose condition is. A missing cell has no effect on a window, and `fill` changes only missing cells.
- A number that's too large for a cell becomes an overflow. An operator only ignores an overflow if the result would be the same for any number in its place, and a window never ignores one. An overflow in the output always fails the run, which then prints nothing on standard output.
- In a grid file that's accepted, the rows are its lines in order, less only comments and blank lines, and each cell is what its word says. So nothing is lost to a word that only begins with `#`. The grids keep the order of their files on the command line.
- Outside its comments, a grid file that's accepted has no tab that ends an empty field.

These are only tested:
- Parsing formulas. That includes the order of operators, where parentheses are needed, which grid a name refers to, which cells a window or a block covers, and telling `spread` from `blend`.
- Getting a file's text to its parser, with its line endings evened out.
- The warning about a file that's named after another input.
- That a valid file is accepted, and which mistake is reported in one that isn't.

**Tiles and memory.** Here a tile is *rounded* when each side has gone up to the next multiple of both the grain's and the chunk's, and has then been cut down to the output. It *fits* if its estimate is within the budget. These are proved:
- The grain is the one that's described above, and is refused only when it's over the limit. Each tile that's run is whole grains, cut off only at the output's edge.
- With `--align`, a tile that's run has all of each chunk of the output that it touches.
- The cells in a tile's buffers never take more than the estimate, which is within the budget.
- A requested tile is rounded, and then accepted if it fits and refused if it doesn't.
- With no `--tile`, the tile is the largest square that fits once it's rounded. The job is only over budget if no rounded tile of any shape fits.
- A refusal has the tile's true estimate, and the tile that it suggests is the largest square that fits once it's rounded.
- A full tile takes exactly the estimate, unless it or one of its borders is cut off by an edge. Then it may take less, and on a small grid that may be true of every tile.
- No buffer could be freed after an earlier loop, and no border could be narrower and still take in what's read. For a read with `nearest`, a buffer also has to reach back to the tile itself, which can make it much larger.
- The plan that's run or printed has the budget, the chunk and the rounded tile that were asked for, and follows `--inline` and `--buffer`. `plan` prints the table and the loops of one plan, for the size that it was given.

The estimate may not be the least memory that the job could take. A tile that's refused may fit with other stages inlined, or with the formulas in another order. The budget covers the buffers' cells and nothing else.

These are only tested:
- Which stages are inlined by default, and that an input is loaded no sooner than the first formula that reads it.
- Parsing the command line, and that the command accepts every job that the rules above accept. Those rules are proved of the planner that it calls.
- The text of a plan's summary and table, including the numbers in it, the warning about borders, and the text and exit code of a refusal.

**The printed loops.** These are proved of the numbers and names that go into them (src/outline.stet and src/loops.stet):
- There's a loop for each buffered stage, in the order of a run. It fills the region that a run does, in a buffer of the size that the estimate counts, and the same buffers are held meanwhile.
- Each read, with its ranges and its tests at the edge, gives the cell that it gives in a run.
- Different names are never printed alike, and none is printed as a word on the reserved list.

It isn't proved that the printed text as a whole does what a run does. Writing it out is only tested, which includes the operators, the parentheses, the two loops over tiles, and that the list of reserved words is complete.

**Tests.** Besides examples, a separate model (test/model.py) checks `whole` and `run` on random programs. It also runs the printed loops in Python, where they have to give the same output, read only cells that were computed, store each chunk only once, and peak at the printed estimate. It does that with stages named after each of the loops' words and Python's keywords too. Python's own limits on nesting may stop it from running a very long formula. test/speed.py checks that small tiles don't slow a long program down. That no time goes on a branch that isn't taken, or a `fill` with no gap, is only tested.

That a run finishes without crashing is only tested, on up to a million cells or 10,000 terms. A few things that the proofs rely on are checked on every run, which would crash if one were false: that each stage reads only earlier ones at a matching resolution, and that no unused stage is left in a plan.
