# Reviews

## 2027-01-08, at 9bbc011
One bug, of speed. No wrong cell, wrong estimate, shared chunk or crash was found.

### Bug: filling a few gaps takes minutes
`run` and `whole` take as long over a branch that isn't taken, or a `fill` with nothing to fill, as if every cell needed it. This fills 100 gaps in a million cells, from the cells within 100 of each:

    $ cat gaps.tiles
    input a
    b = if is_missing(a) then mean(a[-100..100, -100..100]) else a
    $ awk 'BEGIN { for (y = 0; y < 1000; y++) {
        for (x = 0; x < 1000; x++) printf "%s ", x%100 == 50 && y%100 == 50 ? "." : x*y%1000
        print "" } }' > gaps.grid
    $ time tmp/main run gaps.tiles gaps.grid --budget 64MiB > filled.grid

**Right:** about a second at most. The answer needs 100 windows, or 4 million reads, and `b = a` takes 0.06 s on this grid. The loops that `plan` prints only take the mean at a gap, and NOTES.md's rule 6 says that those are the loops that are run. Interpreted by `run_printed_loops` in test/model.py, they give the same grid in 4.8 s.

**Seen:** 114 s, with the right cells. `b = fill(a, mean(a[-100..100, -100..100]))` takes 114 s too. `whole` takes 88 s over the first formula on a grid with no gaps at all, which it prints unchanged. These three were timed side by side, on four cores.

### For the owner to decide
These follow README.md or NOTES.md, or aren't ruled out by them, but could hurt a user. The first three give an unexpected answer with no warning.
1. **Should a `not` straight after `*`, `+` or a comparison need parentheses?** `a * not m + 100 * m` is read as `a * not (m + 100 * m)`. With a = 5 and m = 1 it gives 0, where `a * (not m) + 100 * m` gives 100. README.md says both that `*` binds tighter than `+` and that `not` is looser, which can't both hold here.
2. **Should an empty field between tabs be refused?** A spreadsheet's `1⇥⇥3` over `4⇥5⇥` is read as the 2x2 grid `1 3` over `4 5`, so the 3 moves to another column. That takes the same number of empty fields in each row. A row whose fields are all empty is skipped as a blank line, and the rows below it move up.
3. **Should a lone `#` among the cells be refused?** `1 # 3` over `4 # 6` is read as one column. So a column that's masked with `#` is lost, with all those to its right.
4. **Should `--align` put up with a grain that doesn't divide the chunk?** This is NOTES.md's open question. At 64MiB, examples/local.tiles is refused with `--align 256` (6400x6400, 523 MB) and with `--align 128` (3200x3200, 139 MB). The refusal doesn't mention the grain, which is why the tile is so large.
5. **Should a refusal look for a way to fit?** examples/movement.tiles at 40000x30000 with `--budget 64MiB --align 512` is refused, but fits with `--buffer change`. The order of the formulas matters too, which no refusal mentions. At 40000x40000 with `--tile 100`, the file below needs 8,080,000 bytes, and 4,120,000 with `e` and `s` swapped.

       input a, b, c
       d = mean(a by 10)
       e = b + 1
       s = mean(c by 10)
       out = mean(e by 10) - s + d

6. **Is the estimate too cautious at the edges?** At 40000x40000 and 1MB, `a[1000, 1000]` gets tiles of 353x353, but `a[1000, 1000, nearest]` is refused, since one cell needs 4 MB.
7. **Should `run` keep to the budget as a whole?** With `--budget 1KB`, `b = a` on a million cells holds 14 MB.
8. **Are large windows fast enough?** A 51x51 mean of a million cells takes 9 s, and the time grows with the window's area. The largest `nearest` window takes 17 s on a grid of two cells.

### What was tried
- The 24 given cases, and 11,000 new random programs through test/model.py.
- 15,000 more with up to nine stages, far offsets, grains, `--align` and a tight budget. The default tile was the largest that `--tile` accepts. `run`, `whole` and the printed loops agreed, the loops peaked at the estimate, and no chunk was stored twice.
- 139,000 plans with sizes, tiles, chunks, offsets, blocks and budgets at their limits. None crashed, and each suggested tile was accepted.
- About 100 odd formula and grid files: precedence, names like keywords, signs, comments, Unicode spaces, byte-order marks, other encodings, files cut short and the limit on nesting.
- Odd budgets and chunks, repeated options, a link, a folder, the output piped back in, a full disk, and 10,000 stages that are all inlined.
