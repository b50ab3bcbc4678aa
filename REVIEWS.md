# Reviews
Nothing below is still open. Both bugs, and questions 1, 2 and 9, were dealt with by the ticket "Mend three silent misreadings and two runs that take minutes". The owner settled the other questions as built.

## 2027-01-08, at 9bbc011
One bug, of speed. No wrong cell, wrong estimate, shared chunk or crash was found.

### Bug: filling a few gaps takes minutes
`run` and `whole` take as long over a branch that isn't taken, or a `fill` with nothing to fill, as if every cell needed it. This fills 100 gaps in a million cells, from the cells within 100 of each:

    $ cat gaps.tiles
    input a
    b = if is_missing(a) then mean(a[-100..100, -100..100]) else a
    $ awk 'BEGIN { for (y = 0; y < 1000; y++) {
        for (x = 0; x < 1000; x++) printf "%s ", x%100 == 50 && y%100 == 50 ? "." : x*y%1000
        print "" } }' > gaps.grid
    $ time tmp/main run gaps.tiles gaps.grid --budget 64MiB > filled.grid

**Right:** about a second at most. The answer needs 100 windows, or 4 million reads, and `b = a` takes 0.06 s on this grid. The loops that `plan` prints only take the mean at a gap, and NOTES.md's rule 6 says that those are the loops that are run. Interpreted by `run_printed_loops` in test/model.py, they give the same grid in 4.8 s.

**Seen:** 114 s, with the right cells. `b = fill(a, mean(a[-100..100, -100..100]))` takes 114 s too. `whole` takes 88 s over the first formula on a grid with no gaps at all, which it prints unchanged. These three were timed side by side, on four cores.

### For the owner to decide
These follow README.md or NOTES.md, or aren't ruled out by them, but could hurt a user. The first three give an unexpected answer with no warning.
1. **Should a `not` straight after `*`, `+` or a comparison need parentheses?** `a * not m + 100 * m` is read as `a * not (m + 100 * m)`. With a = 5 and m = 1 it gives 0, where `a * (not m) + 100 * m` gives 100. README.md says both that `*` binds tighter than `+` and that `not` is looser, which can't both hold here.
2. **Should an empty field between tabs be refused?** A spreadsheet's `1⇥⇥3` over `4⇥5⇥` is read as the 2x2 grid `1 3` over `4 5`, so the 3 moves to another column. That takes the same number of empty fields in each row. A row whose fields are all empty is skipped as a blank line, and the rows below it move up.
3. **Should a lone `#` among the cells be refused?** `1 # 3` over `4 # 6` is read as one column. So a column that's masked with `#` is lost, with all those to its right.
4. **Should `--align` put up with a grain that doesn't divide the chunk?** This is NOTES.md's open question. At 64MiB, examples/local.tiles is refused with `--align 256` (6400x6400, 523 MB) and with `--align 128` (3200x3200, 139 MB). The refusal doesn't mention the grain, which is why the tile is so large.
5. **Should a refusal look for a way to fit?** examples/movement.tiles at 40000x30000 with `--budget 64MiB --align 512` is refused, but fits with `--buffer change`. The order of the formulas matters too, which no refusal mentions. At 40000x40000 with `--tile 100`, the file below needs 8,080,000 bytes, and 4,120,000 with `e` and `s` swapped.

       input a, b, c
       d = mean(a by 10)
       e = b + 1
       s = mean(c by 10)
       out = mean(e by 10) - s + d

6. **Is the estimate too cautious at the edges?** At 40000x40000 and 1MB, `a[1000, 1000]` gets tiles of 353x353, but `a[1000, 1000, nearest]` is refused, since one cell needs 4 MB.
7. **Should `run` keep to the budget as a whole?** With `--budget 1KB`, `b = a` on a million cells holds 14 MB.
8. **Are large windows fast enough?** A 51x51 mean of a million cells takes 9 s, and the time grows with the window's area. The largest `nearest` window takes 17 s on a grid of two cells.

### What was tried
- The 24 given cases, and 11,000 new random programs through test/model.py.
- 15,000 more with up to nine stages, far offsets, grains, `--align` and a tight budget. The default tile was the largest that `--tile` accepts. `run`, `whole` and the printed loops agreed, the loops peaked at the estimate, and no chunk was stored twice.
- 139,000 plans with sizes, tiles, chunks, offsets, blocks and budgets at their limits. None crashed, and each suggested tile was accepted.
- About 100 odd formula and grid files: precedence, names like keywords, signs, comments, Unicode spaces, byte-order marks, other encodings, files cut short and the limit on nesting.
- Odd budgets and chunks, repeated options, a link, a folder, the output piped back in, a full disk, and 10,000 stages that are all inlined.

## 2027-01-08, again, at 0910ac4
The code is as it was above, so that review's bug and questions still stand. This one looked elsewhere, and found one more bug of speed and no wrong cell.

### Bug: a difference over a long distance takes minutes
This smooths a million cells, and subtracts the ground that's 350 cells away:

    $ cat far.tiles
    input a
    s = mean(a[-2..2, -2..2])
    out = s - s[350, 350]
    $ awk 'BEGIN { for (y = 0; y < 1000; y++) {
        for (x = 0; x < 1000; x++) printf "%s ", x*y%1000
        print "" } }' > far.grid
    $ time tmp/main run far.tiles far.grid --budget 1MiB > out.grid

**Right:** seconds at most. `whole` takes 0.2 s, and `run` with `--inline s` takes 0.4 s on the same budget, or 4.8 s on the same tile. NOTES.md says that a stage is inlined if a tile reads each of its cells only once, and no tile of up to 350 a side reads a cell of `s` twice.

**Seen:** 126 s, with the right cells and no warning. The plan has tiles of 10x10, and gives `s` a buffer of 360x360 because "its cells are read more than once". Each tile reads 200 of those 129,600 cells, once each. With `--budget 1MB` the tiles are 1x1, and I stopped the run after 400 s. With `--budget 64MiB --tile 16` it takes 51 s, and with `--budget 2MB` 1.7 s.

Whoever mends this should know that the owner has settled that the budget doesn't steer inlining, and that NOTES.md makes each border a rectangle.

### For the owner to decide
These go on from the list above. None is ruled out by README.md or NOTES.md. The first four give an unexpected answer with no warning.

9. **Should `run` warn when the files' names are the inputs' names in another order?** With the example's three grids, `run examples/movement.tiles examples/*.grid --budget 1KB` passes after.grid as `before`. Its first row is `11 24 17 . .`, and not `-11 -24 -17 . .`, so sinking ground seems to rise. The plan's table lists `after` first too.
10. **Should `is_missing(a) or …` be true at a gap?** `if is_missing(a) or a < 0 then 0 else a` turns `5 . -1` into `5 . 0`, and leaves the gap that it tests for. That follows README.md, but someone who reads the printed loops as Python would expect `5 0 0`.
11. **Should a grid whose last line has no line ending get a warning?** `10 20` over `30 40`, cut short by two bytes, is accepted with a 4 for the 40.
12. **Should a formula go on past a line that's commented out?** In the file below, the rest of `c` joins `b`, which becomes `a * 2 - 100`.

        input a
        b = a * 2
        # c = b * 3
            - 100

13. **Should an overflow fail a run when it can't change the answer?** With a = 50,000, `a < 40000 and a * a > 9` fails. So does `a * a / n` where n is 0, though dividing by zero otherwise gives a missing cell.
14. **Should a running total be inlined?** With 365 dates and stages such as `t2 = t1 + d2`, every stage is inlined, so a tile holds all 365 inputs at once. At 40000x30000 and 64MiB the tile is 214x214, and `--align 256` is refused at 96 MB. With `--buffer` given for each of 363 stages, the tile is 2364x2364, and one of 256 needs 786 KB.

### What was tried
- The tickets' promises that nothing else changes. 18,000 random `plan` and `run` commands gave the same output, messages and exit code as a build from before `--align` (8afc3bc), and the same with `--align 1`. The 9,000 with no `spread` or `blend` also matched a build from before those (d6a37f3).
- The default inlining. In 1,262 random plans, no tile of the printed loops computed a cell twice in a stage that's "read only once".
- 36,000 formula files with a word or two dropped, added or changed. None crashed, and each mistake had a line and a column within the file.
- 45 blends with sides of up to 30,000, gaps and the largest cells, against exact fractions.
- Grids of 6000x6000 (5 s), and of two million cells in one row or one column. 200,000 inputs, and 10 MB of comments. A sum of 10,000 inputs takes 9 s to plan and 19 s to refuse, and one of 365 no time.
- Pipes as files, standard input twice, file names that aren't UTF-8 or look like options, options among the files, closed and non-blocking output, a small stack, and control characters in grids.
