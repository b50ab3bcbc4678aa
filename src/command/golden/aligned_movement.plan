Inputs of 40000x30000 give an output of 10000x7500, in 540 tiles of 384x384.
Tiles are aligned to 128x128.

Stage    Grid         Left  Right  Top  Bottom  Buffer         Bytes  Because
after    40000x30000     1      1    1       1  1538x1538  9,461,776  it's an input
before   40000x30000     1      1    1       1  1538x1538  9,461,776  it's an input
change   40000x30000     1      1    1       1  inlined               its cells are read only once
quality  40000x30000     1      1    1       1  1538x1538  9,461,776  it's an input
good     40000x30000     1      1    1       1  1538x1538  9,461,776  its cells are read more than once
smooth   40000x30000     0      0    0       0  inlined               its cells are read only once
coarse   10000x7500      0      0    0       0  384x384      589,824  it's the output

Memory: at most 37,847,104 bytes, of a budget of 67,108,864.
The peak is when a tile holds after, before, quality, good.

def change(x, y): return after[x, y] - before[x, y]  # inlined
def smooth(x, y): return mean(good[u, v] for v in clip(y - 1, y + 2, 30000) for u in clip(x - 1, x + 2, 40000))  # inlined

for y0, y1 in tiles(7500, 384):
  for x0, x1 in tiles(10000, 384):
    after = buffer(1538, 1538)
    for y in clip(4*y0 - 1, 4*y1 + 1, 30000):
      for x in clip(4*x0 - 1, 4*x1 + 1, 40000):
        after[x, y] = load("after", x, y)
    before = buffer(1538, 1538)
    for y in clip(4*y0 - 1, 4*y1 + 1, 30000):
      for x in clip(4*x0 - 1, 4*x1 + 1, 40000):
        before[x, y] = load("before", x, y)
    quality = buffer(1538, 1538)
    for y in clip(4*y0 - 1, 4*y1 + 1, 30000):
      for x in clip(4*x0 - 1, 4*x1 + 1, 40000):
        quality[x, y] = load("quality", x, y)
    good = buffer(1538, 1538)
    for y in clip(4*y0 - 1, 4*y1 + 1, 30000):
      for x in clip(4*x0 - 1, 4*x1 + 1, 40000):
        good[x, y] = change(x, y) if quality[x, y] >= 3 else missing
    del after, before, quality
    coarse = buffer(384, 384)
    for y in clip(y0, y1, 7500):
      for x in clip(x0, x1, 10000):
        coarse[x, y] = mean(smooth(u, v) for v in clip(4*y, 4*y + 4, 30000) for u in clip(4*x, 4*x + 4, 40000))
    del good
    store(coarse)
    del coarse
