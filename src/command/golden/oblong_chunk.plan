Inputs of 100x50 give an output of 100x50, in 117 tiles of 8x6.
Tiles are aligned to 4x2.

Stage  Grid    Left  Right  Top  Bottom  Buffer  Bytes  Because
a      100x50     1      1    1       1  10x8      320  it's an input
b      100x50     0      0    0       0  8x6       192  it's the output

Memory: at most 512 bytes, of a budget of 655.
The peak is when a tile holds a, b.

for y0, y1 in tiles(50, 6):
  for x0, x1 in tiles(100, 8):
    a = buffer(10, 8)
    for y in clip(y0 - 1, y1 + 1, 50):
      for x in clip(x0 - 1, x1 + 1, 100):
        a[x, y] = load("a", x, y)
    b = buffer(8, 6)
    for y in clip(y0, y1, 50):
      for x in clip(x0, x1, 100):
        b[x, y] = mean(a[u, v] for v in clip(y - 1, y + 2, 50) for u in clip(x - 1, x + 2, 100))
    del a
    store(b)
    del b
