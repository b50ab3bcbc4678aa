Inputs of 10x50 give an output of 10x50, in 7 tiles of 10x8.
Tiles are aligned to 8x8.

Stage  Grid   Left  Right  Top  Bottom  Buffer  Bytes  Because
a      10x50     0      0    0       0  10x8      320  it's an input
b      10x50     0      0    0       0  10x8      320  it's the output

Memory: at most 640 bytes, of a budget of 640.
The peak is when a tile holds a, b.

for y0, y1 in tiles(50, 8):
  for x0, x1 in tiles(10, 10):
    a = buffer(10, 8)
    for y in clip(y0, y1, 50):
      for x in clip(x0, x1, 10):
        a[x, y] = load("a", x, y)
    b = buffer(10, 8)
    for y in clip(y0, y1, 50):
      for x in clip(x0, x1, 10):
        b[x, y] = a[x, y] + 1
    del a
    store(b)
    del b
