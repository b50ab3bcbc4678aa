Inputs of 9x6 give an output of 5x3, in 6 tiles of 2x2.

Stage   Grid  Left  Right  Top  Bottom  Buffer  Bytes  Because
a       9x6     -3      3    1      -1  4x4        64  it's an input
lambda  9x6      0      0    0       0  4x4        64  --buffer asks for it
out     5x3      0      0    0       0  2x2        16  it's the output

Memory: at most 128 bytes, of a budget of 1,024.
The peak is when a tile holds a, lambda.

for y0, y1 in tiles(3, 2):
  for x0, x1 in tiles(5, 2):
    a = buffer(4, 4)
    for y in clip(2*y0 - 1, 2*y1 - 1, 6):
      for x in clip(2*x0 + 3, 2*x1 + 3, 9):
        a[x, y] = load("a", x, y)
    lambda_ = buffer(4, 4)
    for y in clip(2*y0, 2*y1, 6):
      for x in clip(2*x0, 2*x1, 9):
        lambda_[x, y] = (a[x + 3, y - 1] if x + 3 < 9 and y - 1 >= 0 else missing) + 1
    del a
    out = buffer(2, 2)
    for y in clip(y0, y1, 3):
      for x in clip(x0, x1, 5):
        out[x, y] = sum(lambda_[u, v] for v in clip(2*y, 2*y + 2, 6) for u in clip(2*x, 2*x + 2, 9))
    del lambda_
    store(out)
    del out
