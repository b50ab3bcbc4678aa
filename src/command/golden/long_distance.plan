Inputs of 1000x1000 give an output of 1000x1000, in 10,000 tiles of 10x10.

Stage  Grid       Left  Right  Top  Bottom  Buffer     Bytes  Because
a      1000x1000     2    352    2     352  364x364  529,984  it's an input
s      1000x1000     0    350    0     350  360x360  518,400  its cells are read more than once
out    1000x1000     0      0    0       0  10x10        400  it's the output

Memory: at most 1,048,384 bytes, of a budget of 1,048,576.
The peak is when a tile holds a, s.

for y0, y1 in tiles(1000, 10):
  for x0, x1 in tiles(1000, 10):
    a = buffer(364, 364)
    for y in clip(y0 - 2, y1 + 352, 1000):
      for x in clip(x0 - 2, x1 + 352, 1000):
        a[x, y] = load("a", x, y)
    s = buffer(360, 360)
    for y in clip(y0, y1 + 350, 1000):
      for x in clip(x0, x1 + 350, 1000):
        s[x, y] = mean(a[u, v] for v in clip(y - 2, y + 3, 1000) for u in clip(x - 2, x + 3, 1000))
    del a
    out = buffer(10, 10)
    for y in clip(y0, y1, 1000):
      for x in clip(x0, x1, 1000):
        out[x, y] = s[x, y] - (s[x + 350, y + 350] if x + 350 < 1000 and y + 350 < 1000 else missing)
    del s
    store(out)
    del out
