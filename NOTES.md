# Notes

## Open questions about the spec
- **Does the budget cover the input and output grids?** The spec speaks of a tile's buffers, and runs only small grids. So the budget covers what one tile holds: its piece of each input, its buffered stages and its piece of the output. `run` also holds the whole input and output grids, outside the budget.
- **What lies past the edge of a grid?** The spec doesn't say. A cell there is missing, at every stage, unless a read asks for the `nearest` cell.
- **Does one missing cell spoil a neighborhood?** Here it doesn't: a window or a block is reduced over the cells that are present. Arithmetic on a missing cell is missing.

## Rules that must always hold
1. Tiling never changes my answer. Tiled output equals whole-grid output cell for cell, including edges and missing values, whatever the tile size and whichever stages are inlined.
2. Every cell that's read from a buffer has already been computed.
3. A tile size is accepted only if its buffers fit my memory budget, and no tile holds more than the estimate said.
4. A masked cell never turns into a measurement, unless my formula fills it in.
5. A number that's too large for a cell is never wrapped, clamped or passed off as missing.
6. The loops that are printed are the loops that are run.
