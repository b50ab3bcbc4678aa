// Estimates a tile's memory, and accepts or chooses a tile size for a budget. A `tile` is always
// counted in output cells, and `in_grains` converts it.
part proofs/plan

import ./borders { Need }
import ./geometry { Shape, Side, one_cell }
import ./grains
import ./grid
import ./program { Program }
import ./schedule { Overrides, Slot }

// All that's known of a program's loops before the tile size is.
pub type Layout {
  pub readonly program: Program,
  pub readonly input_shape: Shape,
  pub readonly grain: Shape,
  pub readonly chunk: Shape,  // The output is stored in chunks of this many cells.
  pub readonly needs: List<Need>,
  pub readonly slots: List<Slot>,
}
  claim grains.is_grain(@grain, @program)
  claim borders.are_enough(@needs, @program, @input_shape, @grain)
  claim schedule.keeps_sources(@slots, @program, 0)
  // Nothing makes the estimate larger than it has to be.
  claim borders.are_narrowest(@needs, @program, @input_shape, @grain)
  claim schedule.frees_soonest(@slots, @program)
  claim schedule.end_at_loops(@slots) and @program.uses_every_stage()

pub fn Layout.new(
  take program: Program,
  input_shape: Shape,
  overrides: Overrides,
  chunk: Shape = one_cell,
) -> Layout {
  claim if succeeds {
    identical(result.program, old program)
      and result.input_shape == input_shape
      and result.chunk == chunk
      and schedule.follows_overrides(result.slots, result.program, overrides)
  }

  grain = grains.find(program)
  needs = borders.infer(program, input_shape, grain)
  slots = schedule.decide(program, overrides)
  Layout { program, input_shape, grain, chunk, needs, slots }
}

pub fn Layout.output_shape(self) -> Shape { @needs[@program.output_index()].shape }

pub fn Layout.has_coarse_grain(self) -> Bool { @grain != one_cell }

pub fn Layout.has_alignment(self) -> Bool { @chunk != one_cell }

// The grains that it takes to cover this many output cells.
pub fn Layout.in_grains(self, shape: Shape) -> Shape {
  // The estimate's claims use this too, so it has its own.
  claim (result.width - 1) * @grain.width < shape.width <= result.width * @grain.width
  claim (result.height - 1) * @grain.height < shape.height <= result.height * @grain.height

  shape.reduced_by(@grain)
}

// A shape that can hold a stage's region, for any tile of this size.
pub fn Layout.capacity(self, index: Size, tile: Shape) -> Shape {
  @needs[index].capacity(@in_grains(tile))
}

// What that shape would be if the stage had no borders.
pub fn Layout.capacity_without_borders(self, index: Size, tile: Shape) -> Shape {
  @needs[index].without_borders().capacity(@in_grains(tile))
}

// The most that a stage's buffer takes, if it has one.
pub fn Layout.buffer_bytes(self, index: Size, tile: Shape) -> Int {
  capacity = @capacity(index, tile)
  capacity.width * capacity.height * grid.bytes_per_cell
}

// Whether a stage has a buffer while the stage at `step` is being computed.
pub fn Layout.is_held(self, index: Size, step: Size) -> Bool {
  @slots[index].placement.is_buffered and index <= step <= @slots[index].last_use
}

pub spec fn Layout.share(self, index: Int, step: Size, tile: Shape) -> Int {
  slot = @slots.get(index) else return 0
  if slot.placement.is_buffered and index <= step <= slot.last_use {
    @needs[index].most_cells(@in_grains(tile)) * grid.bytes_per_cell
  } else {
    0
  }
}

pub spec fn Layout.estimate(self, step: Size, tile: Shape) -> Int {
  range_list(0, @slots.size).sum(index => @share(index, step, tile))
}

// The most that all the buffers take while the stage at `step` is being computed.
pub fn Layout.held_bytes(self, step: Size, tile: Shape) -> i128 {
  claim result == @estimate(step, tile), result >= 0

  var total: i128 = 0
  for index in 0..@slots.size {
    if @is_held(index, step) { total += @buffer_bytes(index, tile) }
  }

  total
}

// Whether a tile's buffers stay within this many bytes, at every step.
pub spec fn Layout.fits(self, tile: Shape, bytes: Int) -> Bool {
  every step in 0..@slots.size { @estimate(step, tile) <= bytes }
}

pub fn Layout.peak_bytes(self, tile: Shape) -> i128 {
  claim @is_peak(result, tile)

  var peak: i128 = 0
  for step in 0..@slots.size {
    invariant every earlier in 0..step { @estimate(earlier, tile) <= peak }
    invariant if step == 0 {
      peak == 0
    } else {
      any earlier in 0..step { @estimate(earlier, tile) == peak }
    }

    peak = max(peak, @held_bytes(step, tile))
  }

  peak
}

// Whether a tile fits in this many bytes, and in no fewer.
pub spec fn Layout.is_peak(self, bytes: Int, tile: Shape) -> Bool {
  @fits(tile, bytes) and not @fits(tile, bytes - 1)
}

// Whether this is the estimate for some loop, and not only for a stage that's inlined.
pub spec fn Layout.is_reached(self, bytes: Int, tile: Shape) -> Bool {
  any step, slot in @slots {
    slot.placement.is_buffered and @estimate(step, tile) == bytes
  }
}

// A tile that's rounded up to whole grains and chunks, and then cut down to the output's shape.
pub spec fn Layout.rounded(self, tile: Shape) -> Shape {
  output = @output_shape()
  across = grains.least_common_multiple(@grain.width, @chunk.width)
  down = grains.least_common_multiple(@grain.height, @chunk.height)
  Shape {
    width: min(tile.width.ceil_div(across) * across, output.width),
    height: min(tile.height.ceil_div(down) * down, output.height),
  }
}

fn Layout.round(self, tile: Shape) -> Shape {
  claim result == @rounded(tile)
  claim @is_made_of(result, @grain), @is_made_of(result, @chunk)

  output = @output_shape()
  across = grains.least_common_multiple(@grain.width, @chunk.width)
  down = grains.least_common_multiple(@grain.height, @chunk.height)
  Shape {
    width: min(tile.width.round_up(across), output.width),
    height: min(tile.height.round_up(down), output.height),
  }
}

// Whether each side of a tile is a whole number of blocks, or else the output's whole side.
pub spec fn Layout.is_made_of(self, tile: Shape, block: Shape) -> Bool {
  output = @output_shape()
  (tile.width % block.width == 0 or tile.width == output.width)
    and (tile.height % block.height == 0 or tile.height == output.height)
}

// Whether no tile of any shape fits once it's rounded.
pub spec fn Layout.fits_nothing(self, budget: Int) -> Bool {
  every tile: Shape { not @fits(@rounded(tile), budget) }
}

// Rounding to grains is never why a job is refused, since a tile's estimate counts whole grains
// anyway. Rounding to chunks may be, as a tile that's smaller than a chunk might have fitted.
pub proof fn unrounded_tiles_fit_no_better(layout: Layout, tile: Shape, budget: Int) {
  require not layout.has_alignment(), layout.fits_nothing(budget)
  claim not layout.fits(tile, budget)

  larger_tiles_are_over(layout, layout.rounded(one_cell), budget)
}

pub spec fn Layout.square(self, side: Side) -> Shape {
  @rounded(Shape { width: side, height: side })
}

// Whether this is the largest square that fits. If it's none, no tile of any shape may fit.
pub spec fn Layout.is_largest(self, found: Shape?, budget: Int) -> Bool {
  tile = found else return @fits_nothing(budget)
  @fits(tile, budget) and any side: Side {
    tile == @square(side) and every other: Side {
      if other > side and @fits(@square(other), budget) { @square(other) == tile }
    }
  }
}

// The largest square tile that fits the budget, once it's rounded.
pub fn Layout.largest_tile(self, budget: Int) -> Shape? {
  claim @is_largest(result, budget)

  output = @output_shape()

  // A larger tile never takes less memory, so a binary search finds the largest.
  var best: Shape? = none, low = 1, high = max(output.width, output.height)
  while low <= high {
    // The side below `low` fits, and the one above `high` doesn't.
    invariant if low == 1 {
      best is none
    } else {
      best == @square(low - 1) and @fits(@square(low - 1), budget)
    }

    invariant high == max(output.width, output.height) or not @fits(@square(high + 1), budget)

    side = (low + high) / 2
    tile = @round(Shape { width: side, height: side })
    if @peak_bytes(tile) <= budget { (best, low) = (tile, side + 1) } else { high = side - 1 }
  }

  proof search_is_over(self, best, low, budget)
  best
}

// A layout, with a tile size that has been accepted.
pub type Plan {
  pub readonly layout: Layout,
  pub readonly tile: Shape,
  pub readonly peak_bytes: Int,
  pub readonly budget: Int,
}
  claim @layout.is_peak(@peak_bytes, @tile)
  claim @layout.is_reached(@peak_bytes, @tile)
  claim @peak_bytes <= @budget
  claim @layout.is_made_of(@tile, @layout.grain)
  claim @layout.is_made_of(@tile, @layout.chunk)

pub data OverBudget {
  tile: Shape,
  bytes: i128,
  budget: Int,
  is_aligned: Bool,
  largest_tile: Shape?,
}

// If no tile size is requested, this chooses the largest that fits.
pub fn Plan.new(take layout: Layout, requested: Shape?, budget: Int) -> Plan {
  claim if succeeds {
    result.budget == budget and identical(result.layout, old layout)
  }

  // A requested tile is refused only if its estimate is over the budget, and is never swapped.
  claim if requested is some(shape) {
    rounded = (old layout).rounded(shape)
    if (old layout).fits(rounded, budget) { succeeds and result.tile == rounded } else { fails }
  }

  // Otherwise it's the largest square, and a refusal means that no tile of any shape fits.
  claim if requested is none {
    if succeeds {
      (old layout).is_largest(result.tile, budget)
    } else {
      (old layout).is_largest(none, budget)
    }
  }

  // A refusal has the tile's true estimate, and the tile that it suggests does fit.
  claim if fails OverBudget { tile, bytes, largest_tile, .. } {
    (old layout).is_peak(bytes, tile)
      and bytes > budget
      and (old layout).is_largest(largest_tile, budget)
      and tile == (old layout).rounded(requested else one_cell)
  }

  wanted = requested else layout.largest_tile(budget) else one_cell
  tile = layout.round(wanted)
  bytes = layout.peak_bytes(tile)
  if bytes > budget {
    fail OverBudget {
      tile,
      bytes,
      budget,
      is_aligned: layout.has_alignment(),
      largest_tile: layout.largest_tile(budget),
    }
  }

  proof peak_is_reached(layout, tile, bytes)
  Plan { layout, tile, peak_bytes: Int(bytes), budget }
}
