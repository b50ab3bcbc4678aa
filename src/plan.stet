// Estimates a tile's memory, and accepts or chooses a tile size for a budget.
import ./borders { Need }
import ./geometry { Shape }
import ./grid
import ./program { Program }
import ./schedule { Overrides, Slot }

// All that's known of a program's loops before the tile size is.
pub type Layout {
  pub readonly program: Program,
  pub readonly input_shape: Shape,
  pub readonly needs: List<Need>,
  pub readonly slots: List<Slot>,
}
  claim borders.are_enough(@needs, @program, @input_shape)
  claim schedule.keeps_sources(@slots, @program, 0)

pub fn Layout.new(take program: Program, input_shape: Shape, overrides: Overrides) -> Layout {
  needs = borders.infer(program, input_shape)
  slots = schedule.decide(program, overrides)
  Layout { program, input_shape, needs, slots }
}

pub fn Layout.output_shape(self) -> Shape { @needs[@program.output_index()].shape }

// The most that a stage's buffer takes, if it has one.
pub fn Layout.buffer_bytes(self, index: Size, tile: Shape) -> Int {
  capacity = @needs[index].capacity(tile)
  capacity.width * capacity.height * grid.bytes_per_cell
}

// Whether a stage has a buffer while the stage at `step` is being computed.
pub fn Layout.is_held(self, index: Size, step: Size) -> Bool {
  @slots[index].placement.is_buffered and index <= step <= @slots[index].last_use
}

pub spec fn Layout.share(self, index: Int, step: Size, tile: Shape) -> Int {
  if 0 <= index < @slots.size and @is_held(index, step) {
    @needs[index].most_cells(tile) * grid.bytes_per_cell
  } else {
    0
  }
}

pub spec fn Layout.estimate(self, step: Size, tile: Shape) -> Int {
  range_list(0, @slots.size).sum(index => @share(index, step, tile))
}

// The most that all the buffers take while the stage at `step` is being computed.
pub fn Layout.held_bytes(self, step: Size, tile: Shape) -> i128 {
  claim result == @estimate(step, tile)

  var total: i128 = 0
  for index in 0..@slots.size {
    if @is_held(index, step) { total += @buffer_bytes(index, tile) }
  }

  total
}

pub fn Layout.peak_bytes(self, tile: Shape) -> i128 {
  claim every step in 0..@slots.size { @estimate(step, tile) <= result }

  var peak: i128 = 0
  for step in 0..@slots.size { peak = max(peak, @held_bytes(step, tile)) }
  peak
}

// The largest square tile that fits the budget, cut down to the output's shape.
pub fn Layout.largest_tile(self, budget: Int) -> Shape? {
  output = @output_shape()

  // A larger tile never takes less memory, so a binary search finds the largest.
  var best: Shape? = none, low = 1, high = max(output.width, output.height)
  while low <= high {
    side = (low + high) / 2
    tile = Shape { width: side, height: side }.limited_to(output)
    if @peak_bytes(tile) <= budget { (best, low) = (tile, side + 1) } else { high = side - 1 }
  }

  best
}

// A layout, with a tile size that has been accepted.
pub type Plan {
  pub readonly layout: Layout,
  pub readonly tile: Shape,
  pub readonly peak_bytes: Int,
  pub readonly budget: Int,
}
  claim every step in 0..@layout.slots.size { @layout.estimate(step, @tile) <= @peak_bytes }
  claim @peak_bytes <= @budget

pub data OverBudget { tile: Shape, bytes: i128, largest_tile: Shape? }

// If no tile size is requested, this chooses the largest that fits.
pub fn Plan.new(take layout: Layout, requested: Shape?, budget: Int) -> Plan {
  claim if succeeds {
    result.budget == budget and identical(result.layout, old layout)
  }

  // A requested tile is refused only if its estimate is over the budget, and is never swapped.
  claim if requested is some(shape) {
    limited = shape.limited_to((old layout).output_shape())
    if (old layout).peak_bytes(limited) > budget {
      fails
    } else {
      succeeds and result.tile == limited
    }
  }

  wanted = requested else layout.largest_tile(budget) else Shape { width: 1, height: 1 }
  tile = wanted.limited_to(layout.output_shape())
  bytes = layout.peak_bytes(tile)
  if bytes > budget {
    fail OverBudget { tile, bytes, largest_tile: layout.largest_tile(budget) }
  }

  Plan { layout, tile, peak_bytes: Int(bytes), budget }
}
