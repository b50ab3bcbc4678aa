// Lemmas about how the estimate depends on the tile.
part of plan

// If a tile is over the budget, so is every tile that's at least as many grains wide and high.
proof fn larger_tiles_are_over(layout: Layout, tile: Shape, budget: Int) {
  claim every larger: Shape {
    if layout.is_within(tile, larger) and layout.fits(larger, budget) { layout.fits(tile, budget) }
  } by {
    prove every step in 0..layout.slots.size { layout.estimate(step, tile) <= budget } by {
      estimate_grows(layout, step, tile, larger)
    }
  }
}

proof fn estimate_grows(layout: Layout, step: Size, tile: Shape, larger: Shape) {
  require layout.is_within(tile, larger)
  claim layout.estimate(step, tile) <= layout.estimate(step, larger)

  prove every index in 0..layout.slots.size {
    layout.share(index, step, tile) <= layout.share(index, step, larger)
  } by {
    borders.capacity_grows(layout.needs[index], layout.in_grains(tile), layout.in_grains(larger))
  }
}

proof fn peak_is_reached(layout: Layout, tile: Shape, bytes: Int) {
  require layout.is_peak(bytes, tile)
  claim layout.is_reached(bytes, tile)

  prove every step in 0..layout.slots.size {
    if layout.estimate(step, tile) == bytes { layout.is_reached(bytes, tile) }
  } by {
    next_loop_holds_as_much(layout, tile, bytes, step)
  }
}

// Nothing is freed at an inlined stage.
proof fn next_loop_holds_as_much(layout: Layout, tile: Shape, bytes: Int, step: Size) {
  require step < layout.slots.size, layout.fits(tile, bytes), layout.estimate(step, tile) == bytes
  decreases layout.slots.size - step
  claim layout.is_reached(bytes, tile)

  if not layout.slots[step].placement.is_buffered {
    prove every index in 0..layout.slots.size {
      layout.share(index, step, tile) <= layout.share(index, step + 1, tile)
    }

    next_loop_holds_as_much(layout, tile, bytes, step + 1)
  }
}

// The search in `largest_tile` ends at the first side that doesn't fit, or past the longest.
proof fn search_is_over(layout: Layout, best: Shape?, next: Int, budget: Int) {
  spec output = layout.output_shape()
  spec longest = max(output.width, output.height)

  require 1 <= next <= longest + 1, next > longest or not layout.fits(layout.square(next), budget)
  require if next == 1 {
    best is none
  } else {
    best == layout.square(next - 1) and layout.fits(layout.square(next - 1), budget)
  }

  claim layout.is_largest(best, budget)

  last = min(next, longest)
  larger_tiles_are_over(layout, layout.square(last), budget)
  if next > 1 {
    prove every other: Side {
      if other > next - 1 and layout.fits(layout.square(other), budget) {
        layout.square(other) == layout.square(next - 1)
      }
    } by {
      square_grows(layout, last, other)
    }
  }
}

proof fn square_grows(layout: Layout, side: Side, longer: Side) {
  require side <= longer

  spec (small, large) = (layout.square(side), layout.square(longer))
  spec output = layout.output_shape()
  claim layout.is_within(small, large)
  claim if side >= output.width and side >= output.height { small == large }
}

// Whether a tile has no more grains than another, either way.
spec fn Layout.is_within(self, tile: Shape, larger: Shape) -> Bool {
  @in_grains(tile).width <= @in_grains(larger).width
    and @in_grains(tile).height <= @in_grains(larger).height
}
