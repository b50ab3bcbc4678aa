// Lemmas about how the estimate depends on the tile.
part of plan

// If a tile is over the budget, so is every tile that's at least as wide and as high.
proof fn larger_tiles_are_over(layout: Layout, tile: Shape, budget: Int) {
  claim every larger: Shape {
    if larger.width >= tile.width and larger.height >= tile.height and layout.fits(larger, budget) {
      layout.fits(tile, budget)
    }
  } by {
    prove every step in 0..layout.slots.size { layout.estimate(step, tile) <= budget } by {
      estimate_grows(layout, step, tile, larger)
    }
  }
}

proof fn estimate_grows(layout: Layout, step: Size, tile: Shape, larger: Shape) {
  require larger.width >= tile.width, larger.height >= tile.height
  claim layout.estimate(step, tile) <= layout.estimate(step, larger)

  prove every index in 0..layout.slots.size {
    layout.share(index, step, tile) <= layout.share(index, step, larger)
  } by {
    borders.capacity_grows(layout.needs[index], layout.in_grains(tile), layout.in_grains(larger))
  }
}

proof fn peak_is_reached(layout: Layout, tile: Shape, bytes: Int) {
  require layout.is_peak(bytes, tile)
  claim layout.is_reached(bytes, tile)

  prove every step in 0..layout.slots.size {
    if layout.estimate(step, tile) == bytes { layout.is_reached(bytes, tile) }
  } by {
    next_loop_holds_as_much(layout, tile, bytes, step)
  }
}

// Nothing is freed at an inlined stage.
proof fn next_loop_holds_as_much(layout: Layout, tile: Shape, bytes: Int, step: Size) {
  require step < layout.slots.size, layout.fits(tile, bytes), layout.estimate(step, tile) == bytes
  decreases layout.slots.size - step
  claim layout.is_reached(bytes, tile)

  if not layout.slots[step].placement.is_buffered {
    prove every index in 0..layout.slots.size {
      layout.share(index, step, tile) <= layout.share(index, step + 1, tile)
    }

    next_loop_holds_as_much(layout, tile, bytes, step + 1)
  }
}
