// The grain is the smallest rectangle of output cells that's also a whole number of cells of every
// stage. Tiles are made of whole grains, so that none cuts through a coarse cell.
part proofs/grains

import ./geometry { Shape, Side }
import ./program { Program }

pub data TooLarge {}

pub TooLarge is Shown {
  fn text(self) -> Text {
    limit = geometry.max_side.with_commas()
    "the grain is more than {limit} input cells a side, so the formulas can't be tiled"
  }
}

pub spec fn divides(a: Int, b: Int) -> Bool { a > 0 and b % a == 0 }

// Whether a rectangle of this many input cells is a whole number of cells of every stage.
pub spec fn is_whole(program: Program, width: Int, height: Int) -> Bool {
  every stage in program.stages {
    divides(stage.scale.width, width) and divides(stage.scale.height, height)
  }
}

// Whether a rectangle of output cells is the grain.
pub spec fn is_grain(grain: Shape, program: Program) -> Bool {
  scale = program.stages[program.output_index()].scale
  (width, height) = (grain.width * scale.width, grain.height * scale.height)
  is_whole(program, width, height) and every other: Shape {
    if is_whole(program, other.width, other.height) {
      width <= other.width and height <= other.height
    }
  }
}

// Returns the grain, in output cells.
pub fn find(program: Program) -> Shape {
  claim if succeeds { is_grain(result, program) }

  // It's refused just when it's more than a billion input cells a side.
  claim fails == every other: Shape { not is_whole(program, other.width, other.height) }

  var common = Shape { width: 1, height: 1 }
  for index, stage in program.stages {
    invariant is_least_so_far(common, program, index)

    width = least_common_multiple(common.width, stage.scale.width)
    height = least_common_multiple(common.height, stage.scale.height)
    common = Shape {
      width: Side.of(width) else fail TooLarge {},
      height: Side.of(height) else fail TooLarge {},
    }
  }

  common.reduced_by(program.stages[program.output_index()].scale)
}

// The result may be longer than any grid's side.
pub fn least_common_multiple(a: Side, b: Side) -> Int {
  // The claims about rounding a tile use this too, so it has its own.
  claim result >= 1, divides(a, result), divides(b, result)
  claim every factor: Side {
    if divides(factor, a) { divides(factor, result) }
  }

  claim every other: Side {
    if divides(a, other) and divides(b, other) { divides(result, other) }
  } by {
    is_least_multiple(a, b, other)
  }

  a / a.gcd(b) * b
}
