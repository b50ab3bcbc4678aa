// The invariant of `find`, and lemmas about multiples.
part of grains

// Whether a shape is the least common multiple of the scales of the stages before `done`.
spec fn is_least_so_far(common: Shape, program: Program, done: Int) -> Bool {
  (every index, stage in program.stages {
    if index < done {
      divides(stage.scale.width, common.width) and divides(stage.scale.height, common.height)
    }
  })
    and every other: Shape {
      if is_whole(program, other.width, other.height) {
        divides(common.width, other.width) and divides(common.height, other.height)
      }
    }
}

proof fn multiple_is_no_less(a: Int, b: Int) {
  about divides(a, b)
  claim if divides(a, b) and b > 0 { a <= b and b / a * a == b }
}

proof fn divides_in_turn(a: Int, b: Int, c: Int) {
  require divides(a, b), divides(b, c), b > 0, c > 0
  claim divides(a, c)

  division_is_unique(c, a, (c / b) * (b / a), 0)
}

proof fn is_common_multiple(a: Side, b: Side) {
  spec least = a / a.gcd(b) * b
  claim least > 0 and divides(a, least) and divides(b, least)

  division_is_unique(least, b, a / a.gcd(b), 0)
  division_is_unique(least, a, b / a.gcd(b), 0)
}

// What this shares with another common multiple is one too, and leaves a quotient `times`. Then `a`
// and `b` both have their greatest divisor `times` over, so that's 1.
proof fn is_least_multiple(a: Side, b: Side, other: Side) {
  require divides(a, other), divides(b, other)

  spec least = a / a.gcd(b) * b
  claim divides(least, other)

  is_common_multiple(a, b)
  greatest = a.gcd(b)
  prove least <= a * b
  common = least.gcd(other)
  times = least / common
  prove common % a == 0 and common % b == 0 and least == common * times and times >= 1
  prove least * greatest == a * b
  prove a * b == a * (common / a) * times * greatest
  prove a * b == b * (common / b) * times * greatest
  prove b == (common / a) * (times * greatest)
  prove a == (common / b) * (times * greatest)
  division_is_unique(b, times * greatest, common / a, 0)
  division_is_unique(a, times * greatest, common / b, 0)
  prove times * greatest <= a
  prove greatest % (times * greatest) == 0
  prove times == 1
}
