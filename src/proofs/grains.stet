// The invariant of `find`, and lemmas about multiples.
part of grains

// Whether a shape is the least common multiple of the scales of the stages before `done`.
spec fn is_least_so_far(common: Shape, program: Program, done: Int) -> Bool {
  (every index, stage in program.stages {
    if index < done {
      divides(stage.scale.width, common.width) and divides(stage.scale.height, common.height)
    }
  })
    and every other: Shape {
      if is_whole(program, other.width, other.height) {
        divides(common.width, other.width) and divides(common.height, other.height)
      }
    }
}

proof fn multiple_is_no_less(a: Int, b: Int) {
  about divides(a, b)
  claim if divides(a, b) and b > 0 { a <= b and b / a * a == b }
}

// `least` is `times` its greatest common divisor with `other`, which is a common multiple too. Then
// `times * greatest` divides both `a` and `b`, so `times` is 1.
proof fn is_least_multiple(a: Side, b: Side, other: Side) {
  require divides(a, other), divides(b, other)

  spec least = a / a.gcd(b) * b
  claim divides(least, other)

  greatest = a.gcd(b)
  common = least.gcd(other)
  times = least / common
  prove common % a == 0 and common % b == 0 and least == common * times and times >= 1
  prove a * b == a * (common / a) * times * greatest
  prove a * b == b * (common / b) * times * greatest
  prove a == (common / b) * (times * greatest)
  division_is_unique(b, times * greatest, common / a, 0)
}
