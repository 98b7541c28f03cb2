// Points in space, and how finely their coordinates can be trusted.
import vectors { Vec3 }

pub type Vector = Vec3<F64>

// Returns the length below which a difference is put down to rounding. A shape's *reach* is the
// size of its largest coordinate, where it stands or where it was made, and that's what sets the
// spacing of the floats that it has been rounded to.
pub fn tolerance_at(reach: F64) -> F64 { 8.0 * F64.epsilon() * spacing_reach(reach) }

// Below the smallest normal float, the spacing stops shrinking.
pub fn spacing_reach(reach: F64) -> F64 { max(reach, F64.smallest_normal()) }

// The formulas multiply up to four lengths, which could overflow or vanish for a very large or
// small shape. This returns the power of two to scale such a shape by, and 0 for an ordinary one.
pub fn working_power(reach: F64) -> Int {
  if 1e-50 <= reach <= 1e50 { 0 } else { -spacing_reach(reach).frexp().1 }
}

// Multiplies by 2^power, which rounds nothing unless the result is subnormal.
pub fn scaled(vector: Vector, power: Int) -> Vector {
  if power == 0 { vector } else { vector.map(part => part.ldexp(power)) }
}

// Returns true if the points are no further apart than the tolerance.
pub fn are_near(tolerance: F64, a: Vector, b: Vector) -> Bool {
  (a - b).length_squared() <= tolerance * tolerance
}

// The plain cross product of nearly parallel directions is mostly rounding, and this one isn't.
pub fn precise_cross(a: Vector, b: Vector) -> Vector {
  Vector {
    x: difference_of_products(a.y, b.z, a.z, b.y),
    y: difference_of_products(a.z, b.x, a.x, b.z),
    z: difference_of_products(a.x, b.y, a.y, b.x),
  }
}

// Returns a * b - c * d by Kahan's method, which puts back what rounding takes from c * d.
fn difference_of_products(a: F64, b: F64, c: F64, d: F64) -> F64 {
  rounded = c * d
  a.mul_add(b, -rounded) - c.mul_add(d, -rounded)
}

// Returns the direction with a length of 1, or none if it's 0.
pub fn unit(direction: Vector) -> Vector? {
  largest = direction.max_abs_component()
  if largest == 0.0 { return none }
  moderate = direction / largest  // Its square can't overflow or vanish.
  moderate / moderate.length()
}

// Returns -1, 0 or 1 as `a` comes before, with or after `b`, going by x, then y, then z.
pub fn compare(a: Vector, b: Vector) -> Int {
  if a.x != b.x { return compare_numbers(a.x, b.x) }
  if a.y != b.y { return compare_numbers(a.y, b.y) }
  compare_numbers(a.z, b.z)
}

pub fn compare_numbers(a: F64, b: F64) -> Int { Int(a > b) - Int(a < b) }

// A point on each of two shapes. If the shapes run parallel there, the points are in the middle of
// a stretch that's equally close all along, and `span` is its length.
pub data Pair { first: Vector, second: Vector, span: F64 = 0.0 }

pub fn Pair.swapped(self) -> Pair { Pair { first: @second, second: @first, span: @span } }

// It's inlined so that an ordinary query, whose power is 0, pays nothing for it.
pub inline fn Pair.scaled(self, power: Int) -> Pair {
  if power == 0 { return self }
  Pair { first: scaled(@first, power), second: scaled(@second, power), span: @span.ldexp(power) }
}

// Records a span, unless it's so short that rounding could have made it.
pub fn Pair.spanning(self, span: F64, tolerance: F64) -> Pair {
  Pair { ..self, span: if span > tolerance { span } else { 0.0 } }
}

pub fn Pair.distance(self) -> F64 { (@second - @first).length() }

// Returns the unit direction from the first point to the second, which has to be somewhere else.
pub fn Pair.direction(self) -> Vector { (@second - @first) / @distance() }
