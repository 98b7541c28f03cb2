// How far a shape has been slid in all. Adding each step to the shape's own corners would round
// them by different amounts, and along a path that would bend it.
import ./space { Vector }

// The `rest` is what rounding leaves out of `most`, so a small step isn't lost after a large one.
pub type Travel { most: Vector, rest: Vector }

pub const no_travel = Travel { most: Vector.zero(), rest: Vector.zero() }

pub fn Travel.plus(self, step: Vector) -> Travel {
  sum = exact_sum(@most, step)
  exact_sum(sum.most, sum.rest + @rest)
}

// Returns where a point has got to. `most` comes first, since it may all but cancel the point.
pub fn Travel.carry(self, point: Vector) -> Vector { (point + @most) + @rest }

// Adds two vectors by Knuth's method, which finds exactly what rounding takes from their sum.
fn exact_sum(a: Vector, b: Vector) -> Travel {
  most = a + b
  from_b = most - a
  Travel { most, rest: (a - (most - from_b)) + (b - from_b) }
}
