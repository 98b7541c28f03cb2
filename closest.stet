// The closest points of two simple shapes in space, and the feature of each shape that holds its
// point.

pub module

import ./geometry/core { Core, gap_between }
import ./geometry/feature
import ./geometry/space { tolerance_at }

// A point or a direction. Make one with `vectors.vec3(x, y, z)`.
pub type Vector = space.Vector

// An answer: the `distance`, and a Spot on the `first` shape and on the `second`.
pub type Gap = core.Gap

// A `point`, and the smallest `feature` of its shape that holds it.
pub type Spot = feature.Spot

// A part of a shape, which is `:corner(n)` or `:edge(m, n)`.
pub type Feature = feature.Feature

// A corner's number, from 0. The function that makes a shape says which is which.
pub type Corner = feature.Corner

// The largest coordinate. It leaves room for any distance to fit in an F64.
pub const max_coordinate = 1e300

// Why a shape was refused.
pub type Invalid = out_of_range

Invalid is Shown {
  fn text(self) -> Text {
    match self {
      :out_of_range => "a shape's numbers have to be between -1e300 and 1e300"
    }
  }
}

// A shape whose numbers have been checked. Make it once, and use it in as many queries as you like.
pub type Shape { core: Core }

pub fn Shape.point(position: Vector) -> Shape fails Invalid {
  check_range(position)
  Shape { core: Core.point(position, 0) }
}

// Makes the segment from corner 0 at `a` to corner 1 at `b`.
pub fn Shape.segment(a: Vector, b: Vector) -> Shape fails Invalid {
  check_range(a)
  check_range(b)
  Shape { core: Core.segment(a, b, 0, 1) }
}

fn check_range(vector: Vector) {
  size = vector.abs()

  // A NaN fails every comparison, so it's refused too.
  if not (size.x <= max_coordinate and size.y <= max_coordinate and size.z <= max_coordinate) {
    fail Invalid.out_of_range
  }
}

// Returns the shortest distance between two shapes, and where it's found on each. If they touch,
// the distance is 0 and both spots have the same point.
pub fn between(first: Shape, second: Shape) -> Gap {
  cores = gap_between(first.core, second.core)
  if cores.distance > contact_distance(first, second) { return cores }

  point = shared_point(cores.first, cores.second)
  Gap {
    distance: 0.0,
    first: Spot { ..cores.first, point },
    second: Spot { ..cores.second, point },
  }
}

// Returns the distance that `between` finds.
pub fn distance(first: Shape, second: Shape) -> F64 { between(first, second).distance }

// Returns the widest gap that counts as contact. It's more than all the rounding in a query, so
// shapes that really touch are never called clear.
fn contact_distance(first: Shape, second: Shape) -> F64 {
  8.0 * tolerance_at(max(first.core.reach, second.core.reach))
}

// Picks one of two points that differ only by rounding. A corner is best, since it's exact.
fn shared_point(a: Spot, b: Spot) -> Vector {
  a_is_corner = a.feature is :corner(_)
  b_is_corner = b.feature is :corner(_)
  if a_is_corner != b_is_corner {
    return if a_is_corner { a.point } else { b.point }
  }

  if space.compare(a.point, b.point) <= 0 { a.point } else { b.point }
}
