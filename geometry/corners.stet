// A shape's corners, exactly as the caller gave them. Collapsing a shape drops some of them, and
// rescaling it can round them, so these are what's compared to find a corner that two shapes share.
import ./cuboid { box_corner }
import ./feature { Corner, Feature, Spot }
import ./space { Vector }

part proofs/corners

pub type Corners =
  | listed([Vector; 3], [Corner; 3])  // The lowest number is first, and a corner may be repeated.
  | aligned(Vector, Vector)           // Those of a box along the axes, from low to high.
  | turned                            // A turned box isn't given by its corners.

// Returns true if the feature is one of these corners.
pub spec fn Corners.has(self, feature: Feature) -> Bool {
  match self {
    :listed(_, [a, b, c]) => feature == :corner(a) or feature == :corner(b) or feature == :corner(c)
    :aligned(_, _) => feature is :corner(_)
    :turned => false
  }
}

// Returns true if each corner is at one of these two places.
pub spec fn Corners.are_at(self, start: Vector, end: Vector) -> Bool {
  self is :listed(points, _)
    and points.all(point => identical(point, start) or identical(point, end))
}

// If there's just one place where both shapes have a corner, returns this shape's spot there.
pub fn Corners.only_one_shared_with(self, other: Corners) -> Spot? {
  claim if result is some(spot) { @has(spot.feature) }

  var found: Spot? = none, are_several = false
  @each_corner((point, number) => if other.has_one_at(point) {
    match found {
      none => found = Spot { point, feature: :corner(number) }
      some(first) => if first.point != point { are_several = true }
    }
  })

  if are_several { none } else { found }
}

fn Corners.each_corner(self, visit: fn(Vector, Corner)) {
  match self {
    :listed(points, numbers) => for i, point in points { visit(point, numbers[i]) }
    :aligned(low, high) => for number in 0..8 { visit(box_corner(low, high, number), number) }
    :turned => {}
  }
}

fn Corners.has_one_at(self, point: Vector) -> Bool {
  match self {
    :listed([a, b, c], _) => point == a or point == b or point == c
    :aligned(low, high) => (point.x == low.x or point.x == high.x)
      and (point.y == low.y or point.y == high.y)
      and (point.z == low.z or point.z == high.z)
    :turned => false
  }
}
