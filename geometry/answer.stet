// What the two queries return. Callers see these types, so their other methods are `internal`.
import ./feature { Feature, Spot }
import ./space { Pair, Vector, scaled }

part proofs/answer

// The closest spots of two shapes, and how far apart they are.
pub data Gap { distance: F64, first: Spot, second: Spot }

// Returns the answer for the same shapes in the other order.
pub fn Gap.swapped(self) -> Gap { Gap { distance: @distance, first: @second, second: @first } }

internal fn Gap.scaled(self, power: Int) -> Gap {
  Gap {
    distance: @distance.ldexp(power),
    first: Spot { ..@first, point: scaled(@first.point, power) },
    second: Spot { ..@second, point: scaled(@second.point, power) },
  }
}

internal fn Gap.pair(self) -> Pair { Pair { first: @first.point, second: @second.point } }

// The distance is negative for an overlap. The second point is the first plus the distance times
// the direction, which has a length of 1.
pub data Separation { distance: F64, direction: Vector, first: Spot, second: Spot }

// Returns the answer for the same shapes in the other order.
pub fn Separation.swapped(self) -> Separation {
  Separation { distance: @distance, direction: -@direction, first: @second, second: @first }
}

pub fn directed(gap: Gap, direction: Vector) -> Separation {
  Separation { distance: gap.distance, direction, first: gap.first, second: gap.second }
}

internal fn Separation.undirected(self) -> Gap {
  Gap { distance: @distance, first: @first, second: @second }
}

internal fn Separation.scaled(self, power: Int) -> Separation {
  directed(@undirected().scaled(power), @direction)
}
