import closest { Feature, Gap, Shape, Spot, Vector, between, separation }

pub fn gap(distance: F64, first: Spot, second: Spot) -> Gap { Gap { distance, first, second } }

pub fn spot(x: F64, y: F64, z: F64, feature: Feature) -> Spot {
  Spot { point: Vector { x, y, z }, feature }
}

pub fn is_near(a: Vector, b: Vector) -> Bool { (a - b).length() <= 1e-12 }

// Returns the distance and spots that each query finds, with the shapes given in each order.
pub fn every_answer(a: Shape, b: Shape) -> [Gap; 4] {
  signed = separation(a, b)
  swapped = separation(b, a).swapped()
  [
    between(a, b),
    between(b, a).swapped(),
    gap(signed.distance, signed.first, signed.second),
    gap(swapped.distance, swapped.first, swapped.second),
  ]
}

pub fn expect_gap(a: Shape, b: Shape, expected: Gap, error: F64 = 1e-12) {
  for found in every_answer(a, b) { expect_near(found, expected, error) }
}

// A distance of 0 has to be exact, and so do the features.
pub fn expect_near(found: Gap, expected: Gap, error: F64 = 1e-12) {
  expect found.distance.is_near(expected.distance, error)
  expect (found.distance == 0) == (expected.distance == 0)
  for (own, wanted) in [(found.first, expected.first), (found.second, expected.second)] {
    expect own.feature == wanted.feature
    expect (own.point - wanted.point).length() <= error
  }
}
