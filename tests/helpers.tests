// Builds the answers that tests expect, and compares the queries' answers with them. A helper that
// ends in `_equal` allows no rounding. One that ends in `_near` allows 1e-12 in each number, or the
// error that it's given, but the features have to be the very same.
import closest { Feature, Gap, Separation, Shape, Spot, Vector, between, separation }

pub fn gap(distance: F64, first: Spot, second: Spot) -> Gap { Gap { distance, first, second } }

pub fn spot(x: F64, y: F64, z: F64, feature: Feature) -> Spot {
  Spot { point: Vector { x, y, z }, feature }
}

pub fn touching_at(point: Vector, on_first: Feature, on_second: Feature) -> Gap {
  gap(0, Spot { point, feature: on_first }, Spot { point, feature: on_second })
}

pub fn is_near(a: Vector, b: Vector) -> Bool { (a - b).length() <= 1e-12 }

// Returns the distance and spots that each query finds, with the shapes given in each order.
pub fn every_answer(a: Shape, b: Shape) -> [Gap; 4] {
  signed = separation(a, b)
  swapped = separation(b, a).swapped()
  [
    between(a, b),
    between(b, a).swapped(),
    gap(signed.distance, signed.first, signed.second),
    gap(swapped.distance, swapped.first, swapped.second),
  ]
}

pub fn expect_every_answer_equal(a: Shape, b: Shape, expected: Gap) {
  for found in every_answer(a, b) { expect found == expected }
}

// Expects two shapes to get the same answers against another, directions included.
pub fn expect_answers_equal(shape: Shape, expected: Shape, other: Shape) {
  expect between(shape, other) == between(expected, other)
  expect between(other, shape) == between(other, expected)
  expect separation(shape, other) == separation(expected, other)
  expect separation(other, shape) == separation(other, expected)
}

pub fn expect_every_answer_near(a: Shape, b: Shape, expected: Gap, error: F64 = 1e-12) {
  for found in every_answer(a, b) { expect_answer_near(found, expected, error) }
}

// A distance of 0 has to be exact, and then both shapes have to get the same point.
pub fn expect_answer_near(found: Gap, expected: Gap, error: F64 = 1e-12) {
  expect found.distance.is_near(expected.distance, error)
  expect (found.distance == 0) == (expected.distance == 0)
  if found.distance == 0 { expect found.first.point == found.second.point }
  expect_spots_near([found.first, found.second], [expected.first, expected.second], error)
}

// This one may be given a hair's distance where 0 is found. Swapping has to turn it around exactly.
pub fn expect_separation_near(
  a: Shape,
  b: Shape,
  distance: F64,
  direction: Vector,
  spots: [Spot; 2],
) {
  found = separation(a, b)
  expect found.distance.is_near(distance, 1e-12) and is_near(found.direction, direction)
  expect_spots_near([found.first, found.second], spots, 1e-12)
  expect separation(b, a) == Separation {
    distance: found.distance,
    direction: -found.direction,
    first: found.second,
    second: found.first,
  }
}

fn expect_spots_near(found: [Spot; 2], expected: [Spot; 2], error: F64) {
  for i, own in found {
    expect own.feature == expected[i].feature
    expect (own.point - expected[i].point).length() <= error
  }
}
