// A shape that has collapsed is answered as the simpler one.
import closest { Shape, Spot, between, separation }
import random
import vectors { vec3 }
import ./helpers { spot }
import ./scenes { Kind, overlapping_scene, scene }
import ./shapes { crate, pipe, rail }

test "a segment with no length is a point" {
  expect between(Shape.segment(vec3(1, 2, 3), vec3(1, 2, 3)), rail())
    == between(Shape.point(vec3(1, 2, 3)), rail())
}

test "a segment that's shorter than its rounding is the same point either way round" {
  (a, b) = (vec3(1.0, 2, 3), vec3(1.0, 2, F64(3).nextafter(4)))
  expect between(Shape.segment(a, b), rail()).first == Spot { point: a, feature: :corner(0) }
  expect between(Shape.segment(b, a), rail()).first == Spot { point: a, feature: :corner(1) }
}

test "a collapsed triangle gives exactly the answer of its segment or point" (seed: u64) {
  var rng = random.new(seed)
  for kind in Kind.all {
    (segment, other) = scene(edit rng, :segment, kind)
    (a, b) = (segment.corners[0], segment.corners[1])
    expected = between(segment.shape(), other.shape())

    // On a segment that's only a few roundings long, a third corner is beside an end, and so is
    // named if the other shape has a corner there too.
    var middle = a.mix(b, 0.3)
    if other.corners.has(middle) and (middle - a).length() <= 4e-15 * segment.reach() { middle = a }
    for [p, q, r] in [[a, b, a], [a, a, b], [b, a, b], [middle, a, b], [b, middle, a]] {
      found = between(Shape.triangle(p, q, r), other.shape())
      expect found.distance == expected.distance
      expect found.first.point == expected.first.point and found.second == expected.second
    }

    expect between(Shape.triangle(a, b, middle), other.shape()) == expected
    expect between(Shape.triangle(a, a, a), other.shape()) == between(Shape.point(a), other.shape())
  }
}

test "a doubled corner gives the segment's answer, even if its length is too small to square" {
  (a, b) = (vec3(1.0, 0, 0), vec3(1.0, -1e-200, 0))
  other = Shape.point(vec3(9, 9, 9))
  expect between(Shape.triangle(a, a, b), other).first.point
    == between(Shape.segment(a, b), other).first.point
}

test "a collapsed triangle's corners keep their numbers" {
  flat = Shape.triangle(vec3(0.3, 0.6, 0.9), vec3(0.1, 0.2, 0.3), vec3(0.7, 1.4, 2.1))
  expect between(flat, Shape.point(vec3(0, 0, 0))).first.feature == :corner(1)
  expect between(flat, Shape.point(vec3(0.3, 0.6, 0.9))).first.feature == :edge(1, 2)
  doubled = Shape.triangle(vec3(0, 0, 0), vec3(0, 0, 0), vec3(2, 0, 0))
  expect between(doubled, Shape.point(vec3(1, 1, 0))).first.feature == :edge(0, 2)
}

test "a flat box is a rectangle that's named by its low side" {
  sheet = Shape.box(vec3(0, 0, 1), vec3(8, 4, 1))
  expect between(sheet, Shape.point(vec3(1, 1, 9))).first == spot(1, 1, 1, :box_face(:low_z))
  expect between(sheet, Shape.point(vec3(9, 9, 9))).first == spot(8, 4, 1, :corner(3))
}

test "a thinner box is a segment or a point" {
  rod = Shape.box(vec3(1, 0, 1), vec3(1, 8, 1))
  expect between(rod, Shape.segment(vec3(4, 4, 1), vec3(4, 20, 1))).first
    == spot(1, 6, 1, :edge(0, 2))
  speck = vec3(9.0, 9, 9)
  expect between(Shape.box(speck, speck), crate()) == between(Shape.point(speck), crate())
}

test "a collapsed sphere or capsule is answered as the simpler shape" {
  (a, b) = (vec3(1.0, 5, 3), vec3(4.0, 6, 2))
  expect between(Shape.sphere(a, 0), pipe()) == between(Shape.point(a), pipe())
  expect between(Shape.capsule(a, b, 0), pipe()) == between(Shape.segment(a, b), pipe())
  expect between(Shape.capsule(a, a, 1), pipe()) == between(Shape.sphere(a, 1), pipe())
}

test "a collapsed shape gets exactly the separation of the simpler one, ties included" (seed: u64) {
  var rng = random.new(seed)
  for kind in Kind.all {
    (segment, recipe) = overlapping_scene(edit rng, :segment, kind)
    (a, b, other) = (segment.corners[0], segment.corners[1], recipe.shape())
    above = a + vec3(0.0, 0, 2)
    pairs = [
      (Shape.triangle(a, b, a), Shape.segment(a, b)),
      (Shape.triangle(a, above, a + vec3(0.0, 0, 1)), Shape.segment(a, above)),
      (Shape.triangle(a, a, a), Shape.point(a)),
      (Shape.capsule(a, b, 0), Shape.segment(a, b)),
      (Shape.capsule(a, a, 1), Shape.sphere(a, 1)),
      (Shape.sphere(a, 0), Shape.point(a)),
      (Shape.box(a, a), Shape.point(a)),
    ]

    for (collapsed, simple) in pairs {
      expect separation(collapsed, other) == separation(simple, other)
      expect separation(simple, collapsed) == separation(simple, simple)
    }

    // A box keeps its own corner numbers.
    found = separation(Shape.box(a, above), other)
    var expected = separation(Shape.segment(a, above), other)
    expected.first.feature = found.first.feature
    expect found == expected
  }
}
