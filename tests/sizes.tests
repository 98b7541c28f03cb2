// The ends of the range of sizes, and changes of units.
import closest { Shape, between, separation }
import random
import vectors { vec3 }
import ./scenes { Kind, overlapping_scene, scene }

test "the largest shapes have a finite answer" {
  most = closest.max_coordinate
  (low, high) = (vec3(-most, -most, -most), vec3(most, most, most))
  expect closest.distance(Shape.point(low), Shape.point(high)).is_near(most * F64(12).sqrt(), 1e286)

  turned = Shape.turned_box(high, high, vec3(1, 1, 1), vec3(1, 0, 0))
  found = between(turned, Shape.capsule(low, vec3(-most, -most, most / 2.0), most))
  expect found.distance.is_finite()
    and found.first.point.is_finite()
    and found.second.point.is_finite()
}

test "the largest overlaps have a finite answer" {
  most = closest.max_coordinate
  (low, high) = (vec3(-most, -most, -most), vec3(most, most, most))
  shapes = [
    Shape.box(low, high),
    Shape.turned_box(high, high, vec3(1, 1, 1), vec3(1, 0, 0)),
    Shape.triangle(low, high, vec3(most, -most, 0)),
    Shape.capsule(low, high, most),
    Shape.capsule(vec3(0, 0, 0), vec3(1e-300, 0, 0), most),
    Shape.sphere(vec3(5e-324, 0, 0), most),
    Shape.point(vec3(0, 0, 0)),
  ]

  for a in shapes {
    for b in shapes {
      found = separation(a, b)
      expect found.distance.is_finite() and found.direction.length().is_near(1, 1e-15)
      expect found.first.point.is_finite() and found.second.point.is_finite()
    }
  }
}

test "a radius may dwarf the coordinates" {
  found = between(Shape.sphere(vec3(0, 0, 0), 1e300), Shape.sphere(vec3(1e-300, 0, 0), 1e-320))
  expect found.distance == 0 and found.first.feature == :inside
}

// Scaling by a power of two rounds nothing. So this notices a tie that's broken by comparing a
// length with an area, or a tolerance that isn't rescaled, though the distance would still be
// right.
test "a change of units changes no choice of point or feature" (seed: u64) {
  var rng = random.new(seed)
  for first in Kind.all {
    for second in Kind.all {
      (a, b) = scene(edit rng, first, second)
      expected = between(a.shape(), b.shape())
      for power in [-700, -30, 30, 700] {
        found = between(a.scaled(power).shape(), b.scaled(power).shape())
        expect found.distance == expected.distance.ldexp(power)
        for (spot, unscaled) in [(found.first, expected.first), (found.second, expected.second)] {
          expect spot.point == unscaled.point.map(x => x.ldexp(power))
          expect spot.feature == unscaled.feature
        }
      }
    }
  }
}

test "a change of units changes no choice of direction, point or feature" (seed: u64) {
  var rng = random.new(seed)
  for first in Kind.all {
    for second in Kind.all {
      (a, b) = overlapping_scene(edit rng, first, second)
      expected = separation(a.shape(), b.shape())
      for power in [-700, -30, 30, 700] {
        found = separation(a.scaled(power).shape(), b.scaled(power).shape())
        expect found.distance == expected.distance.ldexp(power)
        expect found.direction == expected.direction
        for (spot, unscaled) in [(found.first, expected.first), (found.second, expected.second)] {
          expect spot.point == unscaled.point.map(x => x.ldexp(power))
          expect spot.feature == unscaled.feature
        }
      }
    }
  }
}
