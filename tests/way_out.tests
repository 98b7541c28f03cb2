// Tries the rules for a separation on generated shapes of every pair of kinds. The scenes in
// rules.tests are judged for it too.
import closest { Shape, Vector, separation }
import random
import vectors { vec3 }
import ./answers { expect_exact_separation }
import ./exact { hull_distance }
import ./scenes {
  Kind, Recipe, any_power, box_corners, needle_scene, overlapping_scene, scene, small,
}

test "the way out of an overlap agrees with the exact model, at any size" (seed: u64) {
  set_time_limit(300s)
  var rng = random.new(seed)
  for first in Kind.all {
    for second in Kind.all {
      (a, b) = overlapping_scene(edit rng, first, second)
      power = any_power(edit rng)
      expect_exact_separation(a.scaled(power), b.scaled(power))
    }
  }
}

test "so does the way out for needles and nearly parallel edges" (seed: u64) {
  set_time_limit(300s)
  var rng = random.new(seed)
  for first in Kind.all {
    for second in Kind.all[Int(first)..] {
      (a, b) = needle_scene(edit rng, first, second)
      expect_exact_separation(a, b)
    }
  }
}

test "so does the way out for shapes that are a hair apart, or a hair into each other" (seed: u64) {
  set_time_limit(300s)
  var rng = random.new(seed)
  for first in Kind.all {
    for second in Kind.all {
      (a, b) = if rng.chance(0.7) {
        scene(edit rng, first, second)
      } else {
        needle_scene(edit rng, first, second)
      }

      found = separation(a.shape(), b.shape())
      hair = rng.normal() * small(edit rng, 16)
      expect_exact_separation(a, b.moved(found.direction * (hair - found.distance)))
    }
  }
}

test "a capsule's points are in line with the way out, though it's taken for parallel to a speck" {
  ends: List<Vector> = [vec3(1, 2.8e-7, -1.9e-7), vec3(-3, 0, 0)]
  speck = box_corners(vec3(-2, -1.5, -4.7e-8), vec3(-2, -1.4999999, 4.7e-8))
  arm = Recipe { kind: :capsule, corners: ends, radius: each(1.0, 1.5, 2.0) }
  expect_exact_separation(arm, Recipe { kind: :box, corners: speck })
}

test "so are a sphere's, at a needle's blunt end" {
  center = vec3(1.0831155986612035, -0.9698141190743558, 1.6989176482697983)
  needle: List<Vector> = [
    vec3(0.6337794733036588, -1.2670903862480905, 0.9553784417816619),
    vec3(0.700316911507195, -1.1890130952029403, 0.8839522145657862),
    vec3(0.6337794732940438, -1.2670903862667047, 0.9553784417949146),
  ]

  ball = Recipe { kind: :sphere, corners: [center], radius: 1 }
  expect_exact_separation(ball, Recipe { kind: :triangle, corners: needle })
}

test "so are a cap's, just over a needle's face" {
  ends: List<Vector> = [
    vec3(0.2441961124967423, -0.8377595406711608, 1.4883923588201735),
    vec3(1.2441961124967422, -0.8377595406711608, 0.48839235882017346),
  ]

  blunt = vec3(0.9999996167729623, 4.0607117843138273e-7, 8.881642759536668e-7)
  needle = Recipe { kind: :triangle, corners: [vec3(3, 0, -1), blunt, vec3(1, 0, 0)] }
  expect_exact_separation(needle, Recipe { kind: :capsule, corners: ends, radius: 1 })
}

test "the largest overlaps have a finite answer" {
  most = closest.max_coordinate
  (low, high) = (vec3(-most, -most, -most), vec3(most, most, most))
  shapes = [
    Shape.box(low, high),
    Shape.turned_box(high, high, vec3(1, 1, 1), vec3(1, 0, 0)),
    Shape.triangle(low, high, vec3(most, -most, 0)),
    Shape.capsule(low, high, most),
    Shape.capsule(vec3(0, 0, 0), vec3(1e-300, 0, 0), most),
    Shape.sphere(vec3(5e-324, 0, 0), most),
    Shape.point(vec3(0, 0, 0)),
  ]

  for a in shapes {
    for b in shapes {
      found = separation(a, b)
      expect found.distance.is_finite() and found.direction.length().is_near(1, 1e-15)
      expect found.first.point.is_finite() and found.second.point.is_finite()
    }
  }
}

test "swapping the shapes turns the answer around exactly, ties included" (seed: u64) {
  var rng = random.new(seed)
  for first in Kind.all {
    for second in Kind.all {
      (a, b) = overlapping_scene(edit rng, first, second)
      (found, swapped) = (separation(a.shape(), b.shape()), separation(b.shape(), a.shape()))
      expect found.distance == swapped.distance
      if found != swapped.swapped() {
        expect a.radius == b.radius and covers(a, b) and covers(b, a)
      }
    }
  }
}

// Returns true if each corner of `b` is in `a`, or within the bound for collapsing it to `a`.
fn covers(a: Recipe, b: Recipe) -> Bool {
  b.corners.all(corner => hull_distance(a.corners, [corner]) <= 4e-15 * b.reach())
}

test "a collapsed shape gets exactly the separation of the simpler one, ties included" (seed: u64) {
  var rng = random.new(seed)
  for kind in Kind.all {
    (segment, recipe) = overlapping_scene(edit rng, :segment, kind)
    (a, b, other) = (segment.corners[0], segment.corners[1], recipe.shape())
    above = a + vec3(0.0, 0, 2)
    pairs = [
      (Shape.triangle(a, b, a), Shape.segment(a, b)),
      (Shape.triangle(a, above, a + vec3(0.0, 0, 1)), Shape.segment(a, above)),
      (Shape.triangle(a, a, a), Shape.point(a)),
      (Shape.capsule(a, b, 0), Shape.segment(a, b)),
      (Shape.capsule(a, a, 1), Shape.sphere(a, 1)),
      (Shape.sphere(a, 0), Shape.point(a)),
      (Shape.box(a, a), Shape.point(a)),
    ]

    for (collapsed, simple) in pairs {
      expect separation(collapsed, other) == separation(simple, other)
      expect separation(simple, collapsed) == separation(simple, simple)
    }

    // A box keeps its own corner numbers.
    found = separation(Shape.box(a, above), other)
    var expected = separation(Shape.segment(a, above), other)
    expected.first.feature = found.first.feature
    expect found == expected
  }
}

test "a change of units changes no choice of direction, point or feature" (seed: u64) {
  var rng = random.new(seed)
  for first in Kind.all {
    for second in Kind.all {
      (a, b) = overlapping_scene(edit rng, first, second)
      expected = separation(a.shape(), b.shape())
      for power in [-700, -30, 30, 700] {
        found = separation(a.scaled(power).shape(), b.scaled(power).shape())
        expect found.distance == expected.distance.ldexp(power)
        expect found.direction == expected.direction
        for (spot, unscaled) in [(found.first, expected.first), (found.second, expected.second)] {
          expect spot.point == unscaled.point.map(x => x.ldexp(power))
          expect spot.feature == unscaled.feature
        }
      }
    }
  }
}
