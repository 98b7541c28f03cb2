// Tries the rules for a separation on generated shapes of every pair of kinds. The scenes in
// rules.tests are judged for it too.
import closest { Vector, separation }
import random
import vectors { vec3 }
import ./answers { expect_exact_separation }
import ./scenes { Kind, Recipe, box_corners, needle_scene, overlapping_scene, scene, small }

test "the way out of an overlap agrees with the exact model, at any size" (seed: u64) {
  set_time_limit(300s)
  var rng = random.new(seed)
  for first in Kind.all {
    for second in Kind.all {
      (a, b) = overlapping_scene(edit rng, first, second)
      shift = if rng.chance(0.7) { 0 } else { rng.between(-1074, 960) }
      expect_exact_separation(a.scaled(shift), b.scaled(shift))
    }
  }
}

test "so does the way out for needles and nearly parallel edges" (seed: u64) {
  set_time_limit(300s)
  var rng = random.new(seed)
  for first in Kind.all {
    for second in Kind.all[Int(first)..] {
      (a, b) = needle_scene(edit rng, first, second)
      expect_exact_separation(a, b)
    }
  }
}

test "so does the way out for shapes that are a hair apart, or a hair into each other" (seed: u64) {
  set_time_limit(300s)
  var rng = random.new(seed)
  for first in Kind.all {
    for second in Kind.all {
      (a, b) = if rng.chance(0.7) {
        scene(edit rng, first, second)
      } else {
        needle_scene(edit rng, first, second)
      }

      found = separation(a.shape(), b.shape())
      hair = rng.normal() * small(edit rng, 16)
      expect_exact_separation(a, b.moved(found.direction * (hair - found.distance)))
    }
  }
}

test "a capsule's points are in line with the way out, though it's taken for parallel to a speck" {
  ends: List<Vector> = [vec3(1, 2.8e-7, -1.9e-7), vec3(-3, 0, 0)]
  speck = box_corners(vec3(-2, -1.5, -4.7e-8), vec3(-2, -1.4999999, 4.7e-8))
  arm = Recipe { kind: :capsule, corners: ends, radius: each(1.0, 1.5, 2.0) }
  expect_exact_separation(arm, Recipe { kind: :box, corners: speck })
}

test "so are a sphere's, at a needle's blunt end" {
  center = vec3(1.0831155986612035, -0.9698141190743558, 1.6989176482697983)
  needle: List<Vector> = [
    vec3(0.6337794733036588, -1.2670903862480905, 0.9553784417816619),
    vec3(0.700316911507195, -1.1890130952029403, 0.8839522145657862),
    vec3(0.6337794732940438, -1.2670903862667047, 0.9553784417949146),
  ]

  ball = Recipe { kind: :sphere, corners: [center], radius: 1 }
  expect_exact_separation(ball, Recipe { kind: :triangle, corners: needle })
}

test "so are a cap's, just over a needle's face" {
  ends: List<Vector> = [
    vec3(0.2441961124967423, -0.8377595406711608, 1.4883923588201735),
    vec3(1.2441961124967422, -0.8377595406711608, 0.48839235882017346),
  ]

  blunt = vec3(0.9999996167729623, 4.0607117843138273e-7, 8.881642759536668e-7)
  needle = Recipe { kind: :triangle, corners: [vec3(3, 0, -1), blunt, vec3(1, 0, 0)] }
  expect_exact_separation(needle, Recipe { kind: :capsule, corners: ends, radius: 1 })
}
