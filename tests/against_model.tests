// Has the exact model judge generated shapes of every pair of kinds, and a few pairs whose closest
// points were once askew.
import closest { Vector, between, separation }
import random
import vectors { vec3 }
import ./answers { expect_exact_answer, expect_exact_separation }
import ./scenes {
  Kind, Recipe, any_power, box_corners, needle_scene, overlapping_scene, scene, small, thin_scene,
}

const scenes_per_run = 4

test "every answer agrees with the exact model" (seed: u64) {
  set_time_limit(300s)
  var rng = random.new(seed)
  for first in Kind.all {
    for second in Kind.all[Int(first)..] {
      for _ in 0..scenes_per_run {
        (a, b) = scene(edit rng, first, second)
        expect_exact_answer(a, b)
      }
    }
  }
}

test "so does the answer for shapes of any size, or of very different sizes" (seed: u64) {
  set_time_limit(300s)
  var rng = random.new(seed)
  for first in Kind.all {
    for second in Kind.all[Int(first)..] {
      (a, b) = scene(edit rng, first, second)

      // Besides the ends of the range, these are around where the package starts to rescale.
      powers = [rng.between(-1074, 960), rng.between(-1074, -1010), 960, 165, -165, 0]
      a_power = powers[rng.below(6)]
      b_power = if rng.chance(0.6) { a_power } else { powers[rng.below(6)] }
      expect_exact_answer(a.scaled(a_power), b.scaled(b_power))
    }
  }
}

test "so does the answer for shapes that only just touch" (seed: u64) {
  set_time_limit(300s)
  var rng = random.new(seed)
  for first in Kind.all {
    for second in Kind.all[Int(first)..] {
      (a, b) = scene(edit rng, first, second)
      found = between(a.shape(), b.shape())
      expect_exact_answer(a, b.moved(found.first.point - found.second.point))
    }
  }
}

test "so does the answer for shapes that share a corner, as neighbors in a mesh do" (seed: u64) {
  set_time_limit(300s)
  var rng = random.new(seed)
  for first in Kind.all {
    for second in [Kind.point, :segment, :triangle, :capsule] {
      var (a, b) = scene(edit rng, first, second)
      if rng.chance(0.5) { b = b.scaled(rng.between(-12, 12)) }
      b.corners[rng.below(b.corners.size)] = a.corners[rng.below(a.corners.size)]
      expect_exact_answer(a, b)
    }
  }
}

test "so does the answer close to a needle or a sliver" (seed: u64) {
  set_time_limit(300s)
  var rng = random.new(seed)
  for first in [Kind.triangle, :box, :turned_box] {
    for second in Kind.all {
      // A triangle has the most ways to be thin.
      for _ in 0..(if first == :triangle { 8 } else { 1 }) {
        (a, b) = thin_scene(edit rng, first, second)
        expect_exact_answer(a, b)
      }
    }
  }
}

test "the way out of an overlap agrees with the exact model, at any size" (seed: u64) {
  set_time_limit(300s)
  var rng = random.new(seed)
  for first in Kind.all {
    for second in Kind.all {
      (a, b) = overlapping_scene(edit rng, first, second)
      power = any_power(edit rng)
      expect_exact_separation(a.scaled(power), b.scaled(power))
    }
  }
}

test "so does the way out for needles and nearly parallel edges" (seed: u64) {
  set_time_limit(300s)
  var rng = random.new(seed)
  for first in Kind.all {
    for second in Kind.all[Int(first)..] {
      (a, b) = needle_scene(edit rng, first, second)
      expect_exact_separation(a, b)
    }
  }
}

test "so does the way out for shapes that are a hair apart, or a hair into each other" (seed: u64) {
  set_time_limit(300s)
  var rng = random.new(seed)
  for first in Kind.all {
    for second in Kind.all {
      (a, b) = if rng.chance(0.7) {
        scene(edit rng, first, second)
      } else {
        needle_scene(edit rng, first, second)
      }

      found = separation(a.shape(), b.shape())
      hair = rng.normal() * small(edit rng, 16)
      expect_exact_separation(a, b.moved(found.direction * (hair - found.distance)))
    }
  }
}

test "a capsule's points are in line with the way out, though it's taken for parallel to a speck" {
  ends: List<Vector> = [vec3(1, 2.8e-7, -1.9e-7), vec3(-3, 0, 0)]
  speck = box_corners(vec3(-2, -1.5, -4.7e-8), vec3(-2, -1.4999999, 4.7e-8))
  arm = Recipe { kind: :capsule, corners: ends, radius: each(1.0, 1.5, 2.0) }
  expect_exact_separation(arm, Recipe { kind: :box, corners: speck })
}

test "so are a sphere's, at a needle's blunt end" {
  center = vec3(1.0831155986612035, -0.9698141190743558, 1.6989176482697983)
  needle: List<Vector> = [
    vec3(0.6337794733036588, -1.2670903862480905, 0.9553784417816619),
    vec3(0.700316911507195, -1.1890130952029403, 0.8839522145657862),
    vec3(0.6337794732940438, -1.2670903862667047, 0.9553784417949146),
  ]

  ball = Recipe { kind: :sphere, corners: [center], radius: 1 }
  expect_exact_separation(ball, Recipe { kind: :triangle, corners: needle })
}

test "so are a cap's, just over a needle's face" {
  ends: List<Vector> = [
    vec3(0.2441961124967423, -0.8377595406711608, 1.4883923588201735),
    vec3(1.2441961124967422, -0.8377595406711608, 0.48839235882017346),
  ]

  blunt = vec3(0.9999996167729623, 4.0607117843138273e-7, 8.881642759536668e-7)
  needle = Recipe { kind: :triangle, corners: [vec3(3, 0, -1), blunt, vec3(1, 0, 0)] }
  expect_exact_separation(needle, Recipe { kind: :capsule, corners: ends, radius: 1 })
}
