// Tries the rules for a slide on generated shapes of every pair of kinds.
import closest { Shape, Vector, between, separation }
import random { Rng }
import vectors { vec3 }
import ./answers { accuracy, expect_exact_answer }
import ./scenes {
  Kind, Recipe, any_power, any_vector, grid_point, needle_scene, overlapping_scene, scene, small,
}

fn any_scene(edit rng: Rng, first: Kind, second: Kind) -> (Recipe, Recipe) {
  match rng.below(3) {
    0 => scene(edit rng, first, second)
    1 => overlapping_scene(edit rng, first, second)
    else => needle_scene(edit rng, first, second)
  }
}

// Returns a step that keeps a shape on its grid, takes it to the origin, or is anything from less
// than its rounding to far more than its size.
fn any_step(edit rng: Rng, recipe: Recipe) -> Vector {
  match rng.below(4) {
    0 => grid_point(edit rng, 3)
    1 => -recipe.corners[0]
    2 => any_vector(edit rng) * small(edit rng, 18)
    else => any_vector(edit rng) / small(edit rng, 18)
  }
}

fn expect_same_answers(shape: Shape, expected: Shape, other: Shape) {
  expect between(shape, other) == between(expected, other)
  expect between(other, shape) == between(other, expected)
  expect separation(shape, other) == separation(expected, other)
  expect separation(other, shape) == separation(other, expected)
}

test "a slid shape agrees with the exact model, and further out with one that's made there" (
  seed: u64,
) {
  set_time_limit(300s)
  var rng = random.new(seed)
  for first in Kind.all {
    for second in Kind.all {
      var (a, b) = any_scene(edit rng, first, second)
      power = any_power(edit rng, most: 890)  // This leaves room for the step.
      step = any_step(edit rng, a).map(x => x.ldexp(power))
      (a, b) = (a.scaled(power), b.scaled(power))
      if rng.chance(0.7) { b = b.moved(step) }
      expect_exact_answer(a.slid_by(step), b)
      expect_exact_answer(a.moved(step), b)

      // The package and the recipe round a box's largest coordinate differently.
      if a.moved(step).reach() >= a.reach() * (1.0 + 1e-14) {
        expect_same_answers(a.shape().slid_by(step), a.moved(step).shape(), b.shape())
      }
    }
  }
}

test "sliding both shapes by the same vector keeps their signed distance" (seed: u64) {
  var rng = random.new(seed)
  for first in Kind.all {
    for second in Kind.all {
      var (a, b) = any_scene(edit rng, first, second)
      power = any_power(edit rng, most: 890)  // This leaves room for the step.
      step = any_step(edit rng, a).map(x => x.ldexp(power))
      (a, b) = (a.scaled(power), b.scaled(power))
      before = separation(a.shape(), b.shape()).distance
      after = separation(a.shape().slid_by(step), b.shape().slid_by(step)).distance
      sizes = [a, b, a.moved(step), b.moved(step)].map(recipe => max(recipe.reach(), recipe.radius))
      largest = sizes.max() else panic("there are four")
      expect (after - before).abs() <= accuracy * max(largest, F64.smallest_normal())
    }
  }
}

test "sliding by zero changes no answer" (seed: u64) {
  var rng = random.new(seed)
  for first in Kind.all {
    for second in Kind.all {
      (a, b) = any_scene(edit rng, first, second)
      for shape in [a.shape(), a.shape().slid_by(any_step(edit rng, a))] {
        expect_same_answers(shape.slid_by(vec3(0, 0, 0)), shape, b.shape())
      }
    }
  }
}

test "sliding along a separation's direction by the depth leaves the shapes touching" (seed: u64) {
  var rng = random.new(seed)
  for first in Kind.all {
    for second in Kind.all {
      (a, b) = overlapping_scene(edit rng, first, second)
      found = separation(a.shape(), b.shape())
      error = 2.0 * accuracy * (max(a.reach(), b.reach()) + a.radius + b.radius + 1.0)
      for room in [0.0, 1.0] {
        slid = b.shape().slid_by(found.direction * (room - found.distance))
        expect separation(a.shape(), slid).distance.is_near(room, error)
      }
    }
  }
}

test "a shape that's slid away and back keeps its size, however far it went" (seed: u64) {
  var rng = random.new(seed)
  for first in Kind.all {
    for second in Kind.all {
      (a, b) = any_scene(edit rng, first, second)
      step = any_vector(edit rng) / small(edit rng, 290)
      expect_same_answers(a.shape().slid_by(step).slid_by(-step), a.shape(), b.shape())
    }
  }
}

test "a path of small steps ends where one slide by their exact sum does" (seed: u64) {
  var rng = random.new(seed)
  for kind in Kind.all {
    (a, b) = any_scene(edit rng, kind, Kind.all[rng.below(Kind.all.size)])
    step = any_step(edit rng, a)
    var slid = a.shape()
    for _ in 0..256 { slid = slid.slid_by(step / 256.0) }
    expect_same_answers(slid, a.shape().slid_by(step), b.moved(step).shape())
  }
}
