// Tries the rules in NOTES.md on generated shapes of every pair of kinds.
import closest { Shape, Vector, between }
import random
import vectors { vec3 }
import ./answers { accuracy, expect_exact_answer }
import ./scenes { Frame, Kind, grid_point, scene, thin_scene }

const scenes_per_run = 4

test "every answer agrees with the exact model" (seed: u64) {
  set_time_limit(300s)
  var rng = random.new(seed)
  for first in Kind.all {
    for second in Kind.all[Int(first)..] {
      for _ in 0..scenes_per_run {
        (a, b) = scene(edit rng, first, second)
        expect_exact_answer(a, b)
      }
    }
  }
}

test "so does the answer for shapes of any size, or of very different sizes" (seed: u64) {
  set_time_limit(300s)
  var rng = random.new(seed)
  for first in Kind.all {
    for second in Kind.all[Int(first)..] {
      (a, b) = scene(edit rng, first, second)

      // Besides the ends of the range, these are around where the package starts to rescale.
      powers = [rng.between(-1074, 960), rng.between(-1074, -1010), 960, 165, -165, 0]
      a_power = powers[rng.below(6)]
      b_power = if rng.chance(0.6) { a_power } else { powers[rng.below(6)] }
      expect_exact_answer(a.scaled(a_power), b.scaled(b_power))
    }
  }
}

test "so does the answer for shapes that only just touch" (seed: u64) {
  set_time_limit(300s)
  var rng = random.new(seed)
  for first in Kind.all {
    for second in Kind.all[Int(first)..] {
      (a, b) = scene(edit rng, first, second)
      found = between(a.shape(), b.shape())
      expect_exact_answer(a, b.moved(found.first.point - found.second.point))
    }
  }
}

test "so does the answer for shapes that share a corner, as neighbors in a mesh do" (seed: u64) {
  set_time_limit(300s)
  var rng = random.new(seed)
  for first in Kind.all {
    for second in [Kind.point, :segment, :triangle, :capsule] {
      var (a, b) = scene(edit rng, first, second)
      if rng.chance(0.5) { b = b.scaled(rng.between(-12, 12)) }
      b.corners[rng.below(b.corners.size)] = a.corners[rng.below(a.corners.size)]
      expect_exact_answer(a, b)
    }
  }
}

test "so does the answer close to a needle or a sliver" (seed: u64) {
  set_time_limit(300s)
  var rng = random.new(seed)
  for first in [Kind.triangle, :box, :turned_box] {
    for second in Kind.all {
      // A triangle has the most ways to be thin.
      for _ in 0..(if first == :triangle { 8 } else { 1 }) {
        (a, b) = thin_scene(edit rng, first, second)
        expect_exact_answer(a, b)
      }
    }
  }
}

test "the largest shapes have a finite answer" {
  most = closest.max_coordinate
  (low, high) = (vec3(-most, -most, -most), vec3(most, most, most))
  expect closest.distance(Shape.point(low), Shape.point(high)).is_near(most * F64(12).sqrt(), 1e286)

  turned = Shape.turned_box(high, high, vec3(1, 1, 1), vec3(1, 0, 0))
  found = between(turned, Shape.capsule(low, vec3(-most, -most, most / 2.0), most))
  expect found.distance.is_finite()
    and found.first.point.is_finite()
    and found.second.point.is_finite()
}

test "a radius may dwarf the coordinates" {
  found = between(Shape.sphere(vec3(0, 0, 0), 1e300), Shape.sphere(vec3(1e-300, 0, 0), 1e-320))
  expect found.distance == 0 and found.first.feature == :inside
}

test "swapping the shapes swaps the answer exactly" (seed: u64) {
  var rng = random.new(seed)
  for first in Kind.all {
    for second in Kind.all {
      (a, b) = scene(edit rng, first, second)
      expect between(a.shape(), b.shape()) == between(b.shape(), a.shape()).swapped()
      expect between(a.shape(), a.shape()) == between(a.shape(), a.shape()).swapped()
    }
  }
}

// Scaling by a power of two rounds nothing. So this notices a tie that's broken by comparing a
// length with an area, or a tolerance that isn't rescaled, though the distance would still be
// right.
test "a change of units changes no choice of point or feature" (seed: u64) {
  var rng = random.new(seed)
  for first in Kind.all {
    for second in Kind.all {
      (a, b) = scene(edit rng, first, second)
      expected = between(a.shape(), b.shape())
      for power in [-700, -30, 30, 700] {
        found = between(a.scaled(power).shape(), b.scaled(power).shape())
        expect found.distance == expected.distance.ldexp(power)
        for (spot, unscaled) in [(found.first, expected.first), (found.second, expected.second)] {
          expect spot.point == unscaled.point.map(x => x.ldexp(power))
          expect spot.feature == unscaled.feature
        }
      }
    }
  }
}

test "parallel segments report the middle however they're turned" (seed: u64) {
  var rng = random.new(seed)
  for _ in 0..50 {
    frame = Frame.random(edit rng)
    (a, b, c, d) = (rng.normal(), rng.normal(), rng.normal(), rng.normal())
    low = max(min(a, b), min(c, d))
    high = min(max(a, b), max(c, d))
    if low >= high { continue }

    (y, z) = (grid_point(edit rng, 2).y, grid_point(edit rng, 2).z)
    found = between(
      Shape.segment(
        frame.place(Vector { x: a, y: 0, z: 0 }),
        frame.place(Vector { x: b, y: 0, z: 0 }),
      ),
      Shape.segment(frame.place(Vector { x: c, y, z }), frame.place(Vector { x: d, y, z })),
    )

    // Rounding tilts a short segment, and that moves the span more the further off the other is.
    error =
      accuracy * (frame.origin.length() + 4.0) * (1.0 + 1.0 / max((a - b).abs(), (c - d).abs()))
    middle = (low + high) / 2.0
    expect (found.first.point - frame.place(Vector { x: middle, y: 0, z: 0 })).length() <= error
    expect (found.second.point - frame.place(Vector { x: middle, y, z })).length() <= error
  }
}

test "so do the parallel edges of triangles and boxes" (seed: u64) {
  var rng = random.new(seed)
  frame = Frame.random(edit rng)
  [x, y, z] = frame.axes
  gap = each(1e-6, 1.0, 50.0)

  // The first shapes have an edge from 0 to 4 along x, and the second have one from 1 to 9 above
  // it.
  first = each(
    Shape.triangle(
      frame.place(vec3(0, 0, 0)),
      frame.place(vec3(4, 0, 0)),
      frame.place(vec3(7, 1, -3)),
    ),
    Shape.turned_box(frame.place(vec3(2, 0, -F64(2).sqrt())), vec3(2, 1, 1), x, y + z),
  )

  second = each(
    Shape.triangle(
      frame.place(vec3(1, 0, gap)),
      frame.place(vec3(0, 2, gap + 1.0)),
      frame.place(vec3(9, 0, gap)),
    ),
    Shape.turned_box(frame.place(vec3(5, 0, gap + 5.0)), vec3(4, 3, 4), x, y * 4.0 + z * 3.0),
  )

  found = between(first, second)
  error = accuracy * (frame.origin.length() + gap + 9.0) * (1.0 + gap)
  expect (found.first.point - frame.place(vec3(2.5, 0, 0))).length() <= error
  expect (found.second.point - frame.place(vec3(2.5, 0, gap))).length() <= error
  expect found.first.feature is :edge(_, _) and found.second.feature is :edge(_, _)
}
