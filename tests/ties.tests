// Separations of shapes whose corners are small whole numbers. Most have a tie of some kind, but
// what isn't on a corner or an edge is well clear of it, so names and middles aren't in doubt.
import closest { Shape, Vector, separation }
import random
import vectors { vec3 }
import ./answers { accuracy, expect_exact_separation, is_smallest_feature }
import ./exact { hull_distance }
import ./helpers { spot }
import ./scenes { Kind, Recipe, whole_shape }

test "an overlap names the smallest feature, and not one that's only a rounding away" (seed: u64) {
  set_time_limit(300s)
  var rng = random.new(seed)
  for first in Kind.all {
    for second in Kind.all[Int(first)..] {
      (a, b) = (whole_shape(edit rng, first), whole_shape(edit rng, second))
      expect_exact_separation(a, b)
      found = separation(a.shape(), b.shape())
      if found.distance <= 0 {
        expect is_smallest_feature(a, found.first, accuracy, margin: 1e-7)
        expect is_smallest_feature(b, found.second, accuracy, margin: 1e-7)
      }
    }
  }
}

test "a segment or a capsule reports the middle of whatever stretch meets after the slide" (
  seed: u64,
) {
  set_time_limit(300s)
  var rng = random.new(seed)
  for first in [Kind.segment, :capsule] {
    for second in Kind.all {
      (a, b) = (whole_shape(edit rng, first), whole_shape(edit rng, second))
      found = separation(a.shape(), b.shape())
      if found.distance > 0 { continue }

      // From the middle, the shapes stay in touch just as far in both directions.
      slid = b.moved(found.direction * -found.distance)
      along = (a.corners[1] - a.corners[0]).normalize_or_zero()
      for length in [0.013, 0.31, 0.73, 1.27, 2.13] {
        (ahead, behind) = (found.first.point + along * length, found.first.point - along * length)
        expect is_in_both(a, slid, ahead) == is_in_both(a, slid, behind)
      }
    }
  }
}

fn is_in_both(a: Recipe, b: Recipe, point: Vector) -> Bool {
  [a, b].all(shape => hull_distance(shape.corners, [point]) <= shape.radius + 1e-13)
}

test "a corner that rests on a segment is named, though the segment passes low over the face" {
  rod = Shape.segment(vec3(2, 0, 0), vec3(5, 0, 0))
  found = separation(rod, Shape.triangle(vec3(-5, 0, 1), vec3(-1, -5, -3), vec3(3, 0, 0)))
  expect found.distance == 0 and found.second == spot(3, 0, 0, :corner(2))
}
