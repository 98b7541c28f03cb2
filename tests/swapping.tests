// Swapping the shapes swaps each query's answer.
import closest { Shape, between, separation }
import random
import vectors { vec3 }
import ./exact { hull_distance }
import ./scenes { Kind, Recipe, overlapping_scene, scene }

test "swapping the shapes swaps the answer exactly" (seed: u64) {
  var rng = random.new(seed)
  for first in Kind.all {
    for second in Kind.all {
      (a, b) = scene(edit rng, first, second)
      expect between(a.shape(), b.shape()) == between(b.shape(), a.shape()).swapped()
      expect between(a.shape(), a.shape()) == between(a.shape(), a.shape()).swapped()
    }
  }
}

test "the point that two shapes share has the same sign of zero in either order" {
  (a, b) = (Shape.point(vec3(-0.0, 0, 0)), Shape.point(vec3(0.0, 0, 0)))
  expect between(a, b).first.point.x.bits() == between(b, a).second.point.x.bits()
}

test "swapping the shapes turns the answer around exactly, ties included" (seed: u64) {
  var rng = random.new(seed)
  for first in Kind.all {
    for second in Kind.all {
      (a, b) = overlapping_scene(edit rng, first, second)
      (found, swapped) = (separation(a.shape(), b.shape()), separation(b.shape(), a.shape()))
      expect found.distance == swapped.distance
      if found != swapped.swapped() {
        expect a.radius == b.radius and covers(a, b) and covers(b, a)
      }
    }
  }
}

// Returns true if each corner of `b` is in `a`, or within the bound for collapsing it to `a`.
fn covers(a: Recipe, b: Recipe) -> Bool {
  b.corners.all(corner => hull_distance(a.corners, [corner]) <= 4e-15 * b.reach())
}
