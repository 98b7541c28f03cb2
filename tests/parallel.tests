// Parallel edges report the middle of their span, in generated scenes. Each kind's own file has the
// cases whose numbers are written out, and lined_up.tests has those of two lined-up boxes.
import closest { Shape, Vector, between, separation }
import random
import vectors { vec3 }
import ./answers { accuracy }
import ./exact { hull_distance }
import ./helpers { is_near }
import ./scenes { Frame, Kind, Recipe, any_height, grid_point, tilted, whole_shape }
import ./shapes { floor_in }

test "parallel segments report the middle however they're turned" (seed: u64) {
  var rng = random.new(seed)
  for _ in 0..50 {
    frame = Frame.random(edit rng)
    (a, b, c, d) = (rng.normal(), rng.normal(), rng.normal(), rng.normal())
    low = max(min(a, b), min(c, d))
    high = min(max(a, b), max(c, d))
    if low >= high { continue }

    (y, z) = (grid_point(edit rng, 2).y, grid_point(edit rng, 2).z)
    found = between(
      Shape.segment(
        frame.place(Vector { x: a, y: 0, z: 0 }),
        frame.place(Vector { x: b, y: 0, z: 0 }),
      ),
      Shape.segment(frame.place(Vector { x: c, y, z }), frame.place(Vector { x: d, y, z })),
    )

    // Rounding tilts a short segment, and that moves the span more the further off the other is.
    error =
      accuracy * (frame.origin.length() + 4.0) * (1.0 + 1.0 / max((a - b).abs(), (c - d).abs()))
    middle = (low + high) / 2.0
    expect (found.first.point - frame.place(Vector { x: middle, y: 0, z: 0 })).length() <= error
    expect (found.second.point - frame.place(Vector { x: middle, y, z })).length() <= error
  }
}

test "so do the parallel edges of triangles and boxes" (seed: u64) {
  var rng = random.new(seed)
  frame = Frame.random(edit rng)
  [x, y, z] = frame.axes
  gap = each(1e-6, 1.0, 50.0)

  // The first shapes have an edge from 0 to 4 along x, and the second have one from 1 to 9 above
  // it.
  first = each(
    Shape.triangle(
      frame.place(vec3(0, 0, 0)),
      frame.place(vec3(4, 0, 0)),
      frame.place(vec3(7, 1, -3)),
    ),
    Shape.turned_box(frame.place(vec3(2, 0, -F64(2).sqrt())), vec3(2, 1, 1), x, y + z),
  )

  second = each(
    Shape.triangle(
      frame.place(vec3(1, 0, gap)),
      frame.place(vec3(0, 2, gap + 1.0)),
      frame.place(vec3(9, 0, gap)),
    ),
    Shape.turned_box(frame.place(vec3(5, 0, gap + 5.0)), vec3(4, 3, 4), x, y * 4.0 + z * 3.0),
  )

  found = between(first, second)
  error = accuracy * (frame.origin.length() + gap + 9.0) * (1.0 + gap)
  expect (found.first.point - frame.place(vec3(2.5, 0, 0))).length() <= error
  expect (found.second.point - frame.place(vec3(2.5, 0, gap))).length() <= error
  expect found.first.feature is :edge(_, _) and found.second.feature is :edge(_, _)
}

// The shapes are in whole numbers, so what isn't parallel is far from it.
test "a segment or a capsule reports the middle of whatever stretch meets after the slide" (
  seed: u64,
) {
  set_time_limit(300s)
  var rng = random.new(seed)
  for first in [Kind.segment, :capsule] {
    for second in Kind.all {
      (a, b) = (whole_shape(edit rng, first), whole_shape(edit rng, second))
      found = separation(a.shape(), b.shape())
      if found.distance > 0 { continue }

      // From the middle, the shapes stay in touch just as far in both directions.
      slid = b.moved(found.direction * -found.distance)
      along = (a.corners[1] - a.corners[0]).normalize_or_zero()
      for length in [0.013, 0.31, 0.73, 1.27, 2.13] {
        (ahead, behind) = (found.first.point + along * length, found.first.point - along * length)
        expect is_in_both(a, slid, ahead) == is_in_both(a, slid, behind)
      }
    }
  }
}

fn is_in_both(a: Recipe, b: Recipe, point: Vector) -> Bool {
  [a, b].all(shape => hull_distance(shape.corners, [point]) <= shape.radius + 1e-13)
}

test "a capsule that's sunk along a face reports the middle of what it covers" (seed: u64) {
  var rng = random.new(seed)
  for (kind, middle) in [(Kind.triangle, 4.0), (Kind.turned_box, 5.0)] {
    for _ in 0..30 {
      (frame, height, radius) = (tilted(edit rng), any_height(edit rng), F64(rng.below(2)))
      (start, end) = (frame.place(vec3(2, 2, height)), frame.place(vec3(20, 2, height)))
      found = separation(floor_in(frame, kind), Shape.capsule(start, end, radius))
      expect is_near(found.first.point, frame.place(vec3(middle, 2, 0)))
    }
  }
}

test "so does one that's along an edge, even right on it" (seed: u64) {
  var rng = random.new(seed)
  for kind in [Kind.segment, :triangle, :turned_box] {
    for _ in 0..30 {
      frame = tilted(edit rng)
      (y, z) = (-any_height(edit rng).abs(), any_height(edit rng))
      arm = Shape.capsule(frame.place(vec3(2, y, z)), frame.place(vec3(20, y, z)), 1)
      found = separation(floor_in(frame, kind), arm)
      expect found.second.feature == :side
      for point in [found.first.point, found.second.point] {
        expect (point - frame.origin).dot(frame.axes[0]).is_near(5, 1e-12)
      }
    }
  }
}

test "a segment alongside an edge reports the middle of their span, however they're turned" (
  seed: u64,
) {
  var rng = random.new(seed)
  frame = Frame.random(edit rng)
  (y, z) = each((0.0, 0.0), (0.0, 3.0), (-3.0, 0.0), (-3.0, 4.0))
  found = between(
    Shape.triangle(
      frame.place(vec3(0, 0, 0)),
      frame.place(vec3(8, 0, 0)),
      frame.place(vec3(-3, 5, 0)),
    ),
    Shape.segment(frame.place(vec3(2, y, z)), frame.place(vec3(13, y, z))),
  )

  expect found.first.feature == :edge(0, 1)
  expect (found.first.point - frame.place(vec3(5, 0, 0))).length()
    <= 1e-13 * (frame.origin.length() + 13.0)
}
