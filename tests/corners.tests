// Shapes that have a corner in common, as neighbors in a mesh or a path do.
import closest { Feature, Shape, Spot, Vector, between }
import vectors { vec3 }
import ./helpers { gap }

fn expect_meeting(a: Shape, b: Shape, point: Vector, on_a: Feature, on_b: Feature) {
  expected = gap(0, Spot { point, feature: on_a }, Spot { point, feature: on_b })
  expect between(a, b) == expected
  expect between(b, a) == expected.swapped()
}

fn facet() -> Shape { Shape.triangle(vec3(3, 3, 2), vec3(0, 0, 0), vec3(2, 3, 0)) }

test "a triangle and a segment that meet only at a corner name it" {
  rod = Shape.segment(vec3(0, 0, 0), vec3(6, 2, 1))
  expect_meeting(facet(), rod, vec3(0, 0, 0), :corner(1), :corner(0))
}

test "so do two triangles" {
  tip = vec3(1.0, 1, 0)
  a = Shape.triangle(tip, vec3(3, 2, 8), vec3(3, 1, 5))
  b = Shape.triangle(tip, vec3(0, 2, 8), vec3(0, 4, 8))
  expect_meeting(a, b, tip, :corner(0), :corner(0))
}

test "so do two segments" {
  tip = vec3(2.8, 0.7, 0)
  (a, b) = (Shape.segment(vec3(2.7, 3.9, 0.4), tip), Shape.segment(vec3(2.7, 3.5, 0.4), tip))
  expect_meeting(a, b, tip, :corner(1), :corner(1))
}

test "so does a collapsed triangle, by its own number" {
  flat = Shape.triangle(vec3(6, 2, 1), vec3(3, 1, 0.5), vec3(0, 0, 0))
  expect_meeting(facet(), flat, vec3(0, 0, 0), :corner(1), :corner(2))
}

test "parallel segments with an end in common report the middle of their span" {
  a = Shape.segment(vec3(0, 0, 0), vec3(8, 0, 0))
  b = Shape.segment(vec3(0, 0, 0), vec3(4, 0, 0))
  expect_meeting(a, b, vec3(2, 0, 0), :edge(0, 1), :edge(0, 1))
}

test "boxes with a face in common report its middle" {
  (a, b) = (Shape.box(vec3(0, 0, 0), vec3(2, 2, 2)), Shape.box(vec3(2, 0, 0), vec3(4, 2, 2)))
  expect_meeting(a, b, vec3(2, 1, 1), :box_face(:high_x), :box_face(:low_x))
}

test "a segment that runs from a triangle's corner over its face reports the middle" {
  plate = Shape.triangle(vec3(0, 0, 0), vec3(8, 0, 0), vec3(0, 8, 0))
  rod = Shape.segment(vec3(0, 0, 0), vec3(2, 2, 0))
  expect_meeting(plate, rod, vec3(1, 1, 0), :face, :edge(0, 1))
}

test "segments that cross just past their ends name their edges" {
  a = Shape.segment(vec3(0, 0, 0), vec3(8, 0, 0))
  b = Shape.segment(vec3(1e-12, -1e-12, 0), vec3(1e-12, 5, 0))
  expect_meeting(a, b, vec3(1e-12, 0, 0), :edge(0, 1), :edge(0, 1))
}
