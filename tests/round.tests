import closest { Feature, Shape, between }
import random
import vectors { vec3 }
import ./helpers { gap, spot }
import ./scenes { Frame }
import ./shapes { pipe }

fn ball() -> Shape { Shape.sphere(vec3(0, 0, 0), 2) }

test "two spheres are nearest on the line between their centers" {
  expect between(ball(), Shape.sphere(vec3(0, 8, 0), 1))
    == gap(5, spot(0, 2, 0, :sphere_surface), spot(0, 7, 0, :sphere_surface))
}

test "a capsule is nearest at a cap or on its side" {
  expect between(pipe(), Shape.point(vec3(-4, 0, 0))).first == spot(-1, 0, 0, :cap(0))
  expect between(pipe(), Shape.point(vec3(2, 0, 4))).first == spot(2, 0, 1, :side)
  expect between(pipe(), Shape.point(vec3(8, 0, 4))).first == spot(8, 0, 1, :cap(1))
}

test "a point on a cap is named so, even if a tie leaves the axis's point just short of the end" {
  triangle = Shape.triangle(
    vec3(1.123751050114955e-16, 1.749425465537004e-14, -1.9999999999999873),
    vec3(0.999999999999958, -8.83677682755516e-15, -1.0000000000000064),
    vec3(-1, 0, -2),
  )

  found = between(Shape.capsule(vec3(0, 1, 0), vec3(-3, 1, 0), 0.5), triangle)
  expect found.first.point.x > 0.17 and found.first.feature == :cap(0)
}

test "the rim belongs to the cap, however thick the capsule is and however it's turned" (
  seed: u64,
) {
  var rng = random.new(seed)
  frame = Frame.random(edit rng)
  radius = each(1e-3, 1.0, 1.5, 40.0)
  capsule = Shape.capsule(frame.place(vec3(0, 0, 0)), frame.place(vec3(80, 0, 0)), radius)
  (x, feature) = each(
    (-1e-6, Feature.cap(0)),
    (0.0, Feature.cap(0)),
    (1e-6, Feature.side),
    (80.0 - 1e-6, Feature.side),
    (80.0, Feature.cap(1)),
    (80.0 + 1e-6, Feature.cap(1)),
  )

  height = each(radius, radius + 3.0)
  expect between(capsule, Shape.point(frame.place(vec3(x, height, 0)))).first.feature == feature
}

test "parallel capsules report the middle of their shared span" {
  expect between(pipe(), Shape.capsule(vec3(4, 8, 0), vec3(20, 8, 0), 2))
    == gap(5, spot(6, 1, 0, :side), spot(6, 6, 0, :side))
}

test "solids that just touch meet on their surfaces" {
  expect between(pipe(), Shape.sphere(vec3(2, 4, 0), 3))
    == gap(0, spot(2, 1, 0, :side), spot(2, 1, 0, :sphere_surface))
}

test "so do solids that only rounding makes overlap" {
  found = between(Shape.sphere(vec3(0, 0, 0), 0.1), Shape.sphere(vec3(0.3, 0, 0), 0.2))
  expect found.distance == 0
  expect found.first.feature == :sphere_surface and found.second.feature == :sphere_surface
}

test "solids that overlap share a point inside both" {
  expect between(ball(), Shape.sphere(vec3(3, 0, 0), 2))
    == gap(0, spot(1.5, 0, 0, :inside), spot(1.5, 0, 0, :inside))
  expect between(ball(), Shape.sphere(vec3(0, 0, 0), 1))
    == gap(0, spot(0, 0, 0, :inside), spot(0, 0, 0, :inside))
}

test "a point inside a solid is its own nearest point" {
  expect between(ball(), Shape.point(vec3(0.1, 0.2, 0.3)))
    == gap(0, spot(0.1, 0.2, 0.3, :inside), spot(0.1, 0.2, 0.3, :corner(0)))
}

test "a bad radius is refused" {
  (a, b) = (vec3(0.0, 0, 0), vec3(1.0, 0, 0))
  expect Shape.sphere(a, -1) fails :negative_size
  expect Shape.capsule(a, b, -1) fails :negative_size
  expect Shape.sphere(a, F64.nan()) fails :out_of_range
  expect Shape.capsule(a, b, F64.infinity()) fails :out_of_range
}
