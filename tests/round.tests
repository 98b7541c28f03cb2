import closest { Shape, between }
import vectors { vec3 }
import ./helpers { gap, spot }

fn ball() -> Shape { Shape.sphere(vec3(0, 0, 0), 2) }

fn pipe() -> Shape { Shape.capsule(vec3(0, 0, 0), vec3(8, 0, 0), 1) }

test "two spheres are nearest on the line between their centers" {
  expect between(ball(), Shape.sphere(vec3(0, 8, 0), 1))
    == gap(5, spot(0, 2, 0, :sphere_surface), spot(0, 7, 0, :sphere_surface))
}

test "a capsule is nearest at a cap or on its side" {
  expect between(pipe(), Shape.point(vec3(-4, 0, 0))).first == spot(-1, 0, 0, :cap(0))
  expect between(pipe(), Shape.point(vec3(2, 0, 4))).first == spot(2, 0, 1, :side)
  expect between(pipe(), Shape.point(vec3(8, 0, 4))).first == spot(8, 0, 1, :cap(1))
}

test "parallel capsules report the middle of their shared span" {
  expect between(pipe(), Shape.capsule(vec3(4, 8, 0), vec3(20, 8, 0), 2))
    == gap(5, spot(6, 1, 0, :side), spot(6, 6, 0, :side))
}

test "solids that just touch meet on their surfaces" {
  expect between(pipe(), Shape.sphere(vec3(2, 4, 0), 3))
    == gap(0, spot(2, 1, 0, :side), spot(2, 1, 0, :sphere_surface))
}

test "solids that overlap share a point inside both" {
  expect between(ball(), Shape.sphere(vec3(3, 0, 0), 2))
    == gap(0, spot(1.5, 0, 0, :inside), spot(1.5, 0, 0, :inside))
  expect between(ball(), Shape.sphere(vec3(0, 0, 0), 1))
    == gap(0, spot(0, 0, 0, :inside), spot(0, 0, 0, :inside))
}

test "a point inside a solid is its own nearest point" {
  expect between(ball(), Shape.point(vec3(0.1, 0.2, 0.3)))
    == gap(0, spot(0.1, 0.2, 0.3, :inside), spot(0.1, 0.2, 0.3, :corner(0)))
}

test "a collapsed sphere or capsule is answered as the simpler shape" {
  (a, b) = (vec3(1.0, 5, 3), vec3(4.0, 6, 2))
  expect between(Shape.sphere(a, 0), pipe()) == between(Shape.point(a), pipe())
  expect between(Shape.capsule(a, b, 0), pipe()) == between(Shape.segment(a, b), pipe())
  expect between(Shape.capsule(a, a, 1), pipe()) == between(Shape.sphere(a, 1), pipe())
}

test "a bad radius is refused" {
  (a, b) = (vec3(0.0, 0, 0), vec3(1.0, 0, 0))
  expect Shape.sphere(a, -1) fails :negative_size
  expect Shape.capsule(a, b, -1) fails :negative_size
  expect Shape.sphere(a, F64.nan()) fails :out_of_range
  expect Shape.capsule(a, b, F64.infinity()) fails :out_of_range
}
