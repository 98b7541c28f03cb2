// Separations whose answers are known.
import closest { Separation, Shape, Spot, Vector, separation }
import vectors { vec3 }
import ./helpers { is_near, spot }

fn expect_separation(a: Shape, b: Shape, distance: F64, direction: Vector, spots: [Spot; 2]) {
  found = separation(a, b)
  expect found.distance.is_near(distance, 1e-12) and is_near(found.direction, direction)
  for i, own in [found.first, found.second] {
    expect is_near(own.point, spots[i].point)
    expect own.feature == spots[i].feature
  }

  expect separation(b, a) == Separation {
    distance: found.distance,
    direction: -found.direction,
    first: found.second,
    second: found.first,
  }
}

fn plate() -> Shape { Shape.triangle(vec3(0, 0, 0), vec3(8, 0, 0), vec3(0, 8, 0)) }

fn cube() -> Shape { Shape.box(vec3(0, 0, 0), vec3(4, 4, 4)) }

test "a capsule that's into a plate, or above it, leaves along its normal" {
  (start, distance) = each((0.75, -0.25), (3.0, 2.0))
  arm = Shape.capsule(vec3(2, 2, start), vec3(2, 2, 5), 1)
  spots = [spot(2, 2, 0, :face), spot(2, 2, distance, :cap(0))]
  expect_separation(plate(), arm, distance, vec3(0, 0, 1), spots)
}

test "one that goes right through leaves past the nearest edge" {
  arm = Shape.capsule(vec3(3, 1, -4), vec3(3, 1, 5), 0.5)
  spots = [spot(3, 0, 0, :edge(0, 1)), spot(3, 1.5, 0, :side)]
  expect_separation(plate(), arm, -1.5, vec3(0, -1, 0), spots)
}

test "a segment that's only a little way through goes back out" {
  pin = Shape.segment(vec3(3, 1, -5), vec3(3, 1, 0.5))
  spots = [spot(3, 1, 0, :face), spot(3, 1, 0.5, :corner(1))]
  expect_separation(plate(), pin, -0.5, vec3(0, 0, -1), spots)
}

test "a point in a box leaves by the nearest face" {
  spots = [spot(1, 2, 4, :box_face(:high_z)), spot(1, 2, 3.5, :corner(0))]
  expect_separation(cube(), Shape.point(vec3(1, 2, 3.5)), -0.5, vec3(0, 0, 1), spots)
}

test "boxes with the same axes report the middle of what they share after the slide" {
  other = Shape.box(vec3(3, 1, 2), vec3(7, 3, 9))
  spots = [spot(4, 2, 3, :box_face(:high_x)), spot(3, 2, 3, :box_face(:low_x))]
  expect_separation(cube(), other, -1, vec3(1, 0, 0), spots)
}

test "a box inside another comes all the way out" {
  inner = Shape.box(vec3(1, 0.5, 1), vec3(3, 1.5, 3))
  spots = [spot(2, 0, 2, :box_face(:low_y)), spot(2, 1.5, 2, :box_face(:high_y))]
  expect_separation(cube(), inner, -1.5, vec3(0, -1, 0), spots)
}

test "a segment that cuts across a box's edge leaves past it" {
  rod = Shape.segment(vec3(1, 5, 2), vec3(5, 1, 2))
  spots = [spot(4, 4, 2, :edge(3, 7)), spot(3, 3, 2, :edge(0, 1))]
  expect_separation(cube(), rod, -F64(2).sqrt(), vec3(1.0, 1, 0) / F64(2).sqrt(), spots)
}

test "parallel capsules that overlap report the middle of their span" {
  a = Shape.capsule(vec3(0, 0, 0), vec3(8, 0, 0), 1)
  b = Shape.capsule(vec3(4, 1, 0), vec3(12, 1, 0), 0.5)
  expect_separation(a, b, -0.5, vec3(0, 1, 0), [spot(6, 1, 0, :side), spot(6, 0.5, 0, :side)])
}

test "segments that cross have no depth, and part at right angles to both" {
  a = Shape.segment(vec3(0, 0, 0), vec3(4, 0, 0))
  b = Shape.segment(vec3(1, -1, 0), vec3(1, 3, 0))
  found = separation(a, b)
  expect found.distance == 0 and found.direction.abs() == vec3(0, 0, 1)
  expect_separation(a, b, 0, found.direction, [spot(1, 0, 0, :edge(0, 1)); 2])
}

test "spheres with one center part in some direction, and in its opposite when they're swapped" {
  center = vec3(1.0, 2, 3)
  (a, b) = (Shape.sphere(center, 1), Shape.sphere(center, 2))
  direction = separation(a, b).direction
  expect direction.length().is_near(1, 1e-15)
  first = Spot { point: center + direction, feature: :sphere_surface }
  second = Spot { point: center - direction * 2.0, feature: :sphere_surface }
  expect_separation(a, b, -3, direction, [first, second])
}
