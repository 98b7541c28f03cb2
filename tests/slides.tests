// Slides whose answers are known.
import closest { Feature, Shape, Spot, Vector, between, separation }
import vectors { vec3 }
import ./helpers { expect_every_answer_near, gap, is_near, spot }
import ./shapes { plate, tile }

test "a capsule slides out of a plate, and the one that was given stays in it" {
  arm = Shape.capsule(vec3(2, 2, 0.75), vec3(2, 2, 5), 1)
  (rise, distance) = each((0.25, 0.0), (2.25, 2.0))
  slid = arm.slid_by(vec3(0, 0, rise))
  expect_every_answer_near(
    plate(),
    slid,
    gap(distance, spot(2, 2, 0, :face), spot(2, 2, distance, :cap(0))),
  )
  expect is_near(separation(plate(), slid).direction, vec3(0, 0, 1))
  expect is_near(separation(slid, plate()).direction, vec3(0, 0, -1))
  expect separation(plate(), arm).distance == -0.25
}

test "a slid box keeps its corners' numbers" {
  box = Shape.box(vec3(0, 0, 0), vec3(4, 4, 4)).slid_by(vec3(10, 0, 0))
  expected = gap(F64(3).sqrt(), spot(14, 4, 4, :corner(7)), spot(15, 5, 5, :corner(0)))
  expect_every_answer_near(box, Shape.point(vec3(15, 5, 5)), expected)
}

test "a slid triangle keeps its edges' numbers" {
  expected = gap(5, spot(5, 2, 3, :edge(0, 1)), spot(5, -1, 7, :corner(0)))
  expect_every_answer_near(plate().slid_by(vec3(1, 2, 3)), Shape.point(vec3(5, -1, 7)), expected)
}

test "a turned box slides along the world's axes, and keeps its own" {
  box = Shape.turned_box(vec3(0, 0, 0), vec3(1, 2, 3), vec3(0, 1, 0), vec3(-1, 0, 0))
  expected = gap(3, spot(7, 0, 0, :box_face(:low_y)), spot(10, 0, 0, :corner(0)))
  expect_every_answer_near(box.slid_by(vec3(5, 0, 0)), Shape.point(vec3(10, 0, 0)), expected)
}

test "a segment that's slid twice reports the middle of its new span" {
  rod = Shape.segment(vec3(0, 1, 0), vec3(4, 1, 0)).slid_by(vec3(2, 0, 0)).slid_by(vec3(4, 1, 0))
  expected = gap(2, spot(7, 2, 0, :edge(0, 1)), spot(7, 0, 0, :edge(0, 1)))
  expect_every_answer_near(rod, Shape.segment(vec3(0, 0, 0), vec3(8, 0, 0)), expected)
}

test "both shapes may be slid" {
  ball = Shape.sphere(vec3(1, 1, 1), 2).slid_by(vec3(-1, -1, 4))
  dot = Shape.point(vec3(3, 3, 3)).slid_by(vec3(-3, -3, -3))
  expect_every_answer_near(
    ball,
    dot,
    gap(3, spot(0, 0, 3, :sphere_surface), spot(0, 0, 0, :corner(0))),
  )
}

// Returns a shape that's about 1 across at `place`, and its spot that's nearest to (2, 2, 2) from
// there.
fn any_unit_shape_at(place: Vector) -> (Shape, Spot) {
  each(
    (Shape.box(place, place + vec3(1.0, 1, 1)), spot(1, 1, 1, :corner(7))),
    (
      Shape.turned_box(place, vec3(0.5, 0.5, 0.5), vec3(0, 1, 0), vec3(-1, 0, 0)),
      spot(0.5, 0.5, 0.5, :corner(5)),
    ),
    (Shape.segment(place, place + vec3(1.0, 1, 1)), spot(1, 1, 1, :corner(1))),
    (
      Shape.triangle(place + vec3(0.0, -9, 9), place + vec3(0.0, 9, -9), place + vec3(1.0, 0, 0)),
      spot(1, 0, 0, :corner(2)),
    ),
  )
}

const far = vec3(1e15, 0, 0)

test "a shape that's collapsed where it's made stays so nearer the origin" {
  (shape, nearest) = any_unit_shape_at(far)
  found = between(shape.slid_by(-far), Shape.point(vec3(2, 2, 2))).first
  expect found.feature != nearest.feature
  expect found.feature == between(shape, Shape.point(far + vec3(2.0, 2, 2))).first.feature
}

test "one that's collapsed only where it passed through has all its features again" {
  (shape, nearest) = any_unit_shape_at(vec3(0, 0, 0))
  expect between(shape.slid_by(far).slid_by(-far), Shape.point(vec3(2, 2, 2))).first == nearest
}

// Returns a shape of each kind whose furthest corner or center is at x = `reach`.
fn any_shape_reaching(reach: F64) -> Shape {
  (origin, tip, up) = (vec3(0.0, 0, 0), vec3(reach, 0, 0), vec3(0.0, 0, 1))
  each(
    Shape.point(tip),
    Shape.segment(origin, tip),
    Shape.triangle(origin, up, tip),
    Shape.box(origin.min(tip), origin.max(tip)),
    Shape.turned_box(tip, up, up, vec3(0, 1, 0)),
    Shape.sphere(tip, 1),
    Shape.capsule(tip, origin, 1),
  )
}

test "a slide is refused if it's not a number, or takes the shape out of range" {
  most = closest.max_coordinate
  way = each(1.0, -1.0)
  shape = any_shape_reaching(way * most / 2.0)
  expect closest.distance(shape.slid_by(vec3(way * most / 2.0, 0, 0)), plate()).is_finite()
  for bad in [way * most * 0.51, way * F64.max_value(), way * F64.infinity(), F64.nan()] {
    expect shape.slid_by(vec3(bad, 0, 0)) fails :out_of_range
  }

  expect shape.slid_by(vec3(0, F64.nan(), 0)) fails :out_of_range
  expect shape.slid_by(vec3(0, 0, F64.nan())) fails :out_of_range
}

test "a slide may cross the whole range" {
  most = closest.max_coordinate
  slid = Shape.point(vec3(-most, 0, 0)).slid_by(vec3(2.0 * most, 0, 0))
  expect between(slid, plate()).first.point == vec3(most, 0, 0)
}

test "sliding by zero keeps even the sign of a zero" {
  dot = Shape.point(vec3(-0.0, 0, 1))
  expect between(dot.slid_by(vec3(0, 0, 0)), plate()).first.point.x.bits() == F64(-0.0).bits()
}

// Slides a shape by (0.1, 0.2, 0.3), in steps that each round its corners by different amounts.
fn stepped(shape: Shape) -> Shape {
  var slid = shape
  for _ in 0..10_000 { slid = slid.slid_by(vec3(1e-5, 2e-5, 3e-5)) }
  slid
}

test "a segment that's stepped along a path stays parallel to another" {
  rod = stepped(Shape.segment(vec3(0, 0, 0), vec3(4, 4, 0)))
  rail = Shape.segment(vec3(2.1, 2.2, 1.3), vec3(8.1, 8.2, 1.3))
  expect_every_answer_near(
    rod,
    rail,
    gap(1, spot(3.1, 3.2, 0.3, :edge(0, 1)), spot(3.1, 3.2, 1.3, :edge(0, 1))),
  )
}

test "a collapsed triangle that's stepped along a path stays collapsed" {
  flat = stepped(Shape.triangle(vec3(0, 0, 0), vec3(4, 4, 0), vec3(1, 1, 0)))
  side = each(1.0, -1.0)
  found = between(flat, Shape.point(vec3(1.1 + side, 1.2 - side, 0.3)))
  expect found.first.feature == :edge(0, 1) and is_near(found.first.point, vec3(1.1, 1.2, 0.3))
}

test "a small slide isn't lost after a large one" {
  start = vec3(1e17, 0, 0)
  slid = Shape.point(start).slid_by(-start).slid_by(vec3(0.25, 0, 0))
  expect between(slid, plate()).first.point == vec3(0.25, 0, 0)
}

test "nor is one that comes before a long way out and back" {
  out = vec3(1e17, 0, 0)
  slid = Shape.point(vec3(0, 0, 0)).slid_by(vec3(0.25, 0, 0)).slid_by(out).slid_by(-out)
  expected = gap(0.75, spot(0.25, 0, 0, :corner(0)), spot(1, 0, 0, :corner(0)))
  expect_every_answer_near(slid, Shape.point(vec3(1, 0, 0)), expected)
}

const home = vec3(-100.0, -100, 0)

test "parallel segments that are slid toward the origin keep their middle" {
  a = Shape.segment(vec3(100.1, 100.1, 0), vec3(100.5, 100.3, 0)).slid_by(home)
  b = Shape.segment(vec3(100.2, 100.2, 1), vec3(100.6, 100.4, 1)).slid_by(home)
  (first, second) = (spot(0.36, 0.23, 0, :edge(0, 1)), spot(0.34, 0.27, 1, :edge(0, 1)))
  expect_every_answer_near(a, b, gap(F64(1.002).sqrt(), first, second))
}

test "a collapsed triangle that's slid toward the origin stays collapsed" {
  flat = Shape.triangle(vec3(100.1, 100.1, 0), vec3(100.3, 100.2, 0), vec3(100.5, 100.3, 0))
  dot = Shape.point(vec3(100.2, 100.4, 0))
  expected = gap(F64(0.05).sqrt(), spot(0.3, 0.2, 0, :edge(0, 2)), spot(0.2, 0.4, 0, :corner(0)))
  expect_every_answer_near(flat.slid_by(home), dot.slid_by(home), expected)
}

test "a point that's slid toward the origin with its segment stays on it" {
  rod = Shape.segment(vec3(100.1, 100, 0), vec3(100.3, 100.2, 0)).slid_by(home)
  dot = Shape.point(vec3(100.2, 100.1, 0)).slid_by(home)
  expect_every_answer_near(
    rod,
    dot,
    gap(0, spot(0.2, 0.1, 0, :edge(0, 1)), spot(0.2, 0.1, 0, :corner(0))),
  )
}

test "a distant sphere that's slid by its gap touches" {
  ball = Shape.sphere(vec3(300, 400, 500), 0.1)
  found = separation(tile(), ball)
  expected = gap(0, spot(0, 1, 0, :corner(2)), spot(0, 1, 0, :sphere_surface))
  expect_every_answer_near(tile(), ball.slid_by(found.direction * -found.distance), expected)
}

test "a place that a shape only passed through doesn't widen the bound for touching" {
  dot = Shape.point(vec3(0.25, 0.25, 1e-13)).slid_by(vec3(1000, 0, 0)).slid_by(vec3(-1000, 0, 0))
  expected = gap(1e-13, spot(0.25, 0.25, 0, :face), spot(0.25, 0.25, 1e-13, :corner(0)))
  expect_every_answer_near(tile(), dot, expected)
}

test "a gap that counts where the shapes were made still counts at the origin" {
  step = vec3(-100.0, 0, 0)
  far_tile = Shape.triangle(vec3(100, 0, 0), vec3(101, 0, 0), vec3(100, 1, 0))
  dot = Shape.point(vec3(100.25, 0.25, 1e-11))
  expected = gap(1e-11, spot(0.25, 0.25, 0, :face), spot(0.25, 0.25, 1e-11, :corner(0)))
  expect_every_answer_near(far_tile.slid_by(step), dot.slid_by(step), expected)
}

const from_afar = vec3(-1000.0, -1000, 0)

test "a triangle that's typed in line keeps the rounding that it was made with, as a segment" {
  flat = Shape.triangle(vec3(1000.1, 1000, 0), vec3(1000.3, 1000.2, 0), vec3(1000.5, 1000.4, 0))
  expected = gap(0, spot(0.2, 0.1, 0, :edge(0, 2)), spot(0.2, 0.1, 0, :corner(0)))
  expect_every_answer_near(flat.slid_by(from_afar), Shape.point(vec3(0.2, 0.1, 0)), expected)
}

test "so does a triangle that repeats a corner" {
  (a, b) = (vec3(1000.1, 1000, 0), vec3(1000.3, 1000.2, 0))
  (flat, edge) = each(
    (Shape.triangle(a, a, b), Feature.edge(0, 2)),
    (Shape.triangle(a, b, b), Feature.edge(0, 1)),
  )

  expected = gap(0, spot(0.2, 0.1, 0, edge), spot(0.2, 0.1, 0, :corner(0)))
  expect_every_answer_near(flat.slid_by(from_afar), Shape.point(vec3(0.2, 0.1, 0)), expected)
}

test "a distant box that's slid by its gap touches, corner to corner" {
  box = Shape.box(vec3(300, 400, 500), vec3(301, 401, 501))
  found = separation(tile(), box)
  expected = gap(0, spot(0, 1, 0, :corner(2)), spot(0, 1, 0, :corner(0)))
  expect_every_answer_near(tile(), box.slid_by(found.direction * -found.distance), expected)
}
