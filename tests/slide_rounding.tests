// What a slide does to a shape's rounding: none builds up along a path, and the bounds go by where
// the shape was made or where it stands. bounds.tests pins their size.
import closest { Feature, Shape, Spot, Vector, between, separation }
import random { Rng }
import vectors { vec3 }
import ./answers { accuracy }
import ./helpers {
  every_answer, expect_answers_equal, expect_every_answer_near, gap, is_near, spot,
}
import ./scenes {
  Frame, Kind, Recipe, any_scene, any_step, any_vector, grid_point, small, whole_shape,
}
import ./shapes { plate, tile }

// Paths, and places that a shape only passes through.

// Slides a shape by (0.1, 0.2, 0.3), in steps that each round its corners by different amounts.
fn stepped(shape: Shape) -> Shape {
  var slid = shape
  for _ in 0..10_000 { slid = slid.slid_by(vec3(1e-5, 2e-5, 3e-5)) }
  slid
}

test "a segment that's stepped along a path stays parallel to another" {
  rod = stepped(Shape.segment(vec3(0, 0, 0), vec3(4, 4, 0)))
  rail = Shape.segment(vec3(2.1, 2.2, 1.3), vec3(8.1, 8.2, 1.3))
  expect_every_answer_near(
    rod,
    rail,
    gap(1, spot(3.1, 3.2, 0.3, :edge(0, 1)), spot(3.1, 3.2, 1.3, :edge(0, 1))),
  )
}

test "a collapsed triangle that's stepped along a path stays collapsed" {
  flat = stepped(Shape.triangle(vec3(0, 0, 0), vec3(4, 4, 0), vec3(1, 1, 0)))
  side = each(1.0, -1.0)
  found = between(flat, Shape.point(vec3(1.1 + side, 1.2 - side, 0.3)))
  expect found.first.feature == :edge(0, 1) and is_near(found.first.point, vec3(1.1, 1.2, 0.3))
}

test "a path of small steps ends where one slide by their exact sum does" (seed: u64) {
  var rng = random.new(seed)
  for kind in Kind.all {
    (a, b) = any_scene(edit rng, kind, Kind.all[rng.below(Kind.all.size)])
    step = any_step(edit rng, a)
    var slid = a.shape()
    for _ in 0..256 { slid = slid.slid_by(step / 256.0) }
    expect_answers_equal(slid, a.shape().slid_by(step), b.moved(step).shape())
  }
}

test "a small slide isn't lost after a large one" {
  start = vec3(1e17, 0, 0)
  slid = Shape.point(start).slid_by(-start).slid_by(vec3(0.25, 0, 0))
  expect between(slid, plate()).first.point == vec3(0.25, 0, 0)
}

test "nor is one that comes before a long way out and back" {
  out = vec3(1e17, 0, 0)
  slid = Shape.point(vec3(0, 0, 0)).slid_by(vec3(0.25, 0, 0)).slid_by(out).slid_by(-out)
  expected = gap(0.75, spot(0.25, 0, 0, :corner(0)), spot(1, 0, 0, :corner(0)))
  expect_every_answer_near(slid, Shape.point(vec3(1, 0, 0)), expected)
}

test "a shape that's slid away and back keeps its size, however far it went" (seed: u64) {
  var rng = random.new(seed)
  for first in Kind.all {
    for second in Kind.all {
      (a, b) = any_scene(edit rng, first, second)
      step = any_vector(edit rng) / small(edit rng, 290)
      expect_answers_equal(a.shape().slid_by(step).slid_by(-step), a.shape(), b.shape())
    }
  }
}

test "a place that a shape only passed through doesn't widen the bound for touching" {
  dot = Shape.point(vec3(0.25, 0.25, 1e-13)).slid_by(vec3(1000, 0, 0)).slid_by(vec3(-1000, 0, 0))
  expected = gap(1e-13, spot(0.25, 0.25, 0, :face), spot(0.25, 0.25, 1e-13, :corner(0)))
  expect_every_answer_near(tile(), dot, expected)
}

// Shapes that are made far out, and slid toward the origin.

// Returns a shape that's about 1 across at `place`, and its spot that's nearest to (2, 2, 2) from
// there.
fn any_unit_shape_at(place: Vector) -> (Shape, Spot) {
  each(
    (Shape.box(place, place + vec3(1.0, 1, 1)), spot(1, 1, 1, :corner(7))),
    (
      Shape.turned_box(place, vec3(0.5, 0.5, 0.5), vec3(0, 1, 0), vec3(-1, 0, 0)),
      spot(0.5, 0.5, 0.5, :corner(5)),
    ),
    (Shape.segment(place, place + vec3(1.0, 1, 1)), spot(1, 1, 1, :corner(1))),
    (
      Shape.triangle(place + vec3(0.0, -9, 9), place + vec3(0.0, 9, -9), place + vec3(1.0, 0, 0)),
      spot(1, 0, 0, :corner(2)),
    ),
  )
}

const far = vec3(1e15, 0, 0)

test "a shape that's collapsed where it's made stays so nearer the origin" {
  (shape, nearest) = any_unit_shape_at(far)
  found = between(shape.slid_by(-far), Shape.point(vec3(2, 2, 2))).first
  expect found.feature != nearest.feature
  expect found.feature == between(shape, Shape.point(far + vec3(2.0, 2, 2))).first.feature
}

test "one that's collapsed only where it passed through has all its features again" {
  (shape, nearest) = any_unit_shape_at(vec3(0, 0, 0))
  expect between(shape.slid_by(far).slid_by(-far), Shape.point(vec3(2, 2, 2))).first == nearest
}

const home = vec3(-100.0, -100, 0)

test "parallel segments that are slid toward the origin keep their middle" {
  a = Shape.segment(vec3(100.1, 100.1, 0), vec3(100.5, 100.3, 0)).slid_by(home)
  b = Shape.segment(vec3(100.2, 100.2, 1), vec3(100.6, 100.4, 1)).slid_by(home)
  (first, second) = (spot(0.36, 0.23, 0, :edge(0, 1)), spot(0.34, 0.27, 1, :edge(0, 1)))
  expect_every_answer_near(a, b, gap(F64(1.002).sqrt(), first, second))
}

test "a collapsed triangle that's slid toward the origin stays collapsed" {
  flat = Shape.triangle(vec3(100.1, 100.1, 0), vec3(100.3, 100.2, 0), vec3(100.5, 100.3, 0))
  dot = Shape.point(vec3(100.2, 100.4, 0))
  expected = gap(F64(0.05).sqrt(), spot(0.3, 0.2, 0, :edge(0, 2)), spot(0.2, 0.4, 0, :corner(0)))
  expect_every_answer_near(flat.slid_by(home), dot.slid_by(home), expected)
}

test "a point that's slid toward the origin with its segment stays on it" {
  rod = Shape.segment(vec3(100.1, 100, 0), vec3(100.3, 100.2, 0)).slid_by(home)
  dot = Shape.point(vec3(100.2, 100.1, 0)).slid_by(home)
  expect_every_answer_near(
    rod,
    dot,
    gap(0, spot(0.2, 0.1, 0, :edge(0, 1)), spot(0.2, 0.1, 0, :corner(0))),
  )
}

test "a gap that counts where the shapes were made still counts at the origin" {
  step = vec3(-100.0, 0, 0)
  far_tile = Shape.triangle(vec3(100, 0, 0), vec3(101, 0, 0), vec3(100, 1, 0))
  dot = Shape.point(vec3(100.25, 0.25, 1e-11))
  expected = gap(1e-11, spot(0.25, 0.25, 0, :face), spot(0.25, 0.25, 1e-11, :corner(0)))
  expect_every_answer_near(far_tile.slid_by(step), dot.slid_by(step), expected)
}

const from_afar = vec3(-1000.0, -1000, 0)

test "a triangle that's typed in line keeps the rounding that it was made with, as a segment" {
  flat = Shape.triangle(vec3(1000.1, 1000, 0), vec3(1000.3, 1000.2, 0), vec3(1000.5, 1000.4, 0))
  expected = gap(0, spot(0.2, 0.1, 0, :edge(0, 2)), spot(0.2, 0.1, 0, :corner(0)))
  expect_every_answer_near(flat.slid_by(from_afar), Shape.point(vec3(0.2, 0.1, 0)), expected)
}

test "so does a triangle that repeats a corner" {
  (a, b) = (vec3(1000.1, 1000, 0), vec3(1000.3, 1000.2, 0))
  (flat, edge) = each(
    (Shape.triangle(a, a, b), Feature.edge(0, 2)),
    (Shape.triangle(a, b, b), Feature.edge(0, 1)),
  )

  expected = gap(0, spot(0.2, 0.1, 0, edge), spot(0.2, 0.1, 0, :corner(0)))
  expect_every_answer_near(flat.slid_by(from_afar), Shape.point(vec3(0.2, 0.1, 0)), expected)
}

test "a distant sphere that's slid by its gap touches" {
  ball = Shape.sphere(vec3(300, 400, 500), 0.1)
  found = separation(tile(), ball)
  expected = gap(0, spot(0, 1, 0, :corner(2)), spot(0, 1, 0, :sphere_surface))
  expect_every_answer_near(tile(), ball.slid_by(found.direction * -found.distance), expected)
}

test "a distant box that's slid by its gap touches, corner to corner" {
  box = Shape.box(vec3(300, 400, 500), vec3(301, 401, 501))
  found = separation(tile(), box)
  expected = gap(0, spot(0, 1, 0, :corner(2)), spot(0, 1, 0, :corner(0)))
  expect_every_answer_near(tile(), box.slid_by(found.direction * -found.distance), expected)
}

test "a point or a sphere from far away that's slid by its gap touches any shape" (seed: u64) {
  var rng = random.new(seed)
  for kind in Kind.all {
    for radius in [0.0, rng.float()] {
      part = whole_shape(edit rng, kind).shape()
      ball = Shape.sphere(any_vector(edit rng) * 100.0 / small(edit rng, 6), radius)
      found = separation(part, ball)
      landed = ball.slid_by(found.direction * -found.distance)
      for answer in every_answer(part, landed) { expect answer.distance == 0 }
    }
  }
}

// A scene is typed in tenths around `place`, and then slid by each of the `steps`. It's drawn in
// whole numbers first, and those say what's parallel, collapsed or touching as it was typed.
type Trip { place: Vector, steps: List<Vector> }

fn Trip.random(edit rng: Rng) -> Trip {
  place = (any_vector(edit rng) * 10.0 / small(edit rng, 6)).map(x => x.round())
  steps: List<Vector> = match rng.below(3) {
    0 => [-place]
    1 => [-place * 0.999]
    else => [-place * 0.7, -place * 0.3]
  }

  Trip { place, steps }
}

// Returns the float that's nearest to the decimal, as typing it would.
fn Trip.typed(self, tenths: Vector) -> Vector { (@place * 10.0 + tenths) / 10.0 }

fn Trip.shape(self, whole: Recipe) -> Shape {
  var shape = Recipe {
    ..whole,
    corners: whole.corners.map(corner => @typed(corner)),
    radius: whole.radius / 10.0,
    frame: Frame { ..whole.frame, origin: @typed(whole.frame.origin) },
    half_size: whole.half_size / 10.0,
  }.shape()

  for step in @steps { shape = shape.slid_by(step) }
  shape
}

fn Trip.end_of(self, tenths: Vector) -> Vector {
  var point = @typed(tenths)
  for step in @steps { point += step }
  point
}

fn Trip.error(self) -> F64 { accuracy * (@place.max_abs_component() + 2.0) }

test "shapes of any kinds that touch as typed still do, and others still don't" (seed: u64) {
  var rng = random.new(seed)
  for first in Kind.all {
    for second in Kind.all {
      (a, b) = (whole_shape(edit rng, first), whole_shape(edit rng, second))
      trip = Trip.random(edit rng)
      expected = separation(a.shape(), b.shape()).distance / 10.0
      found = separation(trip.shape(a), trip.shape(b)).distance
      expect found.is_near(expected, trip.error()) and (found == 0) == (expected == 0)
    }
  }
}

test "a point that's typed on a corner, an edge or a face is still named as on it" (seed: u64) {
  var rng = random.new(seed)
  for kind in [Kind.segment, :triangle, :box] {
    for _ in 0..10 {
      (part, trip) = (whole_shape(edit rng, kind).scaled(1), Trip.random(edit rng))
      ends = [0, 1].map(_ => part.corners[rng.below(part.corners.size)])
      dot = Recipe { kind: :point, corners: [ends[0].mix(ends[1], 0.5)] }
      found = between(trip.shape(part), trip.shape(dot))
      expect found.distance == 0
      expect found.first.feature == between(part.shape(), dot.shape()).first.feature
    }
  }
}

test "segments and collapsed triangles that are typed parallel keep their middle" (seed: u64) {
  var rng = random.new(seed)
  for _ in 0..30 {
    (along, trip) = (grid_point(edit rng, 3), Trip.random(edit rng))
    if along == Vector.zero() { continue }

    // The first runs from 0 to 4 along the line, and the second from 2 to 7 beside it.
    aside = along.cross(grid_point(edit rng, 1))
    rod = Recipe { kind: :segment, corners: [Vector.zero(), along * 4.0] }
    flat = Recipe { kind: :triangle, corners: rod.corners + [along * F64(rng.between(1, 3))] }
    rail = Recipe { kind: :segment, corners: [aside + along * 2.0, aside + along * 7.0] }
    first = Spot { point: trip.end_of(along * 3.0), feature: :edge(0, 1) }
    second = Spot { point: trip.end_of(aside + along * 3.0), feature: :edge(0, 1) }
    expected = gap(aside.length() / 10.0, first, second)
    for part in [rod, flat] {
      expect_every_answer_near(trip.shape(part), trip.shape(rail), expected, trip.error())
    }
  }
}
