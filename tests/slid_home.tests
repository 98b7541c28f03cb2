// Scenes that are typed in tenths, far from the origin, and then slid toward it. Each is drawn in
// whole numbers first, and those say what's parallel, collapsed or touching as it was typed.
import closest { Shape, Spot, Vector, between, separation }
import random { Rng }
import ./answers { accuracy }
import ./helpers { every_answer, expect_every_answer_near, gap }
import ./scenes { Frame, Kind, Recipe, any_vector, grid_point, small, whole_shape }

// A scene is typed around `place`, and then slid by each of the `steps`.
type Trip { place: Vector, steps: List<Vector> }

fn Trip.random(edit rng: Rng) -> Trip {
  place = (any_vector(edit rng) * 10.0 / small(edit rng, 6)).map(x => x.round())
  steps: List<Vector> = match rng.below(3) {
    0 => [-place]
    1 => [-place * 0.999]
    else => [-place * 0.7, -place * 0.3]
  }

  Trip { place, steps }
}

// Returns the float that's nearest to the decimal, as typing it would.
fn Trip.typed(self, tenths: Vector) -> Vector { (@place * 10.0 + tenths) / 10.0 }

fn Trip.shape(self, whole: Recipe) -> Shape {
  var shape = Recipe {
    ..whole,
    corners: whole.corners.map(corner => @typed(corner)),
    radius: whole.radius / 10.0,
    frame: Frame { ..whole.frame, origin: @typed(whole.frame.origin) },
    half_size: whole.half_size / 10.0,
  }.shape()

  for step in @steps { shape = shape.slid_by(step) }
  shape
}

fn Trip.end_of(self, tenths: Vector) -> Vector {
  var point = @typed(tenths)
  for step in @steps { point += step }
  point
}

fn Trip.error(self) -> F64 { accuracy * (@place.max_abs_component() + 2.0) }

test "shapes of any kinds that touch as typed still do, and others still don't" (seed: u64) {
  var rng = random.new(seed)
  for first in Kind.all {
    for second in Kind.all {
      (a, b) = (whole_shape(edit rng, first), whole_shape(edit rng, second))
      trip = Trip.random(edit rng)
      expected = separation(a.shape(), b.shape()).distance / 10.0
      found = separation(trip.shape(a), trip.shape(b)).distance
      expect found.is_near(expected, trip.error()) and (found == 0) == (expected == 0)
    }
  }
}

test "a point that's typed on a corner, an edge or a face is still named as on it" (seed: u64) {
  var rng = random.new(seed)
  for kind in [Kind.segment, :triangle, :box] {
    for _ in 0..10 {
      (part, trip) = (whole_shape(edit rng, kind).scaled(1), Trip.random(edit rng))
      ends = [0, 1].map(_ => part.corners[rng.below(part.corners.size)])
      dot = Recipe { kind: :point, corners: [ends[0].mix(ends[1], 0.5)] }
      found = between(trip.shape(part), trip.shape(dot))
      expect found.distance == 0
      expect found.first.feature == between(part.shape(), dot.shape()).first.feature
    }
  }
}

test "segments and collapsed triangles that are typed parallel keep their middle" (seed: u64) {
  var rng = random.new(seed)
  for _ in 0..30 {
    (along, trip) = (grid_point(edit rng, 3), Trip.random(edit rng))
    if along == Vector.zero() { continue }

    // The first runs from 0 to 4 along the line, and the second from 2 to 7 beside it.
    aside = along.cross(grid_point(edit rng, 1))
    rod = Recipe { kind: :segment, corners: [Vector.zero(), along * 4.0] }
    flat = Recipe { kind: :triangle, corners: rod.corners + [along * F64(rng.between(1, 3))] }
    rail = Recipe { kind: :segment, corners: [aside + along * 2.0, aside + along * 7.0] }
    first = Spot { point: trip.end_of(along * 3.0), feature: :edge(0, 1) }
    second = Spot { point: trip.end_of(aside + along * 3.0), feature: :edge(0, 1) }
    expected = gap(aside.length() / 10.0, first, second)
    for part in [rod, flat] {
      expect_every_answer_near(trip.shape(part), trip.shape(rail), expected, trip.error())
    }
  }
}

test "a point or a sphere from far away that's slid by its gap touches any shape" (seed: u64) {
  var rng = random.new(seed)
  for kind in Kind.all {
    for radius in [0.0, rng.float()] {
      part = whole_shape(edit rng, kind).shape()
      ball = Shape.sphere(any_vector(edit rng) * 100.0 / small(edit rng, 6), radius)
      found = separation(part, ball)
      landed = ball.slid_by(found.direction * -found.distance)
      for answer in every_answer(part, landed) { expect answer.distance == 0 }
    }
  }
}
