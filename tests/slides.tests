// Where a slide puts a shape, what the shape keeps, and when a slide is refused.
import closest { Shape, between, separation }
import random
import vectors { vec3 }
import ./answers { accuracy, expect_exact_answer }
import ./helpers { expect_answers_equal, expect_every_answer_near, gap, is_near, spot }
import ./scenes { Kind, any_power, any_scene, any_step, overlapping_scene }
import ./shapes { plate }

test "a capsule slides out of a plate, and the one that was given stays in it" {
  arm = Shape.capsule(vec3(2, 2, 0.75), vec3(2, 2, 5), 1)
  (rise, distance) = each((0.25, 0.0), (2.25, 2.0))
  slid = arm.slid_by(vec3(0, 0, rise))
  expect_every_answer_near(
    plate(),
    slid,
    gap(distance, spot(2, 2, 0, :face), spot(2, 2, distance, :cap(0))),
  )
  expect is_near(separation(plate(), slid).direction, vec3(0, 0, 1))
  expect is_near(separation(slid, plate()).direction, vec3(0, 0, -1))
  expect separation(plate(), arm).distance == -0.25
}

test "a slid box keeps its corners' numbers" {
  box = Shape.box(vec3(0, 0, 0), vec3(4, 4, 4)).slid_by(vec3(10, 0, 0))
  expected = gap(F64(3).sqrt(), spot(14, 4, 4, :corner(7)), spot(15, 5, 5, :corner(0)))
  expect_every_answer_near(box, Shape.point(vec3(15, 5, 5)), expected)
}

test "a slid triangle keeps its edges' numbers" {
  expected = gap(5, spot(5, 2, 3, :edge(0, 1)), spot(5, -1, 7, :corner(0)))
  expect_every_answer_near(plate().slid_by(vec3(1, 2, 3)), Shape.point(vec3(5, -1, 7)), expected)
}

test "a turned box slides along the world's axes, and keeps its own" {
  box = Shape.turned_box(vec3(0, 0, 0), vec3(1, 2, 3), vec3(0, 1, 0), vec3(-1, 0, 0))
  expected = gap(3, spot(7, 0, 0, :box_face(:low_y)), spot(10, 0, 0, :corner(0)))
  expect_every_answer_near(box.slid_by(vec3(5, 0, 0)), Shape.point(vec3(10, 0, 0)), expected)
}

test "a segment that's slid twice reports the middle of its new span" {
  rod = Shape.segment(vec3(0, 1, 0), vec3(4, 1, 0)).slid_by(vec3(2, 0, 0)).slid_by(vec3(4, 1, 0))
  expected = gap(2, spot(7, 2, 0, :edge(0, 1)), spot(7, 0, 0, :edge(0, 1)))
  expect_every_answer_near(rod, Shape.segment(vec3(0, 0, 0), vec3(8, 0, 0)), expected)
}

test "both shapes may be slid" {
  ball = Shape.sphere(vec3(1, 1, 1), 2).slid_by(vec3(-1, -1, 4))
  dot = Shape.point(vec3(3, 3, 3)).slid_by(vec3(-3, -3, -3))
  expect_every_answer_near(
    ball,
    dot,
    gap(3, spot(0, 0, 3, :sphere_surface), spot(0, 0, 0, :corner(0))),
  )
}

// Returns a shape of each kind whose furthest corner or center is at x = `reach`.
fn any_shape_reaching(reach: F64) -> Shape {
  (origin, tip, up) = (vec3(0.0, 0, 0), vec3(reach, 0, 0), vec3(0.0, 0, 1))
  each(
    Shape.point(tip),
    Shape.segment(origin, tip),
    Shape.triangle(origin, up, tip),
    Shape.box(origin.min(tip), origin.max(tip)),
    Shape.turned_box(tip, up, up, vec3(0, 1, 0)),
    Shape.sphere(tip, 1),
    Shape.capsule(tip, origin, 1),
  )
}

test "a slide is refused if it's not a number, or takes the shape out of range" {
  most = closest.max_coordinate
  way = each(1.0, -1.0)
  shape = any_shape_reaching(way * most / 2.0)
  expect closest.distance(shape.slid_by(vec3(way * most / 2.0, 0, 0)), plate()).is_finite()
  for bad in [way * most * 0.51, way * F64.max_value(), way * F64.infinity(), F64.nan()] {
    expect shape.slid_by(vec3(bad, 0, 0)) fails :out_of_range
  }

  expect shape.slid_by(vec3(0, F64.nan(), 0)) fails :out_of_range
  expect shape.slid_by(vec3(0, 0, F64.nan())) fails :out_of_range
}

test "a slide may cross the whole range" {
  most = closest.max_coordinate
  slid = Shape.point(vec3(-most, 0, 0)).slid_by(vec3(2.0 * most, 0, 0))
  expect between(slid, plate()).first.point == vec3(most, 0, 0)
}

test "sliding by zero keeps even the sign of a zero" {
  dot = Shape.point(vec3(-0.0, 0, 1))
  expect between(dot.slid_by(vec3(0, 0, 0)), plate()).first.point.x.bits() == F64(-0.0).bits()
}

test "a slid shape agrees with the exact model, and further out with one that's made there" (
  seed: u64,
) {
  set_time_limit(300s)
  var rng = random.new(seed)
  for first in Kind.all {
    for second in Kind.all {
      var (a, b) = any_scene(edit rng, first, second)
      power = any_power(edit rng, most: 890)  // This leaves room for the step.
      step = any_step(edit rng, a).map(x => x.ldexp(power))
      (a, b) = (a.scaled(power), b.scaled(power))
      if rng.chance(0.7) { b = b.moved(step) }
      expect_exact_answer(a.slid_by(step), b)
      expect_exact_answer(a.moved(step), b)

      // The package and the recipe round a box's largest coordinate differently.
      if a.moved(step).reach() >= a.reach() * (1.0 + 1e-14) {
        expect_answers_equal(a.shape().slid_by(step), a.moved(step).shape(), b.shape())
      }
    }
  }
}

test "sliding both shapes by the same vector keeps their signed distance" (seed: u64) {
  var rng = random.new(seed)
  for first in Kind.all {
    for second in Kind.all {
      var (a, b) = any_scene(edit rng, first, second)
      power = any_power(edit rng, most: 890)  // This leaves room for the step.
      step = any_step(edit rng, a).map(x => x.ldexp(power))
      (a, b) = (a.scaled(power), b.scaled(power))
      before = separation(a.shape(), b.shape()).distance
      after = separation(a.shape().slid_by(step), b.shape().slid_by(step)).distance
      sizes = [a, b, a.moved(step), b.moved(step)].map(recipe => max(recipe.reach(), recipe.radius))
      largest = sizes.max() else panic("there are four")
      expect (after - before).abs() <= accuracy * max(largest, F64.smallest_normal())
    }
  }
}

test "sliding by zero changes no answer" (seed: u64) {
  var rng = random.new(seed)
  for first in Kind.all {
    for second in Kind.all {
      (a, b) = any_scene(edit rng, first, second)
      for shape in [a.shape(), a.shape().slid_by(any_step(edit rng, a))] {
        expect_answers_equal(shape.slid_by(vec3(0, 0, 0)), shape, b.shape())
      }
    }
  }
}

test "sliding along a separation's direction by the depth leaves the shapes touching" (seed: u64) {
  var rng = random.new(seed)
  for first in Kind.all {
    for second in Kind.all {
      (a, b) = overlapping_scene(edit rng, first, second)
      found = separation(a.shape(), b.shape())
      error = 2.0 * accuracy * (max(a.reach(), b.reach()) + a.radius + b.radius + 1.0)
      for room in [0.0, 1.0] {
        slid = b.shape().slid_by(found.direction * (room - found.distance))
        expect separation(a.shape(), slid).distance.is_near(room, error)
      }
    }
  }
}
