// Boxes whose axes are parallel, but were written in another order, sign or length.
import closest { Shape, Spot, Vector, between, separation }
import random { Rng }
import vectors { vec3 }
import ./answers { accuracy, expect_exact_answer }
import ./helpers { every_answer, expect_answer_near, expect_every_answer_near, gap, is_near, spot }
import ./scenes { Frame, Recipe, any_vector, grid_point, small }
import ./boxes { any_half_size, middle_facing }

fn table_top() -> Shape { Shape.box(vec3(-5, -5, -1), vec3(5, 5, 0)) }

test "a box whose axes are turned by 90 degrees stands on the middle of its face" {
  part = Shape.turned_box(vec3(1, 1, 1), vec3(1, 2, 1), vec3(0, 1, 0), vec3(-1, 0, 0))
  expected = gap(0, spot(1, 1, 0, :box_face(:high_z)), spot(1, 1, 0, :box_face(:low_z)))
  expect_every_answer_near(table_top(), part, expected)
}

test "one that's sunk in reports the middle of the overlap, by its own axes" {
  part = Shape.turned_box(vec3(1, 1, 0.75), vec3(1, 2, 1), vec3(0, 0, 1), vec3(1, 0, 0))
  shared = gap(0, spot(1, 1, -0.125, :inside), spot(1, 1, -0.125, :inside))
  meeting = gap(-0.25, spot(1, 1, 0, :box_face(:high_z)), spot(1, 1, -0.25, :box_face(:low_x)))
  for i, found in every_answer(table_top(), part) {
    expect_answer_near(found, if i < 2 { shared } else { meeting })
  }

  expect is_near(separation(table_top(), part).direction, vec3(0, 0, 1))
  expect is_near(separation(part, table_top()).direction, vec3(0, 0, -1))
}

test "so does one whose directions have another length" {
  slab = Shape.turned_box(vec3(0, 0, 0), vec3(5, 5, 1), vec3(3, 4, 0), vec3(-4, 3, 0))
  part = Shape.turned_box(vec3(1, 1, 3), vec3(1, 1, 1), vec3(0.6, 0.8, 0), vec3(-0.8, 0.6, 0))
  expected = gap(1, spot(1, 1, 1, :box_face(:high_z)), spot(1, 1, 2, :box_face(:low_z)))
  expect_every_answer_near(slab, part, expected)
}

// Makes a box that lies along a frame's axes, and gives them in any order, sign and length.
fn written_any_way(edit rng: Rng, frame: Frame, center: Vector, half_size: Vector) -> Recipe {
  var order = [0, 1, 2]
  rng.shuffle(edit order)
  x = frame.axes[order[0]] * (if rng.chance(0.5) { 1.0 } else { -1.0 })
  y = frame.axes[order[1]] * (if rng.chance(0.5) { 1.0 } else { -1.0 })
  [along_x, along_y, along_z] = order
  box = Recipe.turned_box(
    Frame { origin: frame.place(center), axes: [x, y, x.cross(y)] },
    vec3(half_size.component(along_x), half_size.component(along_y), half_size.component(along_z)),
  )

  lean = x * F64(rng.below(2))
  Recipe { ..box, directions: [x / small(edit rng, 6), (y + lean) * small(edit rng, 6)] }
}

// Returns the spot of a shape at a point, by asking about that point alone.
fn spot_of(shape: Shape, point: Vector) -> Spot {
  Spot { point, feature: between(shape, Shape.point(point)).first.feature }
}

test "boxes that are lined up report the middle of what they share in both queries" (seed: u64) {
  var rng = random.new(seed)
  for _ in 0..100 {
    frame = Frame.random(edit rng)
    (a_center, b_center) = (grid_point(edit rng, 3), grid_point(edit rng, 3))
    (a_half, b_half) = (any_half_size(edit rng), any_half_size(edit rng))
    a = written_any_way(edit rng, frame, a_center, a_half).shape()
    b = written_any_way(edit rng, frame, b_center, b_half).shape()
    error = accuracy * (frame.origin.length() + 9.0)

    // The separation's middle is that of the boxes once the second has been slid out.
    signed = separation(a, b)
    way_out = signed.direction * max(-signed.distance, 0.0)
    [x, y, z] = frame.axes
    slide = vec3(way_out.dot(x), way_out.dot(y), way_out.dot(z))
    for i, found in every_answer(a, b) {
      step = if i < 2 { Vector.zero() } else { slide }
      a_span = (a_center - a_half, a_center + a_half)
      b_span = (b_center + step - b_half, b_center + step + b_half)
      var first = spot_of(a, frame.place(middle_facing(a_span, b_span)))
      var second = spot_of(b, frame.place(middle_facing(b_span, a_span) - step))

      // Across a gap, a point is named by its own box's rounding, and can miss a side that's flush.
      if found.distance > 0 {
        first.feature = spot_of(a, found.first.point).feature
        second.feature = spot_of(b, found.second.point).feature
      }

      // Boxes that fill the same space needn't leave the same way when they're swapped.
      if i < 3 or (a_center, a_half) != (b_center, b_half) {
        expect_answer_near(found, gap(found.distance, first, second), error)
      }
    }
  }
}

test "boxes that are lined up, or all but, agree with the exact model" (seed: u64) {
  set_time_limit(300s)
  var rng = random.new(seed)
  for _ in 0..20 {
    frame = Frame.random(edit rng)
    [x, y, _] = frame.axes
    tilt = 1e-13 * small(edit rng, 3)
    tilted =
      Frame.facing(frame.origin, x + any_vector(edit rng) * tilt, y + any_vector(edit rng) * tilt)
    a = written_any_way(edit rng, frame, grid_point(edit rng, 3), any_half_size(edit rng))
    b = written_any_way(edit rng, tilted, grid_point(edit rng, 3), any_half_size(edit rng))
    expect_exact_answer(a, b)
  }
}

test "a box is lined up only if turning it would move its corners by about 4e-15" {
  // The largest coordinate is 5, and the box's edges are 1 from its center.
  for (tilt, x) in [(3.4e-15, 1.0), (-3.4e-15, 1.0), (2e-14, 0.0), (-2e-14, 2.0)] {
    part = Shape.turned_box(vec3(1, 1, 2), vec3(1, 1, 1), vec3(0, 1, 0), vec3(1, 0, 5.0 * tilt))
    for found in every_answer(table_top(), part) {
      expect is_near(found.second.point, vec3(x, 1, 1))
    }
  }
}
