// Boxes whose axes are parallel report the middle of what they share, whether those axes are the
// same or were written in another order, sign or length.
import closest { Shape, Spot, Vector, between, separation }
import random { Rng }
import vectors { vec3 }
import ./answers { accuracy, expect_exact_answer }
import ./helpers {
  every_answer, expect_answer_near, expect_every_answer_near, expect_separation_near, gap, is_near,
  spot,
}
import ./scenes { Frame, Recipe, any_height, any_vector, grid_point, small, tilted }
import ./shapes { box_in, crate, cube, floor_in }

test "boxes with the same axes report the middle of the edge, face or space that they share" {
  expect between(crate(), Shape.box(vec3(2, 4, 5), vec3(20, 9, 9)))
    == gap(3, spot(5, 4, 2, :edge(6, 7)), spot(5, 4, 5, :edge(0, 1)))
  expect between(crate(), Shape.box(vec3(2, 2, 5), vec3(20, 9, 9)))
    == gap(3, spot(5, 3, 2, :box_face(:high_z)), spot(5, 3, 5, :box_face(:low_z)))
  expect between(crate(), Shape.box(vec3(2, 2, 1), vec3(20, 9, 9)))
    == gap(0, spot(5, 3, 1.5, :inside), spot(5, 3, 1.5, :inside))
}

test "so do turned boxes with the same axes, wherever their centers are" (seed: u64) {
  var rng = random.new(seed)
  for _ in 0..50 {
    frame = Frame.random(edit rng)
    (a_center, b_center) = (grid_point(edit rng, 3), grid_point(edit rng, 3))
    (a_half, b_half) = (any_half_size(edit rng), any_half_size(edit rng))
    found = between(
      Shape.turned_box(frame.place(a_center), a_half, frame.axes[0], frame.axes[1]),
      Shape.turned_box(frame.place(b_center), b_half, frame.axes[0], frame.axes[1]),
    )

    a = (a_center - a_half, a_center + a_half)
    b = (b_center - b_half, b_center + b_half)
    error = accuracy * (frame.origin.length() + 9.0)
    expect (found.first.point - frame.place(middle_facing(a, b))).length() <= error
    expect (found.second.point - frame.place(middle_facing(b, a))).length() <= error
  }
}

// A quarter of the sides have no length, so there are sheets, rods and points among the boxes.
fn any_half_size(edit rng: Rng) -> Vector {
  vec3(F64(rng.below(4)), F64(rng.below(4)), F64(rng.below(4))) * 0.75
}

// Given the low and high corners of two boxes, returns the middle of the part of the first that's
// nearest to the second. That part runs between its nearest points to the second's two corners.
fn middle_facing(own: (Vector, Vector), other: (Vector, Vector)) -> Vector {
  (other.0.max(own.0).min(own.1) + other.1.max(own.0).min(own.1)) / 2.0
}

test "a turned box that lies along the axes has the same axes as a plain one" {
  turned = Shape.turned_box(vec3(11, 5.5, 7), vec3(9, 3.5, 2), vec3(3, 0, 0), vec3(1, 7, 0))
  expect between(crate(), turned)
    == gap(3, spot(5, 3, 2, :box_face(:high_z)), spot(5, 3, 5, :box_face(:low_z)))
}

test "a box shares its whole space with itself" {
  expect between(crate(), crate()) == gap(0, spot(4, 2, 1, :inside), spot(4, 2, 1, :inside))
  turned = Shape.turned_box(vec3(1, 2, 3), vec3(5, 1, 2), vec3(3, 4, 0), vec3(0, 1, 1))
  expect between(turned, turned) == gap(0, spot(1, 2, 3, :inside), spot(1, 2, 3, :inside))
  sheet = Shape.box(vec3(0, 0, 1), vec3(8, 4, 1))
  expect between(sheet, sheet).first == spot(4, 2, 1, :box_face(:low_z))
}

test "boxes with the same axes report the middle of what they share after the slide" {
  other = Shape.box(vec3(3, 1, 2), vec3(7, 3, 9))
  spots = [spot(4, 2, 3, :box_face(:high_x)), spot(3, 2, 3, :box_face(:low_x))]
  expect_separation_near(cube(), other, -1, vec3(1, 0, 0), spots)
}

test "so do turned boxes with the same axes" (seed: u64) {
  var rng = random.new(seed)
  for _ in 0..30 {
    (frame, height) = (tilted(edit rng), any_height(edit rng))
    first = Spot { point: frame.place(vec3(6.5, 2, 0)), feature: :box_face(:high_z) }
    second = Spot { point: frame.place(vec3(6.5, 2, height)), feature: :box_face(:low_z) }
    crate = box_in(frame, vec3(8, 2, height + 1.0), vec3(3, 1, 1))
    expect_separation_near(floor_in(frame, :turned_box), crate, height, frame.axes[2], [
      first,
      second,
    ])
  }
}

fn table_top() -> Shape { Shape.box(vec3(-5, -5, -1), vec3(5, 5, 0)) }

test "a box whose axes are turned by 90 degrees stands on the middle of its face" {
  part = Shape.turned_box(vec3(1, 1, 1), vec3(1, 2, 1), vec3(0, 1, 0), vec3(-1, 0, 0))
  expected = gap(0, spot(1, 1, 0, :box_face(:high_z)), spot(1, 1, 0, :box_face(:low_z)))
  expect_every_answer_near(table_top(), part, expected)
}

test "one that's sunk in reports the middle of the overlap, by its own axes" {
  part = Shape.turned_box(vec3(1, 1, 0.75), vec3(1, 2, 1), vec3(0, 0, 1), vec3(1, 0, 0))
  shared = gap(0, spot(1, 1, -0.125, :inside), spot(1, 1, -0.125, :inside))
  meeting = gap(-0.25, spot(1, 1, 0, :box_face(:high_z)), spot(1, 1, -0.25, :box_face(:low_x)))
  for i, found in every_answer(table_top(), part) {
    expect_answer_near(found, if i < 2 { shared } else { meeting })
  }

  expect is_near(separation(table_top(), part).direction, vec3(0, 0, 1))
  expect is_near(separation(part, table_top()).direction, vec3(0, 0, -1))
}

test "so does one whose directions have another length" {
  slab = Shape.turned_box(vec3(0, 0, 0), vec3(5, 5, 1), vec3(3, 4, 0), vec3(-4, 3, 0))
  part = Shape.turned_box(vec3(1, 1, 3), vec3(1, 1, 1), vec3(0.6, 0.8, 0), vec3(-0.8, 0.6, 0))
  expected = gap(1, spot(1, 1, 1, :box_face(:high_z)), spot(1, 1, 2, :box_face(:low_z)))
  expect_every_answer_near(slab, part, expected)
}

// Makes a box that lies along a frame's axes, and gives them in any order, sign and length.
fn written_any_way(edit rng: Rng, frame: Frame, center: Vector, half_size: Vector) -> Recipe {
  var order = [0, 1, 2]
  rng.shuffle(edit order)
  x = frame.axes[order[0]] * (if rng.chance(0.5) { 1.0 } else { -1.0 })
  y = frame.axes[order[1]] * (if rng.chance(0.5) { 1.0 } else { -1.0 })
  [along_x, along_y, along_z] = order
  box = Recipe.turned_box(
    Frame { origin: frame.place(center), axes: [x, y, x.cross(y)] },
    vec3(half_size.component(along_x), half_size.component(along_y), half_size.component(along_z)),
  )

  lean = x * F64(rng.below(2))
  Recipe { ..box, directions: [x / small(edit rng, 6), (y + lean) * small(edit rng, 6)] }
}

// Returns the spot of a shape at a point, by asking about that point alone.
fn spot_of(shape: Shape, point: Vector) -> Spot {
  Spot { point, feature: between(shape, Shape.point(point)).first.feature }
}

test "boxes that are lined up report the middle of what they share in both queries" (seed: u64) {
  var rng = random.new(seed)
  for _ in 0..100 {
    frame = Frame.random(edit rng)
    (a_center, b_center) = (grid_point(edit rng, 3), grid_point(edit rng, 3))
    (a_half, b_half) = (any_half_size(edit rng), any_half_size(edit rng))
    a = written_any_way(edit rng, frame, a_center, a_half).shape()
    b = written_any_way(edit rng, frame, b_center, b_half).shape()
    error = accuracy * (frame.origin.length() + 9.0)

    // The separation's middle is that of the boxes once the second has been slid out.
    signed = separation(a, b)
    way_out = signed.direction * max(-signed.distance, 0.0)
    [x, y, z] = frame.axes
    slide = vec3(way_out.dot(x), way_out.dot(y), way_out.dot(z))
    for i, found in every_answer(a, b) {
      step = if i < 2 { Vector.zero() } else { slide }
      a_span = (a_center - a_half, a_center + a_half)
      b_span = (b_center + step - b_half, b_center + step + b_half)
      var first = spot_of(a, frame.place(middle_facing(a_span, b_span)))
      var second = spot_of(b, frame.place(middle_facing(b_span, a_span) - step))

      // Across a gap, a point is named by its own box's rounding, and can miss a side that's flush.
      if found.distance > 0 {
        first.feature = spot_of(a, found.first.point).feature
        second.feature = spot_of(b, found.second.point).feature
      }

      // Boxes that fill the same space needn't leave the same way when they're swapped.
      if i < 3 or (a_center, a_half) != (b_center, b_half) {
        expect_answer_near(found, gap(found.distance, first, second), error)
      }
    }
  }
}

test "boxes that are lined up, or all but, agree with the exact model" (seed: u64) {
  set_time_limit(300s)
  var rng = random.new(seed)
  for _ in 0..20 {
    frame = Frame.random(edit rng)
    [x, y, _] = frame.axes
    tilt = 1e-13 * small(edit rng, 3)
    tilted =
      Frame.facing(frame.origin, x + any_vector(edit rng) * tilt, y + any_vector(edit rng) * tilt)
    a = written_any_way(edit rng, frame, grid_point(edit rng, 3), any_half_size(edit rng))
    b = written_any_way(edit rng, tilted, grid_point(edit rng, 3), any_half_size(edit rng))
    expect_exact_answer(a, b)
  }
}

test "a box is lined up only if turning it would move its corners by about 4e-15" {
  // The largest coordinate is 5, and the box's edges are 1 from its center.
  for (tilt, x) in [(3.4e-15, 1.0), (-3.4e-15, 1.0), (2e-14, 0.0), (-2e-14, 2.0)] {
    part = Shape.turned_box(vec3(1, 1, 2), vec3(1, 1, 1), vec3(0, 1, 0), vec3(1, 0, 5.0 * tilt))
    for found in every_answer(table_top(), part) {
      expect is_near(found.second.point, vec3(x, 1, 1))
    }
  }
}
