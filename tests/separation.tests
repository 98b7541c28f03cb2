// Separations whose answers are known.
import closest { Shape, Spot, between, separation }
import random
import vectors { vec3 }
import ./helpers { expect_answer_near, expect_separation_near, gap, is_near, spot }
import ./scenes { Kind, any_height, small, tilted }
import ./shapes { box_in, cube, floor_in, plate }

test "a capsule that's into a plate, or above it, leaves along its normal" {
  (start, distance) = each((0.75, -0.25), (3.0, 2.0))
  arm = Shape.capsule(vec3(2, 2, start), vec3(2, 2, 5), 1)
  spots = [spot(2, 2, 0, :face), spot(2, 2, distance, :cap(0))]
  expect_separation_near(plate(), arm, distance, vec3(0, 0, 1), spots)
}

test "one that goes right through leaves past the nearest edge" {
  arm = Shape.capsule(vec3(3, 1, -4), vec3(3, 1, 5), 0.5)
  spots = [spot(3, 0, 0, :edge(0, 1)), spot(3, 1.5, 0, :side)]
  expect_separation_near(plate(), arm, -1.5, vec3(0, -1, 0), spots)
}

test "a segment that's only a little way through goes back out" {
  pin = Shape.segment(vec3(3, 1, -5), vec3(3, 1, 0.5))
  spots = [spot(3, 1, 0, :face), spot(3, 1, 0.5, :corner(1))]
  expect_separation_near(plate(), pin, -0.5, vec3(0, 0, -1), spots)
}

test "a point in a box leaves by the nearest face" {
  spots = [spot(1, 2, 4, :box_face(:high_z)), spot(1, 2, 3.5, :corner(0))]
  expect_separation_near(cube(), Shape.point(vec3(1, 2, 3.5)), -0.5, vec3(0, 0, 1), spots)
}

test "so does a short segment far from the origin, and both queries report its middle" {
  box = Shape.box(vec3(1000, 0, 0), vec3(1004, 4, 4))
  pin = Shape.segment(vec3(1001, 2, 3.5), vec3(1001.125, 2, 3.5))
  middle = spot(1001.0625, 2, 3.5, :edge(0, 1))
  shared = gap(0, spot(1001.0625, 2, 3.5, :inside), middle)
  for found in [between(box, pin), between(pin, box).swapped()] {
    expect_answer_near(found, shared)
  }

  spots = [spot(1001.0625, 2, 4, :box_face(:high_z)), middle]
  expect_separation_near(box, pin, -0.5, vec3(0, 0, 1), spots)
}

test "a box inside another comes all the way out" {
  inner = Shape.box(vec3(1, 0.5, 1), vec3(3, 1.5, 3))
  spots = [spot(2, 0, 2, :box_face(:low_y)), spot(2, 1.5, 2, :box_face(:high_y))]
  expect_separation_near(cube(), inner, -1.5, vec3(0, -1, 0), spots)
}

test "a segment that cuts across a box's edge leaves past it" {
  rod = Shape.segment(vec3(1, 5, 2), vec3(5, 1, 2))
  spots = [spot(4, 4, 2, :edge(3, 7)), spot(3, 3, 2, :edge(0, 1))]
  expect_separation_near(cube(), rod, -F64(2).sqrt(), vec3(1.0, 1, 0) / F64(2).sqrt(), spots)
}

test "parallel capsules that overlap report the middle of their span" {
  a = Shape.capsule(vec3(0, 0, 0), vec3(8, 0, 0), 1)
  b = Shape.capsule(vec3(4, 1, 0), vec3(12, 1, 0), 0.5)
  expect_separation_near(a, b, -0.5, vec3(0, 1, 0), [spot(6, 1, 0, :side), spot(6, 0.5, 0, :side)])
}

test "segments that cross have no depth, and part at right angles to both" {
  a = Shape.segment(vec3(0, 0, 0), vec3(4, 0, 0))
  b = Shape.segment(vec3(1, -1, 0), vec3(1, 3, 0))
  found = separation(a, b)
  expect found.distance == 0 and found.direction.abs() == vec3(0, 0, 1)
  expect_separation_near(a, b, 0, found.direction, [spot(1, 0, 0, :edge(0, 1)); 2])
}

test "so do segments that meet in a T, though other directions are as good" {
  bar = Shape.segment(vec3(0, 0, 0), vec3(4, 0, 0))
  found = separation(bar, Shape.segment(vec3(1, 0, 0), vec3(1, 3, 4)))
  expect found.distance == 0 and is_near(found.direction.abs(), vec3(0, 0.8, 0.6))
}

test "spheres with one center part in some direction, and in its opposite when they're swapped" {
  center = vec3(1.0, 2, 3)
  (a, b) = (Shape.sphere(center, 1), Shape.sphere(center, 2))
  direction = separation(a, b).direction
  expect direction.length().is_near(1, 1e-15)
  first = Spot { point: center + direction, feature: :sphere_surface }
  second = Spot { point: center - direction * 2.0, feature: :sphere_surface }
  expect_separation_near(a, b, -3, direction, [first, second])
}

test "a box on a tilted plate, or a hair above or into it, gets the plate's normal" (seed: u64) {
  var rng = random.new(seed)
  for _ in 0..50 {
    (frame, height) = (tilted(edit rng), any_height(edit rng))
    half_width = F64(rng.between(1, 9))  // The wider ones overhang.
    crate = box_in(frame, vec3(2, 2, height + 1.0), vec3(half_width, half_width, 1))
    found = separation(floor_in(frame, :triangle), crate)
    expect found.distance.is_near(height, 1e-12)
    expect (found.direction - frame.axes[2]).length() <= 5e-14
  }
}

test "a corner that's pressed into a face is named, however low its edges lie" (seed: u64) {
  var rng = random.new(seed)
  for kind in [Kind.triangle, :turned_box] {
    for _ in 0..30 {
      frame = tilted(edit rng)
      rise = small(edit rng, 9)

      // A part that's more than halfway through a plate would leave by the other side.
      low = vec3(2, 2, any_height(edit rng) * (if kind == :triangle { rise } else { 1.0 }))
      tip = frame.place(low)
      (one, other) = (frame.place(low + vec3(1, 0, rise)), frame.place(low + vec3(0, 1, rise)))
      for part in [Shape.segment(tip, one), Shape.triangle(tip, one, other)] {
        found = separation(floor_in(frame, kind), part)
        expect found.second.feature == :corner(0) and found.second.point == tip
        expect found.first.feature is :face | :box_face(:high_z)
      }
    }
  }
}

test "triangles that overlap in one plane have no depth, and part along its normal" (seed: u64) {
  var rng = random.new(seed)
  frame = tilted(edit rng)
  [a, b, c] = [frame.place(vec3(1, 1, 0)), frame.place(vec3(9, 2, 0)), frame.place(vec3(-3, 4, 0))]
  found = separation(floor_in(frame, :triangle), Shape.triangle(a, b, c))
  expect found.distance == 0 and found.direction.cross(frame.axes[2]).length() <= 5e-14
}
