// The names of features where shapes touch or overlap, above all where one is far larger. Shapes
// that have a corner in common are in corners.tests.
import closest { Feature, Shape, Vector, between, separation }
import random { Rng }
import vectors { vec3 }
import ./answers { accuracy, expect_exact_answer, expect_exact_separation, is_smallest_feature }
import ./helpers {
  every_answer, expect_answer_near, expect_every_answer_near, gap, spot, touching_at,
}
import ./scenes {
  Frame, Kind, Recipe, any_power, any_vector, grid_point, scene, small, whole_shape, world,
}

fn unit_box() -> Shape { Shape.box(vec3(0, 0, 0), vec3(1, 1, 1)) }

test "a box that's touched by a wall or a rail names its face" {
  (x_axis, y_axis) = (vec3(3.0, 4, 0), vec3(-4.0, 3, 0))
  box = Shape.turned_box(vec3(0, 0, 0), vec3(5, 5, 5), x_axis, y_axis)
  (other, feature) = each(
    (
      Shape.turned_box(vec3(218, -1, 0), vec3(125, 500, 500), x_axis, y_axis),
      Feature.box_face(:low_x),
    ),
    (Shape.segment(vec3(11, -2, 0), vec3(-193, 151, 0)), Feature.edge(0, 1)),
  )

  expect_every_answer_near(box, other, touching_at(vec3(3, 4, 0), :box_face(:high_x), feature))
}

test "one that's grazed by a rail names its edge" {
  box = Shape.box(vec3(-0.1, 0.4, -1), vec3(0.4, 1, 0.4))
  rail = Shape.segment(vec3(-130.9, 196.6, 65.3), vec3(101.9, -152.6, -51.1))
  expect_every_answer_near(box, rail, touching_at(vec3(-0.1, 0.4, -0.1), :edge(0, 4), :edge(0, 1)))
}

test "a rail that's only just under a face is inside" {
  depth = 0.999999999
  rail = Shape.segment(vec3(-100, 0.5, depth), vec3(100, 0.5, depth))
  expected = gap(0, spot(0.5, 0.5, depth, :inside), spot(0.5, 0.5, depth, :edge(0, 1)))
  expect_answer_near(between(unit_box(), rail), expected)
  expect_answer_near(between(rail, unit_box()), expected.swapped())
}

test "a long segment that touches a box only at a corner names it" {
  rail = Shape.segment(vec3(-25, -25, 14), vec3(21, 21, -9))
  expect_every_answer_near(unit_box(), rail, touching_at(vec3(1, 1, 1), :corner(7), :edge(0, 1)))
}

test "one that meets a triangle only on an edge names that" {
  facet = Shape.triangle(vec3(0, 0, 0), vec3(2, 0, 0), vec3(0, 2, 0))
  rail = Shape.segment(vec3(21, 21, -10), vec3(-25, -25, 13))
  expect_every_answer_near(facet, rail, touching_at(vec3(1, 1, 0), :edge(1, 2), :edge(0, 1)))
}

test "one that meets a triangle only at a corner, nearly along an edge, names the corner" {
  facet = Shape.triangle(vec3(0, 0, 0), vec3(-3, -2, 3), vec3(2, 3, -1))
  rail = Shape.segment(vec3(-62, -42, 63), vec3(56, 38, -57))
  expect_every_answer_near(facet, rail, touching_at(vec3(-3, -2, 3), :corner(1), :edge(0, 1)))
}

test "a box on a floor that's far too large to measure it against keeps the middle of its face" {
  floor = Shape.box(vec3(-1e15, -1e15, -100), vec3(1e15, 1e15, 0))
  expect between(unit_box(), floor).first == spot(0.5, 0.5, 0, :box_face(:low_z))
}

fn expect_no_inside_if_touching(a: Shape, b: Shape) {
  if separation(a, b).distance != 0 { return }
  for found in every_answer(a, b) {
    expect found.first.feature != :inside and found.second.feature != :inside
  }
}

// Makes a shape at the origin, and one that's up to 2^50 times larger and touches it. Also returns
// the way to press the larger one in.
fn resting_scene(edit rng: Rng, first: Kind, second: Kind) -> (Recipe, Recipe, Vector) {
  (part, other) = scene(edit rng, first, second)
  a = part.moved(-part.corners[0])
  b = other.moved(-other.corners[0]).scaled(rng.below(rng.between(1, 50)))
  found = separation(a.shape(), b.shape())
  (a, b.moved(found.direction * -found.distance), -found.direction)
}

test "where the separation is 0, neither query names :inside, up to the very bound" (seed: u64) {
  var rng = random.new(seed)
  for first in Kind.all {
    for second in Kind.all {
      (a, b, inward) = resting_scene(edit rng, first, second)
      reach = max(a.reach(), b.reach())
      for depth in [0.0, 1.4e-14 * rng.float(), 1.40e-14, 1.41e-14, 1.42e-14, 1.43e-14, 1.44e-14] {
        expect_no_inside_if_touching(a.shape(), b.moved(inward * (depth * reach)).shape())
      }
    }
  }
}

test "nor for a box so thin that it only touches itself" (seed: u64) {
  var rng = random.new(seed)
  for _ in 0..30 {
    frame = Frame { ..Frame.random(edit rng), origin: any_vector(edit rng) }
    sheet = Recipe.turned_box(frame, vec3(1, 1, 1e-13 * small(edit rng, 2))).shape()
    expect_no_inside_if_touching(sheet, sheet)
  }
}

test "a shape that rests on a far larger one agrees with the exact model" (seed: u64) {
  set_time_limit(300s)
  var rng = random.new(seed)
  for first in Kind.all {
    for second in Kind.all {
      (a, b, inward) = resting_scene(edit rng, first, second)
      depth = 3e-14 * rng.normal() * F64(rng.below(2)) * max(a.reach(), b.reach())
      power = any_power(edit rng, most: 900)  // This leaves room for the larger shape.
      expect_exact_answer(a.scaled(power), b.moved(inward * depth).scaled(power))
    }
  }
}

// Returns the points that lie furthest in a direction, each of them once.
fn furthest(points: [Vector], direction: Vector) -> List<Vector> {
  most = points.map(point => point.dot(direction)).max() else panic("a shape has corners")
  var found = List<Vector>()
  for point in points {
    if point.dot(direction) == most { found.push_unique(point) }
  }

  found
}

// Makes a long shape that's wholly on the `up` side of `point`, and comes down to it along a line.
fn rail_over(edit rng: Rng, kind: Kind, point: Vector, up: Vector, along: Vector) -> Recipe {
  (back, forward) = (F64(rng.between(1, 500)), F64(rng.between(1, 500)))
  ends: List<Vector> = [point - along * back, point + along * forward]
  (x, lift) = (along.normalize_or_zero(), up.normalize_or_zero())
  match kind {
    :segment => Recipe { kind, corners: ends }
    :capsule => Recipe { kind, corners: ends.map(end => end + lift * 3.0), radius: 3 }
    :triangle => Recipe { kind, corners: ends + [point + up * back] }
    else => {
      y = (lift + lift.cross(x)).normalize_or_zero()
      origin = point + x * (forward - back) + (y + x.cross(y)) * back
      half_size = vec3(forward + back, back, back)
      Recipe.turned_box(Frame { origin, axes: [x, y, x.cross(y)] }, half_size)
    }
  }
}

// Returns the same shape, turned into a frame.
fn placed(recipe: Recipe, frame: Frame) -> Recipe {
  if frame == world { return recipe }
  if recipe.kind is not :box | :turned_box {
    return Recipe { ..recipe, corners: recipe.corners.map(corner => frame.place(corner)) }
  }

  (low, high) = (recipe.corners[0], recipe.corners[7])
  [x, y, z] = recipe.frame.axes
  axes = [frame.place(x), frame.place(y), frame.place(z)]
  half_size = if recipe.kind == :box { (high - low) / 2.0 } else { recipe.half_size }
  Recipe.turned_box(Frame { origin: frame.place(low.mix(high, 0.5)), axes }, half_size)
}

// Returns true if a direction is at a shallow angle to an edge of a segment, a triangle or a box.
fn is_shallow(part: Recipe, along: Vector) -> Bool {
  corners = part.corners
  edges = if part.kind == :box {
    copy world.axes[..]
  } else {
    corners.flat_map(a => corners.map(b => b - a))
  }

  edges.any(edge => 0.0 < edge.cross(along).length() < 0.2 * edge.length() * along.length())
}

test "a long shape that meets a small one only at a corner or on an edge names it" (seed: u64) {
  var rng = random.new(seed)
  for first in [Kind.segment, :triangle, :box] {
    for second in [Kind.segment, :capsule, :triangle, :turned_box] {
      for _ in 0..10 {
        part = whole_shape(edit rng, first)
        up = grid_point(edit rng, 3)
        along = up.cross(any_vector(edit rng).map(x => (x * 2.0).round()))

        // The rail crosses the middle of the top edge, or else passes a corner of the top.
        top = furthest(part.corners, up)
        passed = furthest(top, up.cross(along))
        if along == Vector.zero() or passed.size > 1 { continue }

        // At a shallow angle, README.md lets both queries miss a corner. Only a capsule's do here.
        if second == :capsule and is_shallow(part, along) { continue }

        point = if top.size == 2 and rng.chance(0.5) { top[0].mix(top[1], 0.5) } else { passed[0] }

        frame = Frame { ..Frame.random(edit rng), origin: Vector.zero() }
        shape = placed(part, frame).shape()
        rail = placed(rail_over(edit rng, second, point, up, along), frame).shape()
        expected = between(part.shape(), Shape.point(point)).first.feature
        for found in every_answer(shape, rail) {
          expect found.distance == 0 and found.first.feature == expected
          expect (found.first.point - frame.place(point)).length() <= 1e-8
        }
      }
    }
  }
}

// In whole numbers, most overlaps have a tie of some kind, but what isn't on a corner or an edge is
// well clear of it, so names aren't in doubt.
test "an overlap names the smallest feature, and not one that's only a rounding away" (seed: u64) {
  set_time_limit(300s)
  var rng = random.new(seed)
  for first in Kind.all {
    for second in Kind.all[Int(first)..] {
      (a, b) = (whole_shape(edit rng, first), whole_shape(edit rng, second))
      expect_exact_separation(a, b)
      found = separation(a.shape(), b.shape())
      if found.distance <= 0 {
        expect is_smallest_feature(a, found.first, accuracy, margin: 1e-7)
        expect is_smallest_feature(b, found.second, accuracy, margin: 1e-7)
      }
    }
  }
}

test "a corner that rests on a segment is named, though the segment passes low over the face" {
  rod = Shape.segment(vec3(2, 0, 0), vec3(5, 0, 0))
  found = separation(rod, Shape.triangle(vec3(-5, 0, 1), vec3(-1, -5, -3), vec3(3, 0, 0)))
  expect found.distance == 0 and found.second == spot(3, 0, 0, :corner(2))
}
