// Pins the bounds that README.md gives for touching, parallel and collapsed shapes, from both
// sides.
import closest { Feature, Shape, Vector, between, separation }
import random { Rng }
import vectors { vec3 }
import ./scenes { Frame, Kind, Recipe, box_corners, small, world }
import ./shapes { tile }

// Makes a shape that comes to the z axis at a height of 1, and lies from there to `depth` along x.
fn shape_at_axis(kind: Kind, depth: F64) -> Recipe {
  (front, back) = (vec3(0.0, 0, 1), vec3(depth, 0, 1))
  radius = depth.abs() / 2.0
  center = front.mix(back, 0.5)
  half_size = Vector { x: radius, y: 0.5, z: 0.5 }
  match kind {
    :point => Recipe { kind, corners: [front] }
    :segment => Recipe { kind, corners: [front, back] }
    :triangle => Recipe { kind, corners: [front, back, vec3(depth, 1, 0)] }
    :box => Recipe { kind, corners: box_corners(center - half_size, center + half_size) }
    :turned_box => Recipe.turned_box(Frame { ..world, origin: center }, half_size)
    :sphere => Recipe { kind, corners: [center], radius }
    :capsule => Recipe { kind, corners: [center, back], radius }
  }
}

test "a gap under 1.4e-14 of the largest coordinate is touching, and one that's just over isn't" {
  (first, second) = (each(Kind.all), each(Kind.all))
  for power in [0, 20, -20, 900, -900] {
    for (a_depth, b_depth) in [(2.0, 2.0), (2.0, 100.0), (100.0, 2.0)] {
      a = shape_at_axis(first, -a_depth).scaled(power)
      b = shape_at_axis(second, b_depth).scaled(power)
      reach = max(a.reach(), b.reach())
      expect closest.distance(a.shape(), b.moved(vec3(1.39e-14 * reach, 0, 0)).shape()) == 0
      expect closest.distance(a.shape(), b.moved(vec3(1.46e-14 * reach, 0, 0)).shape()) > 0
    }
  }
}

test "so is a depth" {
  (first, second) = (each(Kind.box, :turned_box, :sphere, :capsule), each(Kind.all))
  for power in [0, 20, -20, 900, -900] {
    for (a_depth, b_depth) in [(2.0, 2.0), (2.0, 100.0), (100.0, 2.0)] {
      a = shape_at_axis(first, -a_depth).scaled(power)
      b = shape_at_axis(second, b_depth).scaled(power)
      reach = max(a.reach(), b.reach())
      touch = separation(a.shape(), b.moved(vec3(-1.39e-14 * reach, 0, 0)).shape())
      expect touch.distance == 0 and touch.first.point == touch.second.point
      expect touch.first.feature != :inside and touch.second.feature != :inside
      expect separation(a.shape(), b.moved(vec3(-1.46e-14 * reach, 0, 0)).shape()).distance < 0
    }
  }
}

test "a slid shape's largest coordinate is where it was made or where it stands, and not between" {
  (first, second) = (each(Kind.all), each(Kind.all))
  for (made, passed, stands) in [
    (1e3, 1e9, 0.0),
    (0.0, 1e9, 1e3),
    (0.0, 1e9, 0.0),
    (1e3, 0.0, 5e2),
  ] {
    a = shape_at_axis(first, -2).moved(vec3(0, stands, 0))
    b = shape_at_axis(second, 2)
    (start, end) = (b.moved(vec3(0, made, 0)), b.moved(vec3(0, stands, 0)))
    slid = start.shape().slid_by(vec3(0, passed - made, 0)).slid_by(vec3(0, stands - passed, 0))
    reach = max(a.reach(), max(start.reach(), end.reach()))
    expect closest.distance(a.shape(), slid.slid_by(vec3(1.39e-14 * reach, 0, 0))) == 0
    expect closest.distance(a.shape(), slid.slid_by(vec3(1.46e-14 * reach, 0, 0))) > 0
  }
}

test "shapes that touch across a gap that's too small to count keep the features that face it" {
  height = each(1e-14, -1e-14)
  found = between(tile(), Shape.point(vec3(0.5, 0, height)))
  expect found.distance == 0 and found.first.feature == :edge(0, 1)
}

// In the tests below, the largest coordinate is the unit, so 2e-15 of it lies between these.
const just_under = 1.7e-15
const just_over = 2.1e-15

fn any_unit() -> F64 { each(1.0, 1e6, 1e-200, 1e200) }

test "segments are parallel if moving each end by about 2e-15 would make them so" {
  unit = any_unit()
  rail = Shape.segment(vec3(0, 0, 0), vec3(unit, 0, 0))
  for (tilt, x) in [(just_under, 0.5), (just_over, 0.25)] {
    rod = Shape.segment(vec3(0.25, 0.001 - tilt, 0) * unit, vec3(0.75, 0.001 + tilt, 0) * unit)
    expect (between(rail, rod).second.point.x / unit).is_near(x, 1e-12)
  }
}

// Makes a shape whose top is level at z = 0, and has an edge from -half.x to half.x at y = -half.y.
fn part_of_kind(kind: Kind, frame: Frame, half: Vector) -> Recipe {
  (start, end) = (frame.place(vec3(-half.x, -half.y, 0)), frame.place(vec3(half.x, -half.y, 0)))
  match kind {
    :segment => Recipe { kind, corners: [start, end] }
    :triangle => Recipe { kind, corners: [start, end, frame.place(vec3(0, half.y, 0))] }
    else => Recipe.turned_box(Frame { ..frame, origin: frame.place(vec3(0, 0, -half.z)) }, half)
  }
}

// Tilts a rail that runs along `half_span` and far beyond, and expects the middle of the span only
// while the ends of that span move by no more than rounding.
fn expect_parallel_bound(
  edit rng: Rng,
  part: Recipe,
  frame: Frame,
  middle: Vector,
  half_span: Vector,
) {
  (back, forward) = (-2.0 / small(edit rng, 3), 2.0 / small(edit rng, 3))
  ends = [back, forward].map(place => frame.place(middle + half_span * place))
  reach = max(part.reach(), max(ends[0].max_abs_component(), ends[1].max_abs_component()))
  for (tilt, expected) in [(0.0, 0.0), (1e-15, 0.0), (-1e-15, 0.0), (1e-13, -1.0), (-1e-13, 1.0)] {
    step = half_span + vec3(0, 0, tilt * reach)
    rail = Shape.segment(frame.place(middle + step * back), frame.place(middle + step * forward))
    found = between(part.shape(), rail).second.point

    // Even at the steeper tilt, the last fiftieth of the way is all equally near, within rounding.
    miss = found - frame.place(middle + half_span * expected)
    expect miss.length() <= half_span.length() / 20.0
  }
}

test "a rail is parallel to an edge or a face by the same bound, however much longer it is" (
  seed: u64,
) {
  var rng = random.new(seed)
  for kind in [Kind.segment, :triangle, :turned_box] {
    for _ in 0..10 {
      frame = Frame.random(edit rng)
      half = vec3(small(edit rng, 1), small(edit rng, 1), F64(rng.below(2)))
      part = part_of_kind(kind, frame, half)
      for y in [-half.y, -half.y - 1.0] {
        expect_parallel_bound(edit rng, part, frame, vec3(0, y, 1), vec3(half.x, 0, 0))
      }

      // Halfway up a triangle, its face is half as wide.
      half_span = vec3(if kind == :triangle { half.x / 2.0 } else { half.x }, 0, 0)
      if kind != :segment {
        expect_parallel_bound(edit rng, part, frame, vec3(0, 0, 1), half_span)
      }
    }
  }
}

test "so is one that crosses a narrow box at any angle" (seed: u64) {
  var rng = random.new(seed)
  for _ in 0..30 {
    frame = Frame.random(edit rng)
    half = vec3(1.0 / small(edit rng, 2), small(edit rng, 1), F64(rng.below(2)))
    half_span = vec3((2.0 * rng.float() - 1.0) * small(edit rng, 2) * half.x, half.y, 0)
    plank = part_of_kind(:turned_box, frame, half)
    expect_parallel_bound(edit rng, plank, frame, vec3(0, 0, 1), half_span)
  }
}

test "a triangle is collapsed if a corner is within about 2e-15 of the opposite edge" {
  unit = any_unit()
  above = Shape.point(vec3(0.5, 1, 0) * unit)
  for (height, feature) in [(just_under, Feature.edge(0, 1)), (just_over, Feature.corner(2))] {
    thin = Shape.triangle(vec3(0, 0, 0), vec3(unit, 0, 0), vec3(0.5, height, 0) * unit)
    expect between(thin, above).first.feature == feature
  }
}

test "a box is collapsed if it's under about 2e-15 thick along two axes" {
  unit = any_unit()
  length = each(vec3(1.0, 0, 0), vec3(0.0, 1, 0), vec3(0.0, 0, 1))
  across = vec3(1.0, 1, 1) - length
  beside = Shape.point((length / 2.0 + across) * unit)
  rod = Shape.segment(vec3(0, 0, 0), length * unit)
  thin = Shape.box(vec3(0, 0, 0), (length + across * just_under) * unit)
  expect between(thin, beside).first.point == between(rod, beside).first.point
  thicker = Shape.box(vec3(0, 0, 0), (length + across * just_over) * unit)
  expect between(thicker, beside).first.point.dot(across) > 0
}

test "a point is taken for a corner only if it's within about 2e-15 of it" {
  unit = any_unit()
  shape = each(
    Shape.segment(vec3(0, 0, 0), vec3(unit, 0, 0)),
    Shape.triangle(vec3(0, 0, 0), vec3(unit, 0, 0), vec3(0, unit, 0)),
    Shape.box(vec3(0, 0, 0), vec3(unit, unit, unit)),
  )

  for (x, feature) in [(just_under, Feature.corner(0)), (just_over, Feature.edge(0, 1))] {
    expect between(shape, Shape.point(vec3(x, -1, -1) * unit)).first.feature == feature
  }
}
