import closest { Feature, Shape, between }
import random { Rng }
import vectors { vec3 }
import ./answers { expect_exact_answer }
import ./exact { box_axes }
import ./helpers { gap, is_near, spot }
import ./scenes { Frame, Kind, Recipe, scene, small }
import ./shapes { crate }

fn feature_near(x: F64, y: F64, z: F64) -> Feature {
  between(crate(), Shape.point(vec3(x, y, z))).first.feature
}

test feature_near {
  -1, -1, -1 => :corner(0)
  9, -1, -1  => :corner(1)
  -1, 9, 9   => :corner(6)
  1, 9, -1   => :edge(2, 3)
  9, 1, 9    => :edge(5, 7)
  -1, -1, 1  => :edge(0, 4)
  -1, 1, 1   => :box_face(:low_x)
  9, 1, 1    => :box_face(:high_x)
  1, -1, 1   => :box_face(:low_y)
  1, 9, 1    => :box_face(:high_y)
  1, 1, -1   => :box_face(:low_z)
  1, 1, 2    => :box_face(:high_z)
  1, 1, 1    => :inside
}

test "a box along the axes keeps its coordinates exactly" {
  found = between(Shape.box(vec3(0.1, 0.2, 0.3), vec3(0.7, 0.9, 1.1)), Shape.point(vec3(0.4, 5, 0)))
  expect found.first == spot(0.4, 0.9, 0.3, :edge(2, 3))
}

test "a segment passes an edge or a corner" {
  expect between(crate(), Shape.segment(vec3(2, 3, 9), vec3(2, 11, 3)))
    == gap(5, spot(2, 4, 2, :edge(6, 7)), spot(2, 7, 6, :edge(0, 1)))
  expect between(crate(), Shape.segment(vec3(5, 7, 5), vec3(13, 5, 3)))
    == gap(3, spot(8, 4, 2, :corner(7)), spot(9, 6, 4, :edge(0, 1)))
}

test "a segment alongside an edge or a face reports the middle of their span" {
  expect between(crate(), Shape.segment(vec3(4, -3, 6), vec3(20, -3, 6)))
    == gap(5, spot(6, 0, 2, :edge(4, 5)), spot(6, -3, 6, :edge(0, 1)))
  expect between(crate(), Shape.segment(vec3(-2, -2, 5), vec3(6, 6, 5)))
    == gap(3, spot(2, 2, 2, :box_face(:high_z)), spot(2, 2, 5, :edge(0, 1)))
}

test "so does a long one, beside a box whose directions were measured between its corners" {
  // 0.6 and 0.8 are rounded more at 1000 than at 0, so the box is slightly turned from the rail.
  (corner, along, across) = (vec3(1000.0, 1000, 0), vec3(0.6, 0.8, 0), vec3(-0.8, 0.6, 0))
  (x_axis, y_axis) = ((corner + along) - corner, (corner + across) - corner)
  center = corner + (along + across) / 2.0
  box = Shape.turned_box(center, vec3(0.5, 0.5, 0.5), x_axis, y_axis)
  (height, feature) = each((0.0, Feature.box_face(:low_y)), (2.0, Feature.edge(4, 5)))
  middle = center - across * 3.0 + vec3(0, 0, height)
  found = between(box, Shape.segment(middle - along * 100.0, middle + along * 150.0))
  expect found.first.feature == feature and is_near(found.second.point, middle)
}

test "a segment through a box reports the middle of the part inside" {
  expect between(crate(), Shape.segment(vec3(-1, 1, 1), vec3(15, 1, 1)))
    == gap(0, spot(4, 1, 1, :inside), spot(4, 1, 1, :edge(0, 1)))
}

test "a shape that's buried in a box touches it" {
  buried = each(
    Shape.triangle(vec3(1, 1, 1), vec3(2, 1, 1), vec3(1, 2, 1)),
    Shape.box(vec3(1, 1, 0.5), vec3(2, 2, 1)),
    Shape.sphere(vec3(1, 1, 1), 0.5),
  )

  found = between(crate(), buried)
  expect found.distance == 0 and found.first.feature == :inside
}

test "a triangle that cuts a box in two touches it" {
  blade = Shape.triangle(vec3(1, -50, -50), vec3(1, 50, -50), vec3(1, 0, 50))
  expect closest.distance(crate(), blade) == 0
}

test "other faces that are parallel report the middle of the longest edge of their overlap" {
  expect between(crate(), Shape.triangle(vec3(1, 1, 5), vec3(7, 1, 5), vec3(3, 3, 5)))
    == gap(3, spot(4, 1, 2, :box_face(:high_z)), spot(4, 1, 5, :edge(0, 1)))
}

test "a turned box is named by its own axes" {
  // The length of each direction doesn't matter, and nor does the lean of the second.
  length = each(1.0, 1e-300, 1e299)
  box = Shape.turned_box(
    vec3(1, 1, 1),
    vec3(5, 1, 2),
    vec3(3.0, 4, 0) * length,
    vec3(0.0, 1, 0) * length,
  )
  found = between(box, Shape.point(vec3(7, 9, 1)))
  expect found.first.feature == :box_face(:high_x) and is_near(found.first.point, vec3(4, 5, 1))
  expect between(box, Shape.point(vec3(-3, 4, 9))).first.feature == :edge(6, 7)
}

test "a turned box is exact however nearly parallel its directions are" (seed: u64) {
  set_time_limit(300s)
  var rng = random.new(seed)
  for kind in Kind.all {
    (box, other) = scene(edit rng, :turned_box, kind)
    [x, y, _] = box.frame.axes
    angle = small(edit rng, 14.5)
    directions = [x * any_length(edit rng), (x + y * angle) * any_length(edit rng)]
    frame = Frame { ..box.frame, axes: box_axes(directions[0], directions[1]) }
    expect_exact_answer(Recipe { ..Recipe.turned_box(frame, box.half_size), directions }, other)
  }
}

// It may be negative, so that directions are nearly opposite too.
fn any_length(edit rng: Rng) -> F64 {
  (if rng.chance(0.5) { 1.0 } else { -1.0 })
    * F64(10).pow(F64(rng.between(-290, 290)) * F64(rng.below(2)))
}

test "a turned box's y axis isn't lost in the rounding of a nearly parallel direction" {
  (x_axis, y_axis) = (vec3(3.0, 4, 12), vec3(3.0, 4, 12) + vec3(4.0, -3, 0) * F64(1).ldexp(-40))
  box = Shape.turned_box(vec3(0, 0, 0), vec3(1, 5, 1), x_axis, y_axis)
  found = between(box, Shape.point(vec3(8, -6, 0))).first
  expect found.feature == :box_face(:high_y) and is_near(found.point, vec3(4, -3, 0))
}

test "a turned box's directions are parallel if they're within about 2e-15 of it" {
  (origin, size) = (vec3(0.0, 0, 0), vec3(1.0, 1, 1))
  x = vec3(each(1.0, -7.0, 1e-300, 1e300), 0, 0)
  way = each(1.0, -3.0)
  expect Shape.turned_box(origin, size, x, vec3(1, 0, 1.7e-15) * way) fails :parallel_axes
  expect Shape.turned_box(origin, size, x, vec3(1, 0, 1.9e-15) * way) succeeds
}

test "a turned box's directions may be as short as a float can be" {
  (center, size, speck) = (vec3(1.0, 2, 3), vec3(3.0, 2, 1), 5e-324)
  short = Shape.turned_box(center, size, vec3(3.0, 4, 0) * speck, vec3(0.0, 1, 1) * speck)
  long = Shape.turned_box(center, size, vec3(3, 4, 0), vec3(0, 1, 1))
  expect between(short, Shape.point(vec3(9, 9, 9))) == between(long, Shape.point(vec3(9, 9, 9)))
}

test "a turned box needs two directions, and a size that isn't negative" {
  (origin, x, y) = (vec3(0.0, 0, 0), vec3(0.1, 0.2, 0.3), vec3(0.0, 1, 0))
  expect Shape.turned_box(origin, x, origin, y) fails :parallel_axes
  expect Shape.turned_box(origin, x, x, origin) fails :parallel_axes
  expect Shape.turned_box(origin, x, x, x * -3.0) fails :parallel_axes
  expect Shape.turned_box(origin, -y, x, y) fails :negative_size
  expect Shape.turned_box(origin, x, x, vec3(0, F64.nan(), 0)) fails :out_of_range
}

test "a box that's inside out or out of range is refused" {
  high = each(vec3(-1.0, 1, 1), vec3(1.0, -1, 1), vec3(1.0, 1, -1))
  expect Shape.box(vec3(0, 0, 0), high) fails :negative_size
  expect Shape.box(vec3(0, 0, 0), vec3(1, 1, F64.infinity())) fails :out_of_range
  expect Shape.box(vec3(F64.nan(), 0, 0), vec3(1, 1, 1)) fails :out_of_range
}
