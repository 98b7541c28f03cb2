// The closest points of two simple shapes in space, and the feature of each shape that holds its
// point. For shapes that overlap, it also finds how deep, and which way is out.

pub module

must not panic

import ./geometry/answer
import ./geometry/core { Maker, new_shape_maker }
import ./geometry/cuboid { Axes, Cuboid }
import ./geometry/feature {
  is_of_box, is_of_capsule, is_of_point, is_of_segment, is_of_sphere, is_of_triangle,
}
import ./geometry/queries { gap_between }
import ./geometry/solid { Solid }
import ./geometry/space
import ./geometry/span { are_in_the_middle, ordered, run_alongside }
import ./geometry/travel { Travel, no_travel }

// A point or a direction. Make one with `vectors.vec3(x, y, z)`.
pub type Vector = space.Vector

// An answer: the `distance`, and a Spot on the `first` shape and on the `second`.
pub type Gap = answer.Gap

// What `separation` finds: a signed `distance`, a `direction`, and the `first` and `second` Spots.
pub type Separation = answer.Separation

// A `point`, and the smallest `feature` of its shape that holds it.
pub type Spot = feature.Spot

// A part of a shape, which is `:corner(n)`, `:edge(m, n)`, a triangle's `:face`,
// `:box_face(which)`, `:sphere_surface`, a capsule's `:cap(n)` or `:side`, or the `:inside` of a
// solid.
pub type Feature = feature.Feature

// A corner's number, from 0. The function that makes a shape says which is which.
pub type Corner = feature.Corner

// One of `:low_x`, `:high_x`, `:low_y`, `:high_y`, `:low_z` and `:high_z`, by the box's own axes.
pub type BoxFace = feature.BoxFace

// The largest coordinate or size. It leaves room for any distance to fit in an F64.
pub const max_coordinate = 1e300

// Why a shape was refused.
pub type Invalid = out_of_range | negative_size | parallel_axes

Invalid is Shown {
  fn text(self) -> Text {
    match self {
      :out_of_range => "a shape's numbers have to be between -1e300 and 1e300"
      :negative_size => "a shape's size can't be negative"
      :parallel_axes => "a box's x and y axes can't be zero or parallel"
    }
  }
}

// A shape whose numbers have been checked. Make it once, and use it in as many queries as you like.
pub type Shape { solid: Solid, given: Given, maker: Maker, travel: Travel = no_travel }
  claim every part: Feature {
    if @has(part) { @may_have(part) }
  }

  claim @solid.radius == @given.radius()

inline fn Shape.made_from(given: Given) -> Shape {
  proved require is_size(given.radius())

  solid = given.solid(new_shape_maker)
  Shape { solid, given, maker: Maker.for_slides_of(solid.core) }
}

// The numbers that a shape was made from, before any travel. Every slide starts from these, since
// the solid has lost whatever collapsed, and a shape may have collapsed only where it stands.
type Given =
  | point(Vector)
  | segment(Vector, Vector)
  | triangle(Vector, Vector, Vector)
  | box(Vector, Vector)
  | turned_box(Vector, Vector, Axes)
  | sphere(Vector, F64)
  | capsule(Vector, Vector, F64)

// Builds the shape, whether it's new or has been slid. It's inlined so that a caller who knows the
// kind doesn't pay for the match.
inline fn Given.solid(self, maker: Maker) -> Solid {
  claim identical(result.radius, @radius())
  claim every part: Feature {
    if result.has(part) { @may_have(part) }
  }

  match self {
    :point(position) => Solid { core: maker.point(position, 0) }
    :segment(a, b) => Solid { core: maker.segment(a, b, 0, 1) }
    :triangle(a, b, c) => Solid { core: maker.triangle([a, b, c]) }
    :box(low, high) => Solid { core: maker.aligned_box(low, high) }
    :turned_box(center, half_size, axes) => Solid {
      core: maker.box(Cuboid.turned(center, half_size, axes)),
    }
    :sphere(center, radius) => Solid { core: maker.point(center, 0), radius }
    :capsule(a, b, radius) => Solid { core: maker.segment(a, b, 0, 1), radius }
  }
}

// Returns the numbers that would make the shape where it has traveled to.
fn Given.after(self, total: Travel) -> Given fails Invalid {
  match self {
    :point(position) => :point(carried(position, total))
    :segment(a, b) => :segment(carried(a, total), carried(b, total))
    :triangle(a, b, c) => :triangle(carried(a, total), carried(b, total), carried(c, total))
    :box(low, high) => :box(carried(low, total), carried(high, total))
    :turned_box(center, half_size, axes) => :turned_box(carried(center, total), half_size, axes)
    :sphere(center, radius) => :sphere(carried(center, total), radius)
    :capsule(a, b, radius) => :capsule(carried(a, total), carried(b, total), radius)
  }
}

fn carried(point: Vector, total: Travel) -> Vector fails Invalid {
  end = total.carry(point)
  check_range(end)
  end
}

spec fn Given.radius(self) -> F64 {
  match self {
    :sphere(_, radius) | :capsule(_, _, radius) => radius
    else => 0.0
  }
}

// Returns true for each feature that a query may name on this shape, where it stands now.
pub spec fn Shape.has(self, part: Feature) -> Bool { @solid.has(part) }

// Returns true for each feature that it may have anywhere. The function that makes a shape claims
// which those are, and a slide keeps them.
pub spec fn Shape.may_have(self, part: Feature) -> Bool { @given.may_have(part) }

spec fn Given.may_have(self, part: Feature) -> Bool {
  match self {
    :point(_) => is_of_point(part)
    :segment(_, _) => is_of_segment(part)
    :triangle(_, _, _) => is_of_triangle(part)
    :box(_, _) | :turned_box(_, _, _) => is_of_box(part)
    :sphere(_, radius) => is_of_sphere(part, radius)
    :capsule(_, _, radius) => is_of_capsule(part, radius)
  }
}

pub fn Shape.point(position: Vector) -> Shape fails Invalid {
  claim succeeds == is_in_range(position)
  claim if succeeds {
    every part: Feature { result.may_have(part) == is_of_point(part) }
  }

  check_range(position)
  Shape.made_from(:point(position))
}

// Makes the segment from corner 0 at `a` to corner 1 at `b`.
pub fn Shape.segment(a: Vector, b: Vector) -> Shape fails Invalid {
  claim succeeds == (is_in_range(a) and is_in_range(b))
  claim if succeeds {
    every part: Feature { result.may_have(part) == is_of_segment(part) }
  }

  check_range(a)
  check_range(b)
  Shape.made_from(:segment(a, b))
}

// Makes the flat triangle with corners 0, 1 and 2 at `a`, `b` and `c`. If they're in line, it's
// answered as the segment or point that they cover, and they keep their numbers.
pub fn Shape.triangle(a: Vector, b: Vector, c: Vector) -> Shape fails Invalid {
  claim succeeds == (is_in_range(a) and is_in_range(b) and is_in_range(c))
  claim if succeeds {
    every part: Feature { result.may_have(part) == is_of_triangle(part) }
  }

  check_range(a)
  check_range(b)
  check_range(c)
  Shape.made_from(:triangle(a, b, c))
}

// Makes the solid box along the axes that runs from `low` to `high`. A corner's number adds 1 if
// it's on the high side in x, 2 if it is in y, and 4 if it is in z.
pub fn Shape.box(low: Vector, high: Vector) -> Shape fails Invalid {
  claim succeeds
    == (is_in_range(low)
      and is_in_range(high)
      and low.x <= high.x
      and low.y <= high.y
      and low.z <= high.z)
  claim if succeeds {
    every part: Feature { result.may_have(part) == is_of_box(part) }
  }

  check_range(low)
  check_range(high)
  if low.x > high.x or low.y > high.y or low.z > high.z { fail :negative_size }
  Shape.made_from(:box(low, high))
}

// Makes a solid box that's turned. `half_size` is how far it goes from its center along each of its
// own axes. Its x axis points along `x_axis`, its y axis along the part of `y_axis` that's at right
// angles to that, and its z axis along their cross product. The two directions may have any length.
pub fn Shape.turned_box(center: Vector, half_size: Vector, x_axis: Vector, y_axis: Vector) -> Shape
    fails Invalid {
  claim if succeeds {
    is_in_range(center) and is_in_range(x_axis) and is_in_range(y_axis)
  }

  claim if succeeds {
    is_size(half_size.x) and is_size(half_size.y) and is_size(half_size.z)
  }

  claim if succeeds {
    every part: Feature { result.may_have(part) == is_of_box(part) }
  }

  check_range(center)
  check_size(half_size.x)
  check_size(half_size.y)
  check_size(half_size.z)
  check_range(x_axis)
  check_range(y_axis)
  axes = Axes.toward(x_axis, y_axis) else fail :parallel_axes
  Shape.made_from(:turned_box(center, half_size, axes))
}

// Makes a solid ball. With a radius of 0 it's a point.
pub fn Shape.sphere(center: Vector, radius: F64) -> Shape fails Invalid {
  claim succeeds == (is_in_range(center) and is_size(radius))
  claim if succeeds {
    every part: Feature { result.may_have(part) == is_of_sphere(part, radius) }
  }

  check_range(center)
  check_size(radius)
  Shape.made_from(:sphere(center, radius))
}

// Makes the solid of every point within `radius` of a segment, with cap 0 at `a` and cap 1 at `b`.
// With a radius of 0 it's that segment, and with no length it's a sphere.
pub fn Shape.capsule(a: Vector, b: Vector, radius: F64) -> Shape fails Invalid {
  claim succeeds == (is_in_range(a) and is_in_range(b) and is_size(radius))
  claim if succeeds {
    every part: Feature { result.may_have(part) == is_of_capsule(part, radius) }
  }

  check_range(a)
  check_range(b)
  check_size(radius)
  Shape.made_from(:capsule(a, b, radius))
}

// Returns the shape slid by `step`, without turning. Its features keep their numbers and names. It
// fails with `:out_of_range` if the shape couldn't be made where it would end up. Its bounds for
// rounding go by its largest coordinate there or where it was made, whichever is larger.
pub fn Shape.slid_by(self, step: Vector) -> Shape fails Invalid {
  claim terminates
  claim never allocates
  claim if step == Vector.zero() { succeeds and identical(result, self) }
  claim if not step.is_finite() { fails }
  claim if succeeds { result.solid.radius == @solid.radius }
  claim if succeeds {
    every part: Feature { result.may_have(part) == @may_have(part) }
  }

  // Adding 0 would turn a -0 into 0, and an answer would show that.
  if step == Vector.zero() { return self }

  total = @travel.plus(step)
  Shape { ..self, solid: @given.after(total).solid(@maker), travel: total }
}

spec fn is_in_range(v: Vector) -> Bool {
  -1e300 <= v.x <= 1e300 and -1e300 <= v.y <= 1e300 and -1e300 <= v.z <= 1e300
}

spec fn is_size(size: F64) -> Bool { 0.0 <= size <= 1e300 }

fn check_range(vector: Vector) {
  check_number(vector.x)
  check_number(vector.y)
  check_number(vector.z)
}

fn check_size(size: F64) {
  check_number(size)
  if size < 0.0 { fail Invalid.negative_size }
}

// A NaN fails every comparison, so it's refused too.
fn check_number(number: F64) {
  if not (-max_coordinate <= number <= max_coordinate) { fail Invalid.out_of_range }
}

// Returns the shortest distance between two shapes, and where it's found on each. If they touch or
// overlap, the distance is 0 and both spots have the same point.
pub fn between(first: Shape, second: Shape) -> Gap {
  claim terminates
  claim never allocates
  claim identical(result, gap_between(first.solid, second.solid))
  claim result.distance >= 0.0
  claim if result.distance == 0.0 { identical(result.first.point, result.second.point) }
  claim first.has(result.first.feature) and second.has(result.second.feature) by {
    queries.features_belong(first.solid, second.solid)
  }

  gap_between(first.solid, second.solid)
}

// Returns the distance that `between` finds.
pub fn distance(first: Shape, second: Shape) -> F64 { between(first, second).distance }

// Returns the gap between two shapes, 0 if they only touch, or minus the depth if they overlap. The
// depth is the length of the shortest slide that takes the second shape out of the first, and the
// direction, whose length is 1, is the way to slide it. In an overlap, the spots are the two that
// meet after that slide, where they are before it. Shapes that are apart get those of `between`.
pub fn separation(first: Shape, second: Shape) -> Separation {
  claim terminates
  claim never allocates
  claim identical(result, queries.separation(first.solid, second.solid))
  claim if result.distance == 0.0 { identical(result.first.point, result.second.point) }
  claim first.has(result.first.feature) and second.has(result.second.feature)

  queries.separation(first.solid, second.solid)
}

// The two queries agree on which shapes are apart, and on those shapes' distance and spots.
pub proof fn shapes_that_are_apart_keep_their_gap(a: Shape, b: Shape) {
  spec gap = between(a, b)
  spec found = separation(a, b)

  claim if gap.distance > 0.0 {
    found.distance == gap.distance
      and identical(found.first, gap.first)
      and identical(found.second, gap.second)
  } else {
    found.distance <= 0.0
  }

  queries.separation_agrees(a.solid, b.solid)
}

// Swapping the shapes also turns a separation's direction around, down to the last bit, unless they
// are one and the same shape once they're collapsed.
pub proof fn swapping_shapes_reverses_the_way_out(a: Shape, b: Shape) {
  spec found = separation(a, b)
  spec swapped = separation(b, a)

  require not a.coincides_with(b)

  claim identical(swapped.distance, found.distance)
    and identical(swapped.direction, -found.direction)
  claim identical(swapped.first, found.second) and identical(swapped.second, found.first)

  queries.separation_is_symmetric(a.solid, b.solid)
}

// Returns true if the shapes collapse to the same kind, with the same coordinates and radius.
pub spec fn Shape.coincides_with(self, other: Shape) -> Bool { @solid.compare(other.solid) == 0 }

// Swapping the shapes gives the same distance and swaps the spots, down to the last bit.
pub proof fn swapping_shapes_swaps_the_answer(a: Shape, b: Shape) {
  claim identical(between(a, b), between(b, a).swapped())

  queries.gap_is_symmetric(a.solid, b.solid)
}

// A triangle with two equal corners is answered exactly as the segment that's left. Its corners
// keep their own numbers.
pub proof fn a_doubled_corner_leaves_a_segment(a: Vector, b: Vector, other: Shape) {
  require is_in_range(a), is_in_range(b)

  spec expected = between(Shape.segment(a, b), other)

  claim identical(between(Shape.triangle(a, b, a), other), expected)
  claim identical(between(Shape.triangle(a, b, b), other), expected)
  claim identical(between(Shape.triangle(a, a, b), other), expected.with_corner_1_as_2())

  prove identical(Shape.triangle(a, a, b).solid, Solid {
    core: new_shape_maker.segment(a, b, 0, 2),
  })

  queries.numbers_only_name(a, b, other.solid)
}

// One with three is answered exactly as that point.
pub proof fn three_equal_corners_leave_a_point(a: Vector, other: Shape) {
  require is_in_range(a)

  claim identical(between(Shape.triangle(a, a, a), other), between(Shape.point(a), other))
}

// Parallel segments that run alongside each other report the middle of their shared span, as
// measured along one of them. geometry/span.stet says which segments this covers.
pub proof fn parallel_segments_report_the_middle(a: Vector, b: Vector, c: Vector, d: Vector) {
  spec gap = between(Shape.segment(a, b), Shape.segment(c, d))

  require is_in_range(a), is_in_range(b), is_in_range(c), is_in_range(d)
  require run_alongside(a, b, c, d)

  claim are_in_the_middle(gap.first.point, gap.second.point, a, b, c, d, 1.5e-6)

  // Neither segment is short enough to be made a point.
  core.segment_stays_one(a, b, ordered(c, d))
  core.segment_stays_one(c, d, ordered(a, b))
  queries.parallel_gap_is_mid_span(
    Shape.segment(a, b).solid,
    Shape.segment(c, d).solid,
    ordered(a, b),
    ordered(c, d),
  )
}
