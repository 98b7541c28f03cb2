// A *core* is a shape without its radius, in its simplest form. This module finds that form, and
// names the points of it.
import ./corners { Corners }
import ./cuboid { Cuboid }
import ./feature { Corner, Feature, Spot, edge_between, is_of_box }
import ./form { Form }
import ./segment { Segment }
import ./space { Vector, are_near, compare, scaled, spacing_reach, tolerance_at, working_power }
import ./span { ordered, reach_of, runs_along }
import ./triangle { Triangle, normal_of }

part proofs/core

// A core knows its corners in three ways, each for one job.
pub type Core {
  // What's measured. It has only the corners that are left after collapsing, in the order that the
  // routines need, and a query may rescale it.
  pub readonly form: Form,

  // What the caller calls the form's corners. They're kept out of the form so that no measurement
  // can depend on them, which the proofs rely on. A box knows its own.
  numbers: [Corner; 3] = [0; 3],

  // Every bound for rounding goes by this.
  pub readonly reach: F64,

  // What's compared to find a corner that two shapes share. That has to be exact, so these are as
  // the caller gave them, and are never collapsed or rescaled.
  pub readonly corners: Corners,
}

// Makes the cores of one shape. Its numbers keep the rounding that they were made with wherever
// it's slid, so no core of it has less reach than `first_reach`, even if it collapses.
pub type Maker { first_reach: F64 }

pub const new_shape_maker = Maker { first_reach: 0.0 }

// Returns the maker for the slides of a shape, given the core that it was made with.
pub fn Maker.for_slides_of(core: Core) -> Maker { Maker { first_reach: core.reach } }

fn Maker.reach_for(self, largest_coordinate: F64) -> F64 { max(largest_coordinate, @first_reach) }

pub fn Maker.point(self, point: Vector, number: Corner) -> Core {
  // `[point; 3]` is copied through memory, which takes a tenth of the time to make a sphere.
  corners = Corners.listed([point, point, point], [number; 3])
  reach = @reach_for(point.max_abs_component())
  Core { form: :point(point), numbers: [number; 3], reach, corners }
}

// Makes a segment, or a point if it has no length.
pub fn Maker.segment(self, a: Vector, b: Vector, a_number: Corner, b_number: Corner) -> Core {
  if a == b { return @point(a, a_number) }

  // With its ends in a fixed order, a segment rounds the same way whichever end was given first.
  is_in_order = compare(a, b) <= 0
  (start, start_number) = if is_in_order { (a, a_number) } else { (b, b_number) }
  (end, end_number) = if is_in_order { (b, b_number) } else { (a, a_number) }
  reach = @reach_for(max(a.max_abs_component(), b.max_abs_component()))
  corners = Corners.listed([a, b, b], [a_number, b_number, b_number])
  if (end - start).max_abs_component() <= tolerance_at(reach) {
    return Core { ..@point(start, start_number), corners }
  }

  numbers = [start_number, end_number, end_number]
  Core { form: :segment(Segment { start, end }), numbers, reach, corners }
}

// Makes a triangle, or if it has collapsed, the segment or point that's left.
pub fn Maker.triangle(self, corners: [Vector; 3]) -> Core {
  // Meshes often repeat a corner, and that takes no arithmetic to see.
  if corners[2] == corners[0] or corners[2] == corners[1] {
    return @segment(corners[0], corners[1], 0, 1)
  }

  if corners[1] == corners[0] { return @segment(corners[0], corners[2], 0, 2) }

  furthest = corners[0].abs().max(corners[1].abs()).max(corners[2].abs())
  reach = @reach_for(furthest.max_abs_component())
  power = working_power(reach)
  var working = corners, tolerance = tolerance_at(reach)
  if power != 0 {
    for edit corner in working { corner = scaled(corner, power) }
    tolerance = tolerance_at(spacing_reach(reach).ldexp(power))
  }

  [a, b, c] = base_first(working)
  given = Corners.listed(corners, [0, 1, 2])
  normal = normal_of(working[a], working[b], working[c], tolerance) else {
    base = @segment(corners[a], corners[b], a, b)
    if is_middle(working[c], working[a], working[b], tolerance) { return base }
    return Core { ..base, corners: given }
  }

  Core {
    form: :triangle(Triangle { a: corners[a], b: corners[b], c: corners[c], normal }),
    numbers: [a, b, c],
    reach,
    corners: given,
  }
}

// Returns true if a collapsed triangle's third corner is part of the edge from `a` to `b`, and
// false if it's beside one of those ends, and so is as much a corner as they are.
fn is_middle(corner: Vector, a: Vector, b: Vector, tolerance: F64) -> Bool {
  (from_a, to_b) = (corner - a, b - corner)
  if from_a.cross(to_b) == Vector.zero() and from_a.dot(to_b) > 0.0 { return true }
  not are_near(2.0 * tolerance, corner, a) and not are_near(2.0 * tolerance, corner, b)
}

// Returns the corners' numbers, starting with the ends of the longest edge. A tie goes to the lower
// numbers.
fn base_first(corners: [Vector; 3]) -> [Corner; 3] {
  [a, b, c] = corners
  (ab, ac, bc) = ((b - a).length_squared(), (c - a).length_squared(), (c - b).length_squared())
  if ab >= ac and ab >= bc { [0, 1, 2] } else if ac >= bc { [0, 2, 1] } else { [1, 2, 0] }
}

// Makes a box, or if it's thin along more than one axis, the segment or point that's left.
pub fn Maker.box(self, box: Cuboid) -> Core {
  claim every feature: Feature {
    if result.has(feature) { is_of_box(feature) }
  }

  reach = @reach_for(box.reach())
  size = box.high - box.low
  tolerance = tolerance_at(reach)
  far_corner = Int(size.x > tolerance) + 2 * Int(size.y > tolerance) + 4 * Int(size.z > tolerance)
  if far_corner == 0 { return @point(box.corner(0), 0) }
  if far_corner is 1 | 2 | 4 {
    return @segment(box.corner(0), box.corner(far_corner), 0, far_corner)
  }

  Core { form: :box(box), reach, corners: :turned }
}

pub fn Maker.aligned_box(self, low: Vector, high: Vector) -> Core {
  Core { ..@box(Cuboid.aligned(low, high)), corners: :aligned(low, high) }
}

// Orders cores by kind, and then by position. It returns 0 only for two in the same place.
pub fn Core.compare(self, other: Core) -> Int { @form.compare(other.form) }

pub fn Core.is_point(self) -> Bool { @form is :point(_) }

// Returns true if the feature is one of the core's.
pub spec fn Core.has(self, feature: Feature) -> Bool {
  [a, b, c] = @numbers
  @corners.has(feature) or match @form {
    :point(_) => feature == :corner(a)
    :segment(_) => is_on_edge(feature, a, b)
    :triangle(_) => feature == :face
      or is_on_edge(feature, a, b)
      or is_on_edge(feature, b, c)
      or is_on_edge(feature, c, a)
    :box(_) => is_of_box(feature)
  }
}

spec fn is_on_edge(feature: Feature, start: Corner, end: Corner) -> Bool {
  feature == :corner(start) or feature == :corner(end) or feature == edge_between(start, end)
}

// Names a point of the core by where it lies, and not by the route that found it.
pub fn Core.spot(self, point: Vector) -> Spot {
  claim @has(result.feature)

  @spot_within(point, tolerance_at(@reach))
}

pub fn Core.spot_within(self, point: Vector, tolerance: F64) -> Spot {
  claim @has(result.feature)

  match @form {
    :point(own) => Spot { point: own, feature: :corner(@numbers[0]) }
    :segment(segment) => segment.spot(point, @numbers[0], @numbers[1], tolerance)
    :triangle(triangle) => triangle.spot(point, @numbers, tolerance)
    :box(box) => box.spot(point, tolerance)
  }
}

// If the core is a segment, returns the number of the end that the point is level with or beyond.
pub fn Core.end_passed_by(self, point: Vector, tolerance: F64) -> Corner? {
  :segment(segment) = @form else return none
  (from_start, from_end) = segment.margins(point)
  if min(from_start, from_end) > tolerance { return none }
  if from_start <= from_end { @numbers[0] } else { @numbers[1] }
}

// Calls `work` with the cores at a size where no formula overflows or vanishes, and with the power
// of two that they were scaled by. `scale` takes the lengths in its result back. Ordinary cores get
// a power of 0, and neither they nor the result are copied. It's inlined so that the proofs about
// its callers can see through it.
pub inline fn measure_at_working_scale<R: Plain>(
  a: Core,
  b: Core,
  scale: fn(R, Int) -> R,
  work: fn(Core, Core, Int) -> R,
) -> R {
  power = working_power(max(a.reach, b.reach))
  if power == 0 { return work(a, b, 0) }
  scale(work(a.scaled(power), b.scaled(power), power), -power)
}

// Does the same for a result that has no lengths in it.
pub inline fn at_working_scale<R: Plain>(a: Core, b: Core, work: fn(Core, Core, Int) -> R) -> R {
  measure_at_working_scale(a, b, (found, _) => found, work)
}

pub fn Core.scaled(self, power: Int) -> Core {
  Core { ..self, form: @form.scaled(power), reach: spacing_reach(@reach).ldexp(power) }
}
