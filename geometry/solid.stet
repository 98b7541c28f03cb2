// A *solid* is every point within a radius of a core. That makes a sphere of a point and a capsule
// of a segment, and the other shapes have a radius of 0. Two solids are nearest on the line between
// their cores' closest points.
import ./answer { Gap, Separation, directed }
import ./contact { contact_bound, feature_at }
import ./core { Core }
import ./core_gap
import ./core_separation
import ./corners
import ./feature { Feature, Spot, smaller_of }
import ./segment { Segment }
import ./shared_corner { runs_into }
import ./space { Vector, compare_numbers, tolerance_at }
import ./span { are_mid_span, is_bounded_by, runs_along }

part proofs/solid, proofs/solid_separation

pub data Solid { core: Core, radius: F64 = 0.0 }

// Returns true if the feature is one of the solid's.
pub spec fn Solid.has(self, feature: Feature) -> Bool {
  if @radius == 0.0 { return @core.has(feature) }
  match feature {
    :sphere_surface => @core.is_point()
    :cap(end) => not @core.is_point() and @core.has(:corner(end))
    :side => not @core.is_point()
    else => feature == :inside
  }
}

// It's inlined so that a caller who only wants the distance doesn't pay for naming the features.
pub inline fn gap_between(a: Solid, b: Solid) -> Gap {
  cores = core_gap.gap_between(a.core, b.core)
  if clear_gap(a, b, cores) is some(gap) { return gap }
  if corner_meeting(a, b) is some(gap) { return gap }

  contact = contact_bound(a.core, b.core)
  first = a.overlap_spot(cores, b.radius, contact)
  second = b.overlap_spot(cores.swapped(), a.radius, contact)
  meeting(a, first, b, second)
}

// Each pair is worked out in one order only, so that swapping it can't change how a tie is broken.
pub fn separation(a: Solid, b: Solid) -> Separation {
  claim if result.distance == 0.0 { identical(result.first.point, result.second.point) }
  claim a.has(result.first.feature) and b.has(result.second.feature)

  if a.compare(b) <= 0 { separation_in_order(a, b) } else { separation_in_order(b, a).swapped() }
}

// Orders solids by core, and then by radius. It returns 0 only for two that fill the same space.
pub fn Solid.compare(self, other: Solid) -> Int {
  order = @core.compare(other.core)
  if order != 0 { order } else { compare_numbers(@radius, other.radius) }
}

fn separation_in_order(a: Solid, b: Solid) -> Separation {
  claim if result.distance == 0.0 { identical(result.first.point, result.second.point) }
  claim a.has(result.first.feature) and b.has(result.second.feature)
  claim match clear_gap(a, b, core_gap.gap_between(a.core, b.core)) {
    some(gap) => identical(result, directed(gap, result.direction))
    none => result.distance <= 0.0
  }

  nearest = core_gap.gap_between(a.core, b.core)
  proof core_gap.features_belong(a.core, b.core)
  if clear_gap(a, b, nearest) is some(gap) {
    return directed(gap, core_separation.direction_across(a.core, b.core, nearest))
  }

  // A radius adds as much to the depth in every direction, so the cores' way out is the solids'.
  cores = core_separation.separation(a.core, b.core, nearest)
  direction = cores.direction
  distance = cores.distance - (a.radius + b.radius)
  first = a.spot_facing(direction, cores.first)
  second = b.spot_facing(-direction, cores.second)
  if distance < -contact_bound(a.core, b.core) {
    return Separation { distance, direction, first, second }
  }

  directed(corner_meeting(a, b) else meeting(a, first, b, second), direction)
}

// Returns the answer for solids that are apart, or none if they touch or overlap.
inline fn clear_gap(a: Solid, b: Solid, cores: Gap) -> Gap? {
  distance = cores.distance - (a.radius + b.radius)
  if not (distance > contact_bound(a.core, b.core)) { return none }
  Gap { distance, first: a.surface_spot(cores), second: b.surface_spot(cores.swapped()) }
}

// Returns the answer for solids that touch, given a spot on each that only rounding keeps apart.
inline fn meeting(a: Solid, first: Spot, b: Solid, second: Spot) -> Gap {
  point = shared_point(first, second)
  Gap {
    distance: 0.0,
    first: a.spot_moved_to(first, point, b),
    second: b.spot_moved_to(second, point, a),
  }
}

// If the solids meet only at a corner of both, returns it. The closest pair can't be relied on for
// that, since edges at a narrow angle stay within rounding of each other well beyond the corner.
fn corner_meeting(a: Solid, b: Solid) -> Gap? {
  if a.radius != 0.0 or b.radius != 0.0 { return none }
  first = try a.core.corners.only_one_shared_with(b.core.corners)
  second = try b.core.corners.only_one_shared_with(a.core.corners)

  // If two convex shapes share any more, some of it is on an edge of one of them.
  if runs_into(a.core, b.core, first.point) or runs_into(b.core, a.core, second.point) {
    return none
  }

  point = shared_point(first, second)  // One may have a 0 where the other has -0.
  Gap { distance: 0.0, first: Spot { ..first, point }, second: Spot { ..second, point } }
}

// Returns the spot that faces the other solid. This solid's core is the first of `cores`.
fn Solid.surface_spot(self, cores: Gap) -> Spot {
  if @radius == 0.0 { return cores.first }
  point = point_along(cores, @radius)
  Spot { point, feature: @surface_around(point) }
}

// Returns the spot that's furthest in a unit direction, given the core's.
fn Solid.spot_facing(self, direction: Vector, on_core: Spot) -> Spot {
  if @radius == 0.0 { return on_core }
  point = on_core.point + direction * @radius
  Spot { point, feature: @surface_around(point) }
}

// Returns the middle of the part of the line between the cores that's in both solids.
fn Solid.overlap_spot(self, cores: Gap, other_radius: F64, contact: F64) -> Spot {
  if @radius == 0.0 { return cores.first }
  middle = (max(cores.distance - other_radius, 0.0) + min(@radius, cores.distance)) / 2.0
  point = point_along(cores, middle)

  // The separation measures the depth again, and may round it to under the bound for touching.
  is_overlap = @radius + other_radius - cores.distance > 2.0 * contact
  is_inside = is_overlap and middle < @radius - contact
  Spot { point, feature: if is_inside { :inside } else { @surface_around(point) } }
}

// Moves a spot to the point that the solids share. That's only a rounding away, but it may be the
// very corner or edge that the spot just missed, as when the solids have a corner in common.
fn Solid.spot_moved_to(self, spot: Spot, point: Vector, other: Solid) -> Spot {
  // Where only a radius joins the cores, the spot's name hasn't allowed for the other's rounding.
  is_named = point == spot.point and (other.radius == 0.0 or spot.feature == :inside)
  if is_named or spot.feature is :corner(_) { return Spot { ..spot, point } }
  if @radius == 0.0 {
    return Spot {
      point,
      feature: smaller_of(spot.feature, feature_at(@core, point, other.core.reach)),
    }
  }

  Spot { point, feature: if spot.feature == :inside { :inside } else { @surface_around(point) } }
}

// Returns the point that's `length` along the way from the first core to the second.
fn point_along(cores: Gap, length: F64) -> Vector {
  if cores.distance == 0.0 { return cores.first.point }
  cores.first.point + (cores.second.point - cores.first.point) / cores.distance * length
}

// Names a point of the surface by where it lies. The core's own point can't tell, since a tie may
// leave that just short of an end while the surface's point is far out on the cap.
fn Solid.surface_around(self, point: Vector) -> Feature {
  if @core.is_point() {
    :sphere_surface
  } else if @core.end_passed_by(point, tolerance_at(max(@core.reach, @radius))) is some(end) {
    :cap(end)
  } else {
    :side
  }
}

// Merges two points that differ only by rounding. A corner is best, since it's exact.
fn shared_point(a: Spot, b: Spot) -> Vector {
  a_is_corner = a.feature is :corner(_)
  b_is_corner = b.feature is :corner(_)
  if a_is_corner != b_is_corner {
    return if a_is_corner { a.point } else { b.point }
  }

  // This is the same in either order, even for 0 and -0, which Vec3's own `min` doesn't tell apart.
  Vector {
    x: min(a.point.x, b.point.x),
    y: min(a.point.y, b.point.y),
    z: min(a.point.z, b.point.z),
  }
}
