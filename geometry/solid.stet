// A *solid* is every point within a radius of a core. That makes a sphere of a point and a capsule
// of a segment, and the other shapes have a radius of 0. Two solids are nearest on the line between
// their cores' closest points.
import ./answer { Gap, Separation, directed }
import ./contact { contact_bound, meeting, overlap_spot }
import ./core { Core }
import ./core_gap
import ./core_separation
import ./feature { Feature, Spot }
import ./segment { Segment }
import ./space { Vector, compare_numbers, tolerance_at }
import ./span { are_mid_span, is_bounded_by, runs_along }

part proofs/solid, proofs/solid_separation

pub data Solid { core: Core, radius: F64 = 0.0 }

// Returns true if the feature is one of the solid's.
pub spec fn Solid.has(self, feature: Feature) -> Bool {
  if @radius == 0.0 { return @core.has(feature) }
  match feature {
    :sphere_surface => @core.is_point()
    :cap(end) => not @core.is_point() and @core.has(:corner(end))
    :side => not @core.is_point()
    else => feature == :inside
  }
}

// It's inlined so that a caller who only wants the distance doesn't pay for naming the features.
pub inline fn gap_between(a: Solid, b: Solid) -> Gap {
  cores = core_gap.gap_between(a.core, b.core)
  if clear_gap(a, b, cores) is some(gap) { return gap }

  bound = contact_bound(a.core, b.core)
  first = overlap_spot(a, cores, b.radius, bound)
  second = overlap_spot(b, cores.swapped(), a.radius, bound)
  meeting(a, first, b, second)
}

// Each pair is worked out in one order only, so that swapping it can't change how a tie is broken.
pub fn separation(a: Solid, b: Solid) -> Separation {
  claim if result.distance == 0.0 { identical(result.first.point, result.second.point) }
  claim a.has(result.first.feature) and b.has(result.second.feature)

  if a.compare(b) <= 0 { separation_in_order(a, b) } else { separation_in_order(b, a).swapped() }
}

// Orders solids by core, and then by radius. It returns 0 only for two that fill the same space.
pub fn Solid.compare(self, other: Solid) -> Int {
  order = @core.compare(other.core)
  if order != 0 { order } else { compare_numbers(@radius, other.radius) }
}

fn separation_in_order(a: Solid, b: Solid) -> Separation {
  claim if result.distance == 0.0 { identical(result.first.point, result.second.point) }
  claim a.has(result.first.feature) and b.has(result.second.feature)
  claim match clear_gap(a, b, core_gap.gap_between(a.core, b.core)) {
    some(gap) => identical(result, directed(gap, result.direction))
    none => result.distance <= 0.0
  }

  nearest = core_gap.gap_between(a.core, b.core)
  proof core_gap.features_belong(a.core, b.core)
  if clear_gap(a, b, nearest) is some(gap) {
    return directed(gap, core_separation.direction_across(a.core, b.core, nearest))
  }

  // A radius adds as much to the depth in every direction, so the cores' way out is the solids'.
  cores = core_separation.separation(a.core, b.core, nearest)
  direction = cores.direction
  distance = cores.distance - (a.radius + b.radius)
  first = a.spot_facing(direction, cores.first)
  second = b.spot_facing(-direction, cores.second)
  if distance < -contact_bound(a.core, b.core) {
    return Separation { distance, direction, first, second }
  }

  directed(meeting(a, first, b, second), direction)
}

// Returns the answer for solids that are apart, or none if they touch or overlap.
inline fn clear_gap(a: Solid, b: Solid, cores: Gap) -> Gap? {
  distance = cores.distance - (a.radius + b.radius)
  if not (distance > contact_bound(a.core, b.core)) { return none }
  Gap { distance, first: a.surface_spot(cores), second: b.surface_spot(cores.swapped()) }
}

// Returns the spot that faces the other solid. This solid's core is the first of `cores`.
fn Solid.surface_spot(self, cores: Gap) -> Spot {
  if @radius == 0.0 { return cores.first }
  point = point_along(cores, @radius)
  Spot { point, feature: @surface_around(point) }
}

// Returns the spot that's furthest in a unit direction, given the core's.
fn Solid.spot_facing(self, direction: Vector, on_core: Spot) -> Spot {
  if @radius == 0.0 { return on_core }
  point = on_core.point + direction * @radius
  Spot { point, feature: @surface_around(point) }
}

// Returns the point that's `length` along the way from the first core to the second.
pub fn point_along(cores: Gap, length: F64) -> Vector {
  if cores.distance == 0.0 { return cores.first.point }
  cores.first.point + (cores.second.point - cores.first.point) / cores.distance * length
}

// Names a point of the surface by where it lies. The core's own point can't tell, since a tie may
// leave that just short of an end while the surface's point is far out on the cap.
pub fn Solid.surface_around(self, point: Vector) -> Feature {
  if @core.is_point() {
    :sphere_surface
  } else if @core.end_passed_by(point, tolerance_at(max(@core.reach, @radius))) is some(end) {
    :cap(end)
  } else {
    :side
  }
}
