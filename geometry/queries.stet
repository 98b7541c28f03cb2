// The two queries, on solids. Solids are nearest on the line between their cores' closest points,
// so each query asks about the cores and then adds the radii.
import ./answer { Gap, Separation, directed }
import ./contact { contact_bound, meeting, overlap_spot }
import ./core { new_shape_maker }
import ./core_gap
import ./core_separation
import ./segment { Segment }
import ./solid { Solid }
import ./space { Vector, tolerance_at }
import ./span { are_mid_span, is_bounded_by, runs_along }

part proofs/gap, proofs/separation

// It's inlined so that a caller who only wants the distance doesn't pay for naming the features.
pub inline fn gap_between(a: Solid, b: Solid) -> Gap {
  cores = core_gap.gap_between(a.core, b.core)
  if clear_gap(a, b, cores) is some(gap) { return gap }

  bound = contact_bound(a.core, b.core)
  first = overlap_spot(a, cores, b.radius, bound)
  second = overlap_spot(b, cores.swapped(), a.radius, bound)
  meeting(a, first, b, second)
}

// Each pair is worked out in one order only, so that swapping it can't change how a tie is broken.
pub fn separation(a: Solid, b: Solid) -> Separation {
  claim if result.distance == 0.0 { identical(result.first.point, result.second.point) }
  claim a.has(result.first.feature) and b.has(result.second.feature)

  if a.compare(b) <= 0 { separation_in_order(a, b) } else { separation_in_order(b, a).swapped() }
}

fn separation_in_order(a: Solid, b: Solid) -> Separation {
  claim if result.distance == 0.0 { identical(result.first.point, result.second.point) }
  claim a.has(result.first.feature) and b.has(result.second.feature)
  claim match clear_gap(a, b, core_gap.gap_between(a.core, b.core)) {
    some(gap) => identical(result, directed(gap, result.direction))
    none => result.distance <= 0.0
  }

  nearest = core_gap.gap_between(a.core, b.core)
  proof core_gap.features_belong(a.core, b.core)
  if clear_gap(a, b, nearest) is some(gap) {
    return directed(gap, core_separation.direction_across(a.core, b.core, nearest))
  }

  // A radius adds as much to the depth in every direction, so the cores' way out is the solids'.
  cores = core_separation.separation(a.core, b.core, nearest)
  direction = cores.direction
  distance = cores.distance - (a.radius + b.radius)
  first = a.spot_facing(direction, cores.first)
  second = b.spot_facing(-direction, cores.second)
  if distance < -contact_bound(a.core, b.core) {
    return Separation { distance, direction, first, second }
  }

  directed(meeting(a, first, b, second), direction)
}

// Returns the answer for solids that are apart, or none if they touch or overlap.
inline fn clear_gap(a: Solid, b: Solid, cores: Gap) -> Gap? {
  distance = cores.distance - (a.radius + b.radius)
  if not (distance > contact_bound(a.core, b.core)) { return none }
  Gap { distance, first: a.surface_spot(cores), second: b.surface_spot(cores.swapped()) }
}
