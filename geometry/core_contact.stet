// Names the points where two cores touch or overlap. Such a point has the rounding of both cores,
// so it can miss the smaller one's corner, edge or face by far more than that core's own tolerance.
part of core

// The cores have to be in the order of `compare`, and `gap` has to name each point by its own core.
fn named_in_contact(a: Core, b: Core, gap: Gap) -> Gap {
  claim if a.has(gap.first.feature) and b.has(gap.second.feature) {
    a.has(result.first.feature) and b.has(result.second.feature)
  }

  tolerance = tolerance_at(max(a.reach, b.reach))
  if a.sure_spot(gap.first, tolerance) is some(first)
      and b.sure_spot(gap.second, tolerance) is some(second) {
    return Gap { ..gap, first, second }
  }

  // The way out is slower to find, but it parts the cores before it names their points. The extra
  // tolerance is for a subnormal depth, which the separation may round to the bound for touching.
  found = way_out(a, b)
  if found.distance < -(contact_bound(a, b) + tolerance) { return gap }
  Gap { ..gap, first: found.first, second: found.second }
}

// Where shapes meet at a shallow angle, rounding moves their point along by many tolerances. This
// many covers angles down to about 1e-4, and is far more than the bound for touching.
const doubt = 4096.0

// Names a spot by the tolerance of both cores. Returns none if it's beyond that from a smaller
// feature, but still so near that it may belong there.
fn Core.sure_spot(self, spot: Spot, tolerance: F64) -> Spot? {
  claim if @has(spot.feature) and result is some(sure) { @has(sure.feature) }

  margin = doubt * tolerance
  within = if spot.feature == :inside { margin } else { @limited(margin, spot.point) }
  nearby = @spot_within(spot.point, within).feature
  if not is_smaller(nearby, spot.feature) { return spot }

  named = @spot_within(spot.point, tolerance)
  if is_smaller(nearby, named.feature) { none } else { named }
}

// Limits a tolerance around a point by the core's own size. Otherwise, beside a vast shape, every
// point of a small one would be near a corner.
fn Core.limited(self, tolerance: F64, point: Vector) -> F64 {
  min(tolerance, (point - @form.middle()).max_abs_component() / 8.0)
}

// Names a point that's shared with a shape of the given reach.
pub fn Core.feature_at(self, point: Vector, other_reach: F64) -> Feature {
  claim @has(result)

  // It's scaled by its own size alone, since at a far larger shape's scale it could vanish.
  at_working_scale(self, self, (own, _, power) => {
    place = scaled(point, power)
    wide = own.limited(tolerance_at(other_reach.ldexp(power)), place)
    own.spot_within(place, max(tolerance_at(own.reach), wide)).feature
  })
}
