// Names the points where two cores touch or overlap. Such a point has the rounding of both cores,
// so it can miss the smaller one's surface by far more than that core's own tolerance.
part of core

// The cores have to be in the order of `compare`, and `gap` has to name each point by its own core.
fn named_in_contact(a: Core, b: Core, gap: Gap) -> Gap {
  claim if a.has(gap.first.feature) and b.has(gap.second.feature) {
    a.has(result.first.feature) and b.has(result.second.feature)
  }

  tolerance = tolerance_at(max(a.reach, b.reach))
  if not a.is_in_doubt(gap.first, tolerance) and not b.is_in_doubt(gap.second, tolerance) {
    return gap
  }

  // The way out is slower to find, but it parts the cores before it names their points. The extra
  // tolerance is for a subnormal depth, which the separation may round to the bound for touching.
  found = way_out(a, b)
  if found.distance < -(contact_bound(a, b) + tolerance) { return gap }
  Gap { ..gap, first: found.first, second: found.second }
}

// A point that's this many tolerances inside a box is far deeper than the bound for touching.
const doubt = 4096.0

fn Core.is_in_doubt(self, spot: Spot, tolerance: F64) -> Bool {
  spot.feature == :inside and @spot_within(spot.point, doubt * tolerance).feature != :inside
}
