// Names the points where two cores touch or overlap. Such a point has the rounding of both cores,
// so it can miss the smaller one's corner, edge or face by far more than that core's own tolerance.
import ./answer { Gap, Separation }
import ./core { Core, at_working_scale, is_renumbered }
import ./feature { Feature, Spot, is_smaller }
import ./form { Form }
import ./segment { Segment }
import ./slab { Slab }
import ./space { Pair, Vector, are_near, scaled, tolerance_at }
import ./span { is_bounded_by, is_moderate }

part proofs/contact

// Returns the largest gap that counts as touching. It's more than all the rounding in a query, so
// shapes that touch are never called clear.
pub fn contact_bound(a: Core, b: Core) -> F64 { 8.0 * tolerance_at(max(a.reach, b.reach)) }

// The cores have to be in the order of `compare`, and `gap` has to name each point by its own core.
pub fn named_in_contact(a: Core, b: Core, gap: Gap) -> Gap {
  claim if a.has(gap.first.feature) and b.has(gap.second.feature) {
    a.has(result.first.feature) and b.has(result.second.feature)
  }

  tolerance = tolerance_at(max(a.reach, b.reach))
  if sure_spot(a, gap.first, tolerance) is some(first)
      and sure_spot(b, gap.second, tolerance) is some(second) {
    return Gap { ..gap, first, second }
  }

  // The way out is slower to find, but it parts the cores before it names their points. The extra
  // tolerance is for a subnormal depth, which the separation may round to the bound for touching.
  found = way_out(a, b)
  if found.distance < -(contact_bound(a, b) + tolerance) { return gap }
  Gap { ..gap, first: found.first, second: found.second }
}

// Where shapes meet at a shallow angle, rounding moves their point along by many tolerances. This
// many covers angles down to about 1e-4, and is far more than the bound for touching.
const doubt = 4096.0

// Names a spot by the tolerance of both cores. Returns none if it's beyond that from a smaller
// feature, but still so near that it may belong there.
fn sure_spot(core: Core, spot: Spot, tolerance: F64) -> Spot? {
  claim if core.has(spot.feature) and result is some(sure) { core.has(sure.feature) }

  margin = doubt * tolerance
  within = if spot.feature == :inside { margin } else { limited(core, margin, spot.point) }
  nearby = core.spot_within(spot.point, within).feature
  if not is_smaller(nearby, spot.feature) { return spot }

  named = core.spot_within(spot.point, tolerance)
  if is_smaller(nearby, named.feature) { none } else { named }
}

// Limits a tolerance around a point by the core's own size. Otherwise, beside a vast shape, every
// point of a small one would be near a corner.
fn limited(core: Core, tolerance: F64, point: Vector) -> F64 {
  min(tolerance, (point - core.form.middle()).max_abs_component() / 8.0)
}

// Names a point that's shared with a shape of the given reach.
pub fn feature_at(core: Core, point: Vector, other_reach: F64) -> Feature {
  claim core.has(result)

  // It's scaled by its own size alone, since at a far larger shape's scale it could vanish.
  at_working_scale(core, core, (own, _, power) => {
    place = scaled(point, power)
    wide = limited(own, tolerance_at(other_reach.ldexp(power)), place)
    own.spot_within(place, max(tolerance_at(own.reach), wide)).feature
  })
}

// Returns the separation of cores that touch or overlap.
pub fn way_out(a: Core, b: Core) -> Separation {
  claim a.has(result.first.feature) and b.has(result.second.feature)

  tolerance = tolerance_at(max(a.reach, b.reach))
  (Slab { direction, width }, pair) = parting(a.form, b.form, tolerance)

  // The slide brings the rounding of both cores to each point, so they're named by one tolerance.
  Separation {
    distance: width,
    direction,
    first: a.spot_within(pair.first, tolerance),
    second: b.spot_within(pair.second, tolerance),
  }
}

// Returns the widest slab, and the points that meet once `b` is slid out by it.
fn parting(a: Form, b: Form, tolerance: F64) -> (Slab, Pair) {
  // Having a claim keeps the prover out of this body, which is too large for its callers' proofs.
  claim identical(result.0, slab.widest(a, b, tolerance))

  widest = slab.widest(a, b, tolerance)

  // The points that meet are the closest pair after the slide. It goes a little too far, since a
  // corner that rounding left in a face would meet it along an edge, or inside a box.
  slide = widest.direction * (tolerance / 2.0 - widest.width)
  slid = b.moved(slide)
  var pair = a.nearest_to(slid, tolerance)
  pair = drawn_to_corner(pair, a, slid, tolerance)
  pair = drawn_to_corner(pair.swapped(), slid, a, tolerance).swapped()
  (widest, Pair { ..pair, second: pair.second - slide })
}

// Across so small a gap, a short stretch beside a corner can pass for a parallel span. This moves a
// pair, whose first point is on `form`, to a corner that's right beside it and just as close.
fn drawn_to_corner(pair: Pair, form: Form, other: Form, tolerance: F64) -> Pair {
  var best = pair, limit = pair.distance() + tolerance
  form.each_edge(
    edge => for corner in [edge.start, edge.end] {
      if are_near(64.0 * tolerance, corner, pair.first) {
        drawn = Pair { first: corner, second: other.nearest_to_point(corner) }
        if drawn.distance() < limit { (best, limit) = (drawn, drawn.distance()) }
      }
    }
  )

  best
}
