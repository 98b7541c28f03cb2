// Chooses and names the point where two shapes touch or overlap.
//
// Across a gap, each point is named by its own core's tolerance. A shared point has the rounding of
// both shapes, so it can miss the smaller one's corner, edge or face by far more than that. It's
// also moved on the way to the answer, and each step that moves it has to look at its name again:
//
// 1. The cores meet. `between` takes their spots from `coinciding_gap` or `touching_gap`, and
//    `separation` from `way_out`. If `touching_gap` is in doubt, it asks `way_out` too.
// 2. A radius carries a spot away from its core, and the solid names it. `between` does that by
//    `overlap_spot`, and `separation` by `Solid.spot_facing`.
// 3. `meeting` makes one point of the two. It has the last word on every answer whose distance is
//    0, in both queries. Only a separation with a depth stops at step 2, and keeps both points.
import ./answer { Gap, Separation, corner_1_as_2 }
import ./core { Core, at_working_scale, is_renumbered, new_shape_maker }
import ./corners
import ./feature { Feature, Spot, is_smaller, smaller_of }
import ./form { Form }
import ./segment { Segment }
import ./shared_corner { runs_into }
import ./slab { Slab }
import ./solid { Solid, point_along }
import ./space { Pair, Vector, are_near, scaled, tolerance_at }
import ./span { is_bounded_by, is_moderate, runs_along }

part proofs/contact

// These four count tolerances of the larger shape, and are in order of size.

// How much too far a shape is slid out. A corner that rounding left in a face would otherwise meet
// it along an edge, or inside a box.
const overshoot = 0.5

// The largest gap or depth that counts as touching. It's more than all the rounding in a query, so
// shapes that touch are never called clear.
const touching = 8.0

// How far a corner draws in the points that meet after a slide.
const corner_pull = 64.0

// How near a smaller feature has to be to put a name in doubt. Where shapes meet at a shallow
// angle, rounding moves their point along by many tolerances, and this covers angles down to 1e-4.
const doubt = 4096.0

// How many times the bound for touching an overlap has to be for a round shape to name `:inside`.
// The separation measures the depth again, and may round a smaller one to under that bound.
const sure_overlap = 2.0

// How much of the way to a core's middle a tolerance may reach, if it's wider than the core's own.
// Otherwise, beside a vast shape, every point of a small one would be near a corner.
const widest_share = 1.0 / 8.0

pub fn contact_bound(a: Core, b: Core) -> F64 { touching * tolerance_at(max(a.reach, b.reach)) }

// Cuts a wide tolerance around a point down to what the core has room for.
fn fitted_to(core: Core, tolerance: F64, point: Vector) -> F64 {
  min(tolerance, (point - core.form.middle()).max_abs_component() * widest_share)
}

// Step 1, for cores at a working scale.

// Returns the middle of cores that fill the same space. A box that's thinner than the bound only
// touches itself, so its middle isn't named as inside. Without `inline` here, the compiler inlines
// the callers differently, and two spheres take 3% more instructions.
pub inline fn coinciding_gap(a: Core, b: Core) -> Gap {
  bound = contact_bound(a, b)
  Gap {
    distance: 0.0,
    first: a.spot_within(a.form.middle(), bound),
    second: b.spot_within(b.form.middle(), bound),
  }
}

// Names the points of `gap` by the tolerance of both cores, where they were named by their own. The
// cores have to touch or overlap, and be in the order of `compare`.
pub fn touching_gap(a: Core, b: Core, gap: Gap) -> Gap {
  claim if a.has(gap.first.feature) and b.has(gap.second.feature) {
    a.has(result.first.feature) and b.has(result.second.feature)
  }

  tolerance = tolerance_at(max(a.reach, b.reach))
  if sure_spot(a, gap.first, tolerance) is some(first)
      and sure_spot(b, gap.second, tolerance) is some(second) {
    return Gap { ..gap, first, second }
  }

  // The way out is slower to find, but it parts the cores before it names their points. Those are
  // no use if there's a depth between them. The extra tolerance is for a subnormal depth, which the
  // separation may round to the bound for touching.
  found = way_out(a, b)
  if found.distance < -(contact_bound(a, b) + tolerance) { return gap }
  Gap { ..gap, first: found.first, second: found.second }
}

// Names a spot by the tolerance of both cores. Returns none if it's beyond that from a smaller
// feature, but still so near that it may belong there.
fn sure_spot(core: Core, spot: Spot, tolerance: F64) -> Spot? {
  claim if core.has(spot.feature) and result is some(sure) { core.has(sure.feature) }

  // However small a box is, it mustn't be left as `:inside` if it's only touched.
  margin = doubt * tolerance
  within = if spot.feature == :inside { margin } else { fitted_to(core, margin, spot.point) }
  nearby = core.spot_within(spot.point, within).feature
  if not is_smaller(nearby, spot.feature) { return spot }

  named = core.spot_within(spot.point, tolerance)
  if is_smaller(nearby, named.feature) { none } else { named }
}

// Returns the separation of cores that touch or overlap.
pub fn way_out(a: Core, b: Core) -> Separation {
  claim a.has(result.first.feature) and b.has(result.second.feature)

  tolerance = tolerance_at(max(a.reach, b.reach))
  (Slab { direction, width }, pair) = parting(a.form, b.form, tolerance)

  // The slide brings the rounding of both cores to each point, so they're named by one tolerance.
  Separation {
    distance: width,
    direction,
    first: a.spot_within(pair.first, tolerance),
    second: b.spot_within(pair.second, tolerance),
  }
}

// Returns the widest slab, and the points that meet once `b` is slid out by it. Those are the
// closest pair after the slide.
fn parting(a: Form, b: Form, tolerance: F64) -> (Slab, Pair) {
  // Having a claim keeps the prover out of this body, which is too large for its callers' proofs.
  claim identical(result.0, slab.widest(a, b, tolerance))

  widest = slab.widest(a, b, tolerance)
  slide = widest.direction * (overshoot * tolerance - widest.width)
  slid = b.moved(slide)
  var pair = a.nearest_to(slid, tolerance)
  pair = drawn_to_corner(pair, a, slid, tolerance)
  pair = drawn_to_corner(pair.swapped(), slid, a, tolerance).swapped()
  (widest, Pair { ..pair, second: pair.second - slide })
}

// Across so small a gap, a short stretch beside a corner can pass for a parallel span. This moves a
// pair, whose first point is on `own`, to a corner that's right beside it and just as close.
fn drawn_to_corner(pair: Pair, own: Form, other: Form, tolerance: F64) -> Pair {
  var best = pair, limit = pair.distance() + tolerance
  own.each_edge(
    edge => for corner in [edge.start, edge.end] {
      if are_near(corner_pull * tolerance, corner, pair.first) {
        drawn = Pair { first: corner, second: other.nearest_to_point(corner) }
        if drawn.distance() < limit { (best, limit) = (drawn, drawn.distance()) }
      }
    }
  )

  best
}

// Step 2.

// Returns the middle of the part of the line between the cores that's in both solids. This solid's
// core is the first of `cores`, and `bound` is the one for touching.
pub fn overlap_spot(own: Solid, cores: Gap, other_radius: F64, bound: F64) -> Spot {
  if own.radius == 0.0 { return cores.first }
  middle = (max(cores.distance - other_radius, 0.0) + min(own.radius, cores.distance)) / 2.0
  point = point_along(cores, middle)
  is_overlap = own.radius + other_radius - cores.distance > sure_overlap * bound
  is_inside = is_overlap and middle < own.radius - bound
  Spot { point, feature: if is_inside { :inside } else { own.surface_around(point) } }
}

// Step 3.

// Returns the answer for solids that touch, given a spot on each that only rounding keeps apart. A
// corner of both that's all they share overrules those spots.
pub inline fn meeting(a: Solid, first: Spot, b: Solid, second: Spot) -> Gap {
  if corner_meeting(a, b) is some(gap) { return gap }

  point = shared_point(first, second)
  Gap {
    distance: 0.0,
    first: spot_moved_to(point, first, a, b),
    second: spot_moved_to(point, second, b, a),
  }
}

// If the solids meet only at a corner of both, returns it. The closest pair can't be relied on for
// that, since edges at a narrow angle stay within rounding of each other well beyond the corner.
fn corner_meeting(a: Solid, b: Solid) -> Gap? {
  if a.radius != 0.0 or b.radius != 0.0 { return none }
  first = try a.core.corners.only_one_shared_with(b.core.corners)
  second = try b.core.corners.only_one_shared_with(a.core.corners)

  // If two convex shapes share any more, some of it is on an edge of one of them.
  if runs_into(a.core, b.core, first.point) or runs_into(b.core, a.core, second.point) {
    return none
  }

  point = shared_point(first, second)  // One may have a 0 where the other has -0.
  Gap { distance: 0.0, first: Spot { ..first, point }, second: Spot { ..second, point } }
}

// Merges two points that differ only by rounding. A corner is best, since it's exact.
pub fn shared_point(a: Spot, b: Spot) -> Vector {
  a_is_corner = a.feature is :corner(_)
  b_is_corner = b.feature is :corner(_)
  if a_is_corner != b_is_corner {
    return if a_is_corner { a.point } else { b.point }
  }

  // This is the same in either order, even for 0 and -0, which Vec3's own `min` doesn't tell apart.
  Vector {
    x: min(a.point.x, b.point.x),
    y: min(a.point.y, b.point.y),
    z: min(a.point.z, b.point.z),
  }
}

// Moves a spot of `own` to the point that the solids share. That's only a rounding away, but it may
// be the very corner or edge that the spot just missed, as when the solids have a corner in common.
fn spot_moved_to(point: Vector, spot: Spot, own: Solid, other: Solid) -> Spot {
  // Where only a radius joins the cores, the spot's name hasn't allowed for the other's rounding.
  is_named = point == spot.point and (other.radius == 0.0 or spot.feature == :inside)
  if is_named or spot.feature is :corner(_) { return Spot { ..spot, point } }
  if own.radius == 0.0 {
    return Spot {
      point,
      feature: smaller_of(spot.feature, feature_at(point, own.core, other.core.reach)),
    }
  }

  Spot { point, feature: if spot.feature == :inside { :inside } else { own.surface_around(point) } }
}

// Names a point of the core that's shared with a shape of the given reach.
fn feature_at(point: Vector, core: Core, other_reach: F64) -> Feature {
  claim core.has(result)

  // It's scaled by its own size alone, since at a far larger shape's scale it could vanish.
  at_working_scale(core, core, (own, _, power) => {
    place = scaled(point, power)
    wide = fitted_to(own, tolerance_at(other_reach.ldexp(power)), place)
    own.spot_within(place, max(tolerance_at(own.reach), wide)).feature
  })
}
