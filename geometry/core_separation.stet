// How deep two cores overlap, and which way is out.
part of core

// Orders cores by kind, and then by position. It returns 0 only for two in the same place.
pub fn Core.compare(self, other: Core) -> Int { @form.compare(other.form) }

// A slide that's this far off the best direction loses only 1.1e-14 of its length.
const harmless_turn = 1.5e-7

// Returns the direction for cores that are apart, and that have to keep the points in `gap`.
pub fn direction_across(a: Core, b: Core, gap: Gap) -> Vector {
  at_working_scale(a, b, (first, second, power) => {
    pair = gap.pair().scaled(power)
    tolerance = tolerance_at(max(first.reach, second.reach))
    fit = slab.best_fit(pair, first.form, second.form, tolerance)
    if fit.is_good(tolerance) { return fit.direction }

    // A pair that's closest only to within rounding can be askew. The direction follows it if it
    // can, but above all it has to be a real way out.
    joining = pair.direction()
    if are_near(harmless_turn, joining, fit.direction) { joining } else { fit.direction }
  })
}

// Returns the separation of the cores of solids that touch or overlap, given the gap between them.
// They have to be in the order of `compare`.
pub fn separation(a: Core, b: Core, gap: Gap) -> Separation {
  claim a.has(result.first.feature) and b.has(result.second.feature)

  measure_at_working_scale(a, b, Separation.scaled, (first, second, power) => {
    are_apart = gap.distance.ldexp(power) > contact_bound(first, second)
    if are_apart {
      way_across(first, second, gap.pair().scaled(power))
    } else {
      way_out(first, second)
    }
  })
}

// Returns the separation of cores that only a radius joins, so `a` is a point or a segment.
fn way_across(a: Core, b: Core, nearest: Pair) -> Separation {
  claim a.has(result.first.feature) and b.has(result.second.feature)

  fit = straightened(nearest, a.form, b.form, tolerance_at(max(a.reach, b.reach)))
  (first, second) = (a.spot(fit.pair.first), b.spot(fit.pair.second))
  Separation { distance: fit.pair.distance(), direction: fit.direction, first, second }
}

// Returns a closest pair that isn't askew, with its direction. `a` is a point or a segment.
fn straightened(nearest: Pair, a: Form, b: Form, tolerance: F64) -> Fit {
  var fit = slab.best_fit(nearest, a, b, tolerance)
  if fit.is_good(tolerance) { return fit }

  // Moving just one point comes first, since that keeps the middle of a parallel span.
  fit.try_pair(Pair { ..nearest, first: a.nearest_to_point(nearest.second) }, a, b, tolerance)

  // These are all the pairs that can be closest if nothing is taken for parallel.
  b.each_edge(edge => fit.try_pair(a.nearest_to_segment(edge, 0.0), a, b, tolerance))
  a.each_edge(
    axis => for end in [axis.start, axis.end] {
      fit.try_pair(Pair { first: end, second: b.nearest_to_point(end) }, a, b, tolerance)
    }
  )

  // A needle's normal is too rough to lead to the right point of its face, but the direction does.
  aim = fit.pair.first + fit.direction * fit.pair.distance()
  fit.try_pair(Pair { ..fit.pair, second: b.nearest_to_point(aim) }, a, b, tolerance)
  fit
}

// Returns the separation of cores that touch or overlap.
fn way_out(a: Core, b: Core) -> Separation {
  claim a.has(result.first.feature) and b.has(result.second.feature)

  tolerance = tolerance_at(max(a.reach, b.reach))
  (Slab { direction, width }, pair) = parting(a.form, b.form, tolerance)

  // The slide brings the rounding of both cores to each point, so they're named by one tolerance.
  Separation {
    distance: width,
    direction,
    first: a.spot_within(pair.first, tolerance),
    second: b.spot_within(pair.second, tolerance),
  }
}

// Returns the widest slab, and the points that meet once `b` is slid out by it.
fn parting(a: Form, b: Form, tolerance: F64) -> (Slab, Pair) {
  // Having a claim keeps the prover out of this body, which is too large for its callers' proofs.
  claim identical(result.0, slab.widest(a, b, tolerance))

  widest = slab.widest(a, b, tolerance)

  // The points that meet are the closest pair after the slide. It goes a little too far, since a
  // corner that rounding left in a face would meet it along an edge, or inside a box.
  slide = widest.direction * (tolerance / 2.0 - widest.width)
  slid = b.moved(slide)
  var pair = a.nearest_to(slid, tolerance)
  pair = drawn_to_corner(pair, a, slid, tolerance)
  pair = drawn_to_corner(pair.swapped(), slid, a, tolerance).swapped()
  (widest, Pair { ..pair, second: pair.second - slide })
}

// Across so small a gap, a short stretch beside a corner can pass for a parallel span. This moves a
// pair, whose first point is on `form`, to a corner that's right beside it and just as close.
fn drawn_to_corner(pair: Pair, form: Form, other: Form, tolerance: F64) -> Pair {
  var best = pair, limit = pair.distance() + tolerance
  form.each_edge(
    edge => for corner in [edge.start, edge.end] {
      if are_near(64.0 * tolerance, corner, pair.first) {
        drawn = Pair { first: corner, second: other.nearest_to_point(corner) }
        if drawn.distance() < limit { (best, limit) = (drawn, drawn.distance()) }
      }
    }
  )

  best
}
