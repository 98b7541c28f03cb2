// How deep two cores overlap, and which way is out.
import ./answer { Gap, Separation }
import ./contact { contact_bound, way_out }
import ./core { Core, at_working_scale, measure_at_working_scale }
import ./form { Form }
import ./slab { Fit }
import ./space { Pair, Vector, are_near, tolerance_at }

// A slide that's this far off the best direction loses only 1.1e-14 of its length.
const harmless_turn = 1.5e-7

// Returns the direction for cores that are apart, and that have to keep the points in `gap`.
pub fn direction_across(a: Core, b: Core, gap: Gap) -> Vector {
  at_working_scale(a, b, (first, second, power) => {
    pair = gap.pair().scaled(power)
    tolerance = tolerance_at(max(first.reach, second.reach))
    fit = slab.best_fit(pair, first.form, second.form, tolerance)
    if fit.is_good(tolerance) { return fit.direction }

    // A pair that's closest only to within rounding can be askew. The direction follows it if it
    // can, but above all it has to be a real way out.
    joining = pair.direction()
    if are_near(harmless_turn, joining, fit.direction) { joining } else { fit.direction }
  })
}

// Returns the separation of the cores of solids that touch or overlap, given the gap between them.
// They have to be in the order of `compare`.
pub fn separation(a: Core, b: Core, gap: Gap) -> Separation {
  claim a.has(result.first.feature) and b.has(result.second.feature)

  measure_at_working_scale(a, b, Separation.scaled, (first, second, power) => {
    are_apart = gap.distance.ldexp(power) > contact_bound(first, second)
    if are_apart {
      way_across(first, second, gap.pair().scaled(power))
    } else {
      way_out(first, second)
    }
  })
}

// Returns the separation of cores that only a radius joins, so `a` is a point or a segment.
fn way_across(a: Core, b: Core, nearest: Pair) -> Separation {
  claim a.has(result.first.feature) and b.has(result.second.feature)

  fit = straightened(nearest, a.form, b.form, tolerance_at(max(a.reach, b.reach)))
  (first, second) = (a.spot(fit.pair.first), b.spot(fit.pair.second))
  Separation { distance: fit.pair.distance(), direction: fit.direction, first, second }
}

// Returns a closest pair that isn't askew, with its direction. `a` is a point or a segment.
fn straightened(nearest: Pair, a: Form, b: Form, tolerance: F64) -> Fit {
  var fit = slab.best_fit(nearest, a, b, tolerance)
  if fit.is_good(tolerance) { return fit }

  // Moving just one point comes first, since that keeps the middle of a parallel span.
  fit.try_pair(Pair { ..nearest, first: a.nearest_to_point(nearest.second) }, a, b, tolerance)

  // These are all the pairs that can be closest if nothing is taken for parallel.
  b.each_edge(edge => fit.try_pair(a.nearest_to_segment(edge, 0.0), a, b, tolerance))
  a.each_edge(
    axis => for end in [axis.start, axis.end] {
      fit.try_pair(Pair { first: end, second: b.nearest_to_point(end) }, a, b, tolerance)
    }
  )

  // A needle's normal is too rough to lead to the right point of its face, but the direction does.
  aim = fit.pair.first + fit.direction * fit.pair.distance()
  fit.try_pair(Pair { ..fit.pair, second: b.nearest_to_point(aim) }, a, b, tolerance)
  fit
}
