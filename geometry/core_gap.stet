// The gap between two cores.
import ./answer { Gap }
import ./contact { coinciding_gap, contact_bound, touching_gap }
import ./core { Core, is_renumbered, measure_at_working_scale, new_shape_maker }
import ./form
import ./segment { Segment }
import ./space { Pair, Vector, tolerance_at, working_power }
import ./span { are_mid_span, is_bounded_by, reach_of, runs_along }

part proofs/core_gap, proofs/core_span

pub fn gap_between(a: Core, b: Core) -> Gap {
  measure_at_working_scale(a, b, Gap.scaled, (first, second, _) => ordinary_gap(first, second))
}

// Each pair of shapes is worked out in one order only, so that swapping them can't change how
// anything is rounded or how a tie is broken.
fn ordinary_gap(a: Core, b: Core) -> Gap {
  order = a.form.compare(b.form)
  if order < 0 { return gap_in_order(a, b) }
  if order > 0 { return gap_in_order(b, a).swapped() }
  coinciding_gap(a, b)
}

fn gap_in_order(a: Core, b: Core) -> Gap {
  pair = a.form.nearest_to(b.form, tolerance_at(max(a.reach, b.reach)))
  gap = Gap { distance: pair.distance(), first: a.spot(pair.first), second: b.spot(pair.second) }
  if gap.distance > contact_bound(a, b) { gap } else { touching_gap(a, b, gap) }
}
