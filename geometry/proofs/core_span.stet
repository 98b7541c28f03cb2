// Carries the middle of a parallel span from the routine for segments up to the gap between cores.
part of core_gap

// Returns true if both spots are on their edges, in the middle of the span as measured along
// either.
pub spec fn has_mid_span_spots(gap: Gap, a: Segment, b: Segment, error: F64) -> Bool {
  (p, q) = (gap.first.point, gap.second.point)
  gap.first.feature == :edge(0, 1)
    and gap.second.feature == :edge(0, 1)
    and (are_mid_span(p, q, a, b, error) or are_mid_span(p, q, b, a, error))
}

// Returns true if the points are in range, and are close together if the distance is tiny.
pub spec fn is_consistent(gap: Gap) -> Bool {
  is_bounded_by(gap.first.point, 1001.0)
    and is_bounded_by(gap.second.point, 1001.0)
    and 0.0 <= gap.distance <= 1e4
    and (gap.distance > 2e-11 or is_bounded_by(gap.first.point - gap.second.point, 5e-11))
}

pub proof fn parallel_gap_is_mid_span(a: Core, b: Core, a_line: Segment, b_line: Segment) {
  require a.is_segment(a_line),
    b.is_segment(b_line),
    runs_along(a_line, b_line),
    runs_along(b_line, a_line)

  claim has_mid_span_spots(gap_between(a, b), a_line, b_line, 6e-7)
    and is_consistent(gap_between(a, b))

  unfold gap_between
  segment.are_moderate_and_share_a_span(a_line, b_line)
  segment.are_moderate_and_share_a_span(b_line, a_line)
  ordinary_gap_is_mid_span(a, b, a_line, b_line)
}

proof fn ordinary_gap_is_mid_span(a: Core, b: Core, a_line: Segment, b_line: Segment) {
  require a.is_segment(a_line),
    b.is_segment(b_line),
    runs_along(a_line, b_line),
    runs_along(b_line, a_line)

  claim has_mid_span_spots(ordinary_gap(a, b), a_line, b_line, 6e-7)
    and is_consistent(ordinary_gap(a, b))

  unfold ordinary_gap
  in_order_gap_is_mid_span(a, b, a_line, b_line)
  in_order_gap_is_mid_span(b, a, b_line, a_line)
  if a.form.compare(b.form) == 0 {
    segment.are_moderate_and_share_a_span(a_line, b_line)
    prove a_line.start == b_line.start and a_line.end == b_line.end
    segment.half_way_is_mid_span(a_line, b_line)
    segment.mid_span_is_kept(a_line.at(0.5), a_line, b_line)
    segment.mid_span_is_kept(b_line.at(0.5), a_line, b_line)
    prove is_bounded_by(a_line.at(0.5) - b_line.at(0.5), 5e-11)
    segment.are_moderate_and_share_a_span(b_line, a_line)
    prove 0.0 <= max(a.reach, b.reach) <= 1e3
    prove 0.0 <= contact_bound(a, b) <= 2e-11
    segment.kept_point_is_on_edge(a_line, a_line.at(0.5), contact_bound(a, b))
    segment.kept_point_is_on_edge(b_line, b_line.at(0.5), contact_bound(a, b))
  }
}

proof fn in_order_gap_is_mid_span(a: Core, b: Core, a_line: Segment, b_line: Segment) {
  require a.is_segment(a_line),
    b.is_segment(b_line),
    runs_along(a_line, b_line),
    runs_along(b_line, a_line)

  claim has_mid_span_spots(gap_in_order(a, b), a_line, b_line, 6e-7)
    and is_consistent(gap_in_order(a, b))
  claim is_consistent(gap_in_order(a, b).swapped())

  unfold gap_in_order
  spec tolerance = tolerance_at(max(a.reach, b.reach))
  spec pair = b_line.nearest_to_segment(a_line, tolerance)
  form.segments_go_to_their_routine(a.form, b.form, tolerance)
  prove identical(max(a.reach, b.reach), max(reach_of(b_line), reach_of(a_line)))
  segment.nearest_is_mid_span(b_line, a_line)
  if are_mid_span(pair.first, pair.second, a_line, b_line, 6e-7) {
    segment.mid_span_is_kept(pair.first, a_line, b_line)
    segment.mid_span_is_kept(pair.second, a_line, b_line)
  } else {
    segment.mid_span_is_kept(pair.first, b_line, a_line)
    segment.mid_span_is_kept(pair.second, b_line, a_line)
  }

  short_pair_is_close(pair.swapped())
  segment.are_moderate_and_share_a_span(a_line, b_line)
  segment.are_moderate_and_share_a_span(b_line, a_line)
  unfold touching_gap
  contact.kept_spot_is_sure(a, a_line, pair.second, tolerance)
  contact.kept_spot_is_sure(b, b_line, pair.first, tolerance)
  prove identical(gap_in_order(a, b).first.point, pair.second)
  prove identical(gap_in_order(a, b).second.point, pair.first)
  prove identical(gap_in_order(a, b).distance, pair.swapped().distance())
}

proof fn short_pair_is_close(pair: Pair) {
  require is_bounded_by(pair.first, 1001.0), is_bounded_by(pair.second, 1001.0)

  claim 0.0 <= pair.distance() <= 1e4
  claim if not (pair.distance() > 2e-11) {
    is_bounded_by(pair.first - pair.second, 5e-11)
      and is_bounded_by(pair.second - pair.first, 5e-11)
  }

  prove if pair.distance() <= 2e-11 { (pair.second - pair.first).length_squared() <= 5e-22 }
  prove if pair.distance() <= 2e-11 { is_bounded_by(pair.second - pair.first, 3e-11) }
}
