// Lemmas about the gap between two solids.
part of queries

pub proof fn features_belong(a: Solid, b: Solid) {
  claim a.has(gap_between(a, b).first.feature) and b.has(gap_between(a, b).second.feature)

  unfold gap_between
  core_gap.features_belong(a.core, b.core)
}

pub proof fn gap_is_symmetric(a: Solid, b: Solid) {
  claim identical(gap_between(a, b), gap_between(b, a).swapped())

  unfold gap_between
  core_gap.gap_is_symmetric(a.core, b.core)
}

// The gap that's worked out is reported as 0 up to README.md's bound, and as it is from just above.
// The prover only follows rounding in floats of a moderate size.
pub proof fn touching_is_bounded(a: Solid, b: Solid) {
  spec reach = max(a.core.reach, b.core.reach)
  spec gap = core_gap.gap_between(a.core, b.core).distance - (a.radius + b.radius)

  require 1e-50 <= reach <= 1e50

  claim if gap <= 1.4e-14 * reach { gap_between(a, b).distance == 0.0 }
  claim if gap >= 1.43e-14 * reach { gap_between(a, b).distance == gap }

  unfold gap_between
  prove 1.4e-14 * reach <= 8.0 * tolerance_at(reach) < 1.43e-14 * reach
}

pub proof fn numbers_only_name(a: Vector, b: Vector, other: Solid) {
  claim identical(
    gap_between(Solid { core: new_shape_maker.segment(a, b, 0, 2) }, other),
    gap_between(Solid { core: new_shape_maker.segment(a, b, 0, 1) }, other).with_corner_1_as_2(),
  )

  unfold gap_between
  core_gap.numbers_only_name(a, b, other.core)
  contact.numbers_only_name_a_meeting(a, b, other)
  contact.numbers_only_name_a_shared_point(a, b, other.core.reach)
}

pub proof fn parallel_gap_is_mid_span(a: Solid, b: Solid, a_line: Segment, b_line: Segment) {
  spec gap = gap_between(a, b)

  require a.radius == 0.0, b.radius == 0.0, a.core.is_segment(a_line), b.core.is_segment(b_line)
  require runs_along(a_line, b_line), runs_along(b_line, a_line)

  claim are_mid_span(gap.first.point, gap.second.point, a_line, b_line, 1.5e-6)
    or are_mid_span(gap.first.point, gap.second.point, b_line, a_line, 1.5e-6)

  unfold gap_between
  spec cores = core_gap.gap_between(a.core, b.core)
  core_gap.parallel_gap_is_mid_span(a.core, b.core, a_line, b_line)
  segment.are_moderate_and_share_a_span(a_line, b_line)
  segment.are_moderate_and_share_a_span(b_line, a_line)

  contact.parallel_solids_share_more_than_a_corner(a, b, a_line, b_line)

  // If they touch, both points move to the one that they share.
  spec bound = 8.0 * tolerance_at(max(a.core.reach, b.core.reach))
  prove bound <= 1.9e-11
  if not (cores.distance - (a.radius + b.radius) > bound) {
    spec point = contact.shared_point(cores.first, cores.second)
    prove not (cores.distance > 2e-11)
    prove is_bounded_by(cores.first.point - cores.second.point, 5e-11)
    contact.shared_point_is_near(cores.first, cores.second)
    segment.near_mid_span(cores.first.point, point, a_line, b_line)
    segment.near_mid_span(cores.first.point, point, b_line, a_line)
  }
}
