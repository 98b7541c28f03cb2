// Lemmas about the names that shapes get where they meet.
part of contact

pub proof fn way_out_numbers_only_name(one: Core, two: Core, other: Core) {
  require is_renumbered(one, two)

  claim identical(
    way_out(two, other).undirected(),
    way_out(one, other).undirected().with_corner_1_as_2(),
  )

  claim identical(
    way_out(other, two).undirected(),
    way_out(other, one).undirected().with_second_renumbered(),
  )

  unfold way_out
}

pub proof fn kept_spot_is_sure(core: Core, line: Segment, point: Vector, tolerance: F64) {
  spec on_edge = Spot { point, feature: :edge(0, 1) }

  require core.is_segment(line), line.keeps(point), is_bounded_by(point, 1001.0), is_moderate(line)
  require 0.0 <= core.reach <= 1e3, 0.0 <= tolerance <= 1.9e-12

  claim identical(core.spot(point), on_edge)
  claim identical(sure_spot(core, on_edge, tolerance), on_edge)

  segment.kept_point_is_on_edge(line, point, tolerance_at(core.reach))
  prove 0.0 <= doubt * tolerance <= 8e-9
  prove is_bounded_by(line.at(0.5), 1001.0)
  prove identical(core.form.middle(), line.at(0.5))
  prove 0.0 <= (point - line.at(0.5)).max_abs_component() <= 2100.0
  limit_is_in_range(doubt * tolerance, (point - core.form.middle()).max_abs_component())
  segment.kept_point_is_on_edge(line, point, fitted_to(core, doubt * tolerance, point))
}

proof fn limit_is_in_range(margin: F64, offset: F64) {
  require 0.0 <= margin <= 8e-9, 0.0 <= offset <= 2100.0

  claim 0.0 <= min(margin, offset * widest_share) <= 8e-9
}

pub proof fn numbers_only_name_a_meeting(a: Vector, b: Vector, other: Solid) {
  spec one = new_shape_maker.segment(a, b, 0, 1)
  spec two = new_shape_maker.segment(a, b, 0, 2)

  claim identical(
    corner_meeting(Solid { core: two }, other),
    corner_meeting(Solid { core: one }, other).map(gap => gap.with_corner_1_as_2()),
  )

  unfold corner_meeting
  spec theirs = other.core.corners
  corners.numbers_only_name(a, b, theirs)
  corners.others_ignore_numbers(a, b, theirs)
  prove identical(one, two)
    or identical(one.corners, corners.ends(a, b, 1))
      and identical(two.corners, corners.ends(a, b, 2))
  if one.corners.only_one_shared_with(theirs) is some(spot) {
    shared_corner.numbers_change_no_contact(a, b, other.core, spot.point)
  }

  if theirs.only_one_shared_with(one.corners) is some(spot) {
    shared_corner.numbers_change_no_contact(a, b, other.core, spot.point)
  }
}

// A segment that touches another shape is named again at the point that they share.
pub proof fn numbers_only_name_a_shared_point(a: Vector, b: Vector, other_reach: F64) {
  claim every point: Vector {
    feature_at(point, new_shape_maker.segment(a, b, 0, 2), other_reach)
      == corner_1_as_2(feature_at(point, new_shape_maker.segment(a, b, 0, 1), other_reach))
  }
}

pub proof fn parallel_solids_share_more_than_a_corner(
  a: Solid,
  b: Solid,
  a_line: Segment,
  b_line: Segment,
) {
  require a.core.is_segment(a_line), b.core.is_segment(b_line)
  require runs_along(a_line, b_line), runs_along(b_line, a_line)

  claim corner_meeting(a, b) is none

  unfold corner_meeting
  if a.core.corners.only_one_shared_with(b.core.corners) is some(spot) {
    shared_corner.parallel_cores_run_on(a.core, b.core, a_line, b_line, spot.point)
  }
}

pub proof fn shared_point_is_near(a: Spot, b: Spot) {
  require is_bounded_by(a.point, 1001.0),
    is_bounded_by(b.point, 1001.0),
    is_bounded_by(a.point - b.point, 5e-11)

  claim is_bounded_by(shared_point(a, b), 1001.0)
    and is_bounded_by(shared_point(a, b) - a.point, 1e-10)
}
