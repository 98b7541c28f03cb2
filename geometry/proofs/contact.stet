// Lemmas about the names that shapes get where they meet.
part of contact

pub proof fn way_out_numbers_only_name(one: Core, two: Core, other: Core) {
  require is_renumbered(one, two)

  claim identical(
    way_out(two, other).undirected(),
    way_out(one, other).undirected().with_corner_1_as_2(),
  )

  claim identical(
    way_out(other, two).undirected(),
    way_out(other, one).undirected().with_second_renumbered(),
  )

  unfold way_out
}

pub proof fn kept_spot_is_sure(core: Core, line: Segment, point: Vector, tolerance: F64) {
  spec on_edge = Spot { point, feature: :edge(0, 1) }

  require core.is_segment(line), line.keeps(point), is_bounded_by(point, 1001.0), is_moderate(line)
  require 0.0 <= core.reach <= 1e3, 0.0 <= tolerance <= 1.9e-12

  claim identical(core.spot(point), on_edge)
  claim identical(sure_spot(core, on_edge, tolerance), on_edge)

  segment.kept_point_is_on_edge(line, point, tolerance_at(core.reach))
  prove 0.0 <= doubt * tolerance <= 8e-9
  prove is_bounded_by(line.at(0.5), 1001.0)
  prove identical(core.form.middle(), line.at(0.5))
  prove 0.0 <= (point - line.at(0.5)).max_abs_component() <= 2100.0
  limit_is_in_range(doubt * tolerance, (point - core.form.middle()).max_abs_component())
  segment.kept_point_is_on_edge(line, point, limited(core, doubt * tolerance, point))
}

proof fn limit_is_in_range(margin: F64, offset: F64) {
  require 0.0 <= margin <= 8e-9, 0.0 <= offset <= 2100.0

  claim 0.0 <= min(margin, offset / 8.0) <= 8e-9
}
