// Lemmas about cores that have a corner in common.
part of shared_corner

pub proof fn numbers_change_no_contact(a: Vector, b: Vector, other: Core, corner: Vector) {
  spec one = new_shape_maker.segment(a, b, 0, 1)
  spec two = new_shape_maker.segment(a, b, 0, 2)

  claim runs_into(one, other, corner) == runs_into(two, other, corner)
  claim runs_into(other, one, corner) == runs_into(other, two, corner)

  unfold runs_into
  ordinary_numbers_change_no_contact(one, two, other, corner)  // Most cores aren't rescaled.
  power = working_power(max(one.reach, other.reach))

  // Rescaling doesn't look at the numbers either.
  ordinary_numbers_change_no_contact(
    one.scaled(power),
    two.scaled(power),
    other.scaled(power),
    scaled(corner, power),
  )
}

proof fn ordinary_numbers_change_no_contact(one: Core, two: Core, other: Core, corner: Vector) {
  require is_renumbered(one, two)

  claim has_edge_beyond(one, other, corner) == has_edge_beyond(two, other, corner)
  claim has_edge_beyond(other, one, corner) == has_edge_beyond(other, two, corner)

  unfold has_edge_beyond
}

// Segments that run alongside each other share more than an end.
pub proof fn parallel_cores_run_on(
  a: Core,
  b: Core,
  a_line: Segment,
  b_line: Segment,
  end: Vector,
) {
  require a.is_segment(a_line), b.is_segment(b_line)
  require runs_along(a_line, b_line), runs_along(b_line, a_line)
  require identical(end, a_line.start) or identical(end, a_line.end)

  claim runs_into(a, b, end)

  unfold runs_into
  unfold has_edge_beyond
  unfold meets_beyond
  spec tolerance = tolerance_at(max(a.reach, b.reach))
  segment.are_moderate_and_share_a_span(a_line, b_line)
  segment.are_moderate_and_share_a_span(b_line, a_line)
  prove identical(max(a.reach, b.reach), max(reach_of(b_line), reach_of(a_line)))
  form.segment_goes_to_its_routine(b.form, a_line, tolerance)
  segment.ends_are_on_it(a_line, end, 2.0 * tolerance)
  segment.nearest_has_a_span(b_line, a_line)
  prove meets_beyond(b.form, end, a_line, tolerance)
  prove has_edge_beyond(a, b, end)
}
