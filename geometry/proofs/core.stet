// Lemmas about cores, and the words in which other proofs describe one.
part of core

pub proof fn cores_have_one_order(a: Core, b: Core) {
  claim a.compare(b) == -b.compare(a)

  form.order_is_antisymmetric(a.form, b.form)
}

// Returns true if the cores are one segment, whose corner 1 is known to `two` as corner 2.
pub spec fn is_renumbered(one: Core, two: Core) -> Bool {
  identical(one.reach, two.reach) and identical(one.form, two.form) and match one.form {
    :point(_) => (one.numbers[0], two.numbers[0]) is (0, 0) | (1, 2)
    :segment(_) => (one.numbers[0], one.numbers[1], two.numbers[0], two.numbers[1]) is (0, 1, 0, 2)
      | (1, 0, 2, 0)
    else => false
  }
}

// Returns true if the core is this segment, with ends 0 and 1.
pub spec fn Core.is_segment(self, line: Segment) -> Bool {
  @form is :segment(own)
    and identical(own, line)
    and edge_between(@numbers[0], @numbers[1]) == :edge(0, 1)
    and identical(@reach, reach_of(line))
    and @corners.are_at(line.start, line.end)
}

pub proof fn segment_stays_one(a: Vector, b: Vector, other: Segment) {
  require runs_along(ordered(a, b), other)

  claim new_shape_maker.segment(a, b, 0, 1).is_segment(ordered(a, b))

  segment.are_moderate_and_share_a_span(ordered(a, b), other)
  prove a != b
  prove identical(max(a.max_abs_component(), b.max_abs_component()), reach_of(ordered(a, b)))
  prove tolerance_at(reach_of(ordered(a, b))) <= 2e-12
}
