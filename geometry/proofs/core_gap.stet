// Lemmas about the gap between two cores. Each follows a query down one call at a time.
part of core_gap

pub proof fn gap_is_symmetric(a: Core, b: Core) {
  claim identical(gap_between(a, b), gap_between(b, a).swapped())

  unfold gap_between
  ordinary_gap_is_symmetric(a, b)

  power = working_power(max(a.reach, b.reach))

  // Cores are rescaled by the same power in either order.
  ordinary_gap_is_symmetric(a.scaled(power), b.scaled(power))
}

proof fn ordinary_gap_is_symmetric(a: Core, b: Core) {
  claim identical(ordinary_gap(a, b), ordinary_gap(b, a).swapped())

  unfold ordinary_gap
  form.order_is_antisymmetric(a.form, b.form)
}

pub proof fn features_belong(a: Core, b: Core) {
  claim a.has(gap_between(a, b).first.feature) and b.has(gap_between(a, b).second.feature)

  unfold gap_between
  ordinary_features_belong(a, b)  // Most cores aren't rescaled.

  // Rescaling a core doesn't change its features.
  power = working_power(max(a.reach, b.reach))
  ordinary_features_belong(a.scaled(power), b.scaled(power))
}

proof fn ordinary_features_belong(a: Core, b: Core) {
  claim a.has(ordinary_gap(a, b).first.feature) and b.has(ordinary_gap(a, b).second.feature)

  unfold ordinary_gap

  // The pair is worked out in one order or the other.
  in_order_features_belong(a, b)
  in_order_features_belong(b, a)
}

proof fn in_order_features_belong(a: Core, b: Core) {
  claim a.has(gap_in_order(a, b).first.feature) and b.has(gap_in_order(a, b).second.feature)

  unfold gap_in_order
}

// The number that a segment's end is given changes nothing but what's named.
pub proof fn numbers_only_name(a: Vector, b: Vector, other: Core) {
  claim identical(
    gap_between(new_shape_maker.segment(a, b, 0, 2), other),
    gap_between(new_shape_maker.segment(a, b, 0, 1), other).with_corner_1_as_2(),
  )

  unfold gap_between
  spec one = new_shape_maker.segment(a, b, 0, 1)
  spec two = new_shape_maker.segment(a, b, 0, 2)
  ordinary_numbers_only_name(one, two, other)
  power = working_power(max(one.reach, other.reach))
  ordinary_numbers_only_name(one.scaled(power), two.scaled(power), other.scaled(power))
}

proof fn ordinary_numbers_only_name(one: Core, two: Core, other: Core) {
  require is_renumbered(one, two)

  claim identical(ordinary_gap(two, other), ordinary_gap(one, other).with_corner_1_as_2())

  unfold ordinary_gap
  in_order_numbers_only_name(one, two, other)
}

proof fn in_order_numbers_only_name(one: Core, two: Core, other: Core) {
  require is_renumbered(one, two)

  claim identical(gap_in_order(two, other), gap_in_order(one, other).with_corner_1_as_2())
  claim identical(gap_in_order(other, two), gap_in_order(other, one).with_second_renumbered())

  unfold gap_in_order
  unfold touching_gap
  contact.way_out_numbers_only_name(one, two, other)
}
