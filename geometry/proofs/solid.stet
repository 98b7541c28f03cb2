// Lemmas about the gap between two solids.
part of solid

pub proof fn features_belong(a: Solid, b: Solid) {
  claim a.has(gap_between(a, b).first.feature) and b.has(gap_between(a, b).second.feature)

  unfold gap_between
  core.features_belong(a.core, b.core)
}

pub proof fn gap_is_symmetric(a: Solid, b: Solid) {
  claim identical(gap_between(a, b), gap_between(b, a).swapped())

  unfold gap_between
  core.gap_is_symmetric(a.core, b.core)
}

// The gap that's worked out is reported as 0 up to README.md's bound, and as it is from just above.
// The prover only follows rounding in floats of a moderate size.
pub proof fn touching_is_bounded(a: Solid, b: Solid) {
  spec reach = max(a.core.reach, b.core.reach)
  spec gap = core.gap_between(a.core, b.core).distance - (a.radius + b.radius)

  require 1e-50 <= reach <= 1e50

  claim if gap <= 1.4e-14 * reach { gap_between(a, b).distance == 0.0 }
  claim if gap >= 1.43e-14 * reach { gap_between(a, b).distance == gap }

  unfold gap_between
  prove 1.4e-14 * reach <= 8.0 * tolerance_at(reach) < 1.43e-14 * reach
}

pub proof fn numbers_only_name(a: Vector, b: Vector, other: Solid) {
  claim identical(
    gap_between(Solid { core: Core.segment(a, b, 0, 2) }, other),
    gap_between(Solid { core: Core.segment(a, b, 0, 1) }, other).with_corner_1_as_2(),
  )

  unfold gap_between
  core.numbers_only_name(a, b, other.core)
}
