// Lemmas about the separation of two solids.
part of queries

pub proof fn separation_is_symmetric(a: Solid, b: Solid) {
  require a.compare(b) != 0

  claim identical(separation(b, a), separation(a, b).swapped())

  unfold separation
  core.cores_have_one_order(a.core, b.core)
}

// Returns true if the separation has a positive gap's distance and spots, or else isn't positive.
pub spec fn agrees_with(found: Separation, gap: Gap) -> Bool {
  if gap.distance > 0.0 {
    identical(found, directed(gap, found.direction))
  } else {
    found.distance <= 0.0
  }
}

pub proof fn separation_agrees(a: Solid, b: Solid) {
  claim agrees_with(separation(a, b), gap_between(a, b))

  unfold separation
  in_order_separation_agrees(a, b)  // The pair may be in order already.

  // The pair may be worked out in the other order, and its gap is the same in both.
  in_order_separation_agrees(b, a)
  gap_is_symmetric(a, b)
}

proof fn in_order_separation_agrees(a: Solid, b: Solid) {
  claim agrees_with(separation_in_order(a, b), gap_between(a, b))

  unfold gap_between
}
