// Proves that the number of a segment's end doesn't change which corner it shares.
part of corners

pub spec fn ends(a: Vector, b: Vector, b_number: Corner) -> Corners {
  :listed([a, b, b], [0, b_number, b_number])
}

pub proof fn numbers_only_name(a: Vector, b: Vector, other: Corners) {
  spec one = ends(a, b, 1).only_one_shared_with(other)
  spec two = ends(a, b, 2).only_one_shared_with(other)

  claim match one {
    some(Spot { point, feature: :corner(1) }) => identical(two, Spot { point, feature: :corner(2) })
    else => identical(two, one)
  }

  unfold Corners.only_one_shared_with
}

pub proof fn others_ignore_numbers(a: Vector, b: Vector, other: Corners) {
  claim identical(
    other.only_one_shared_with(ends(a, b, 1)),
    other.only_one_shared_with(ends(a, b, 2)),
  )

  unfold Corners.only_one_shared_with
  prove every point: Vector {
    ends(a, b, 1).has_one_at(point) == ends(a, b, 2).has_one_at(point)
  }
}
