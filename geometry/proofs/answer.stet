// The words in which it's claimed that a triangle with a repeated corner is answered as a segment.
part of answer

// Returns the same answer for a first shape, a segment, whose corner 1 is known as corner 2.
pub spec fn Gap.with_corner_1_as_2(self) -> Gap {
  Gap { ..self, first: Spot { ..@first, feature: corner_1_as_2(@first.feature) } }
}

internal spec fn Gap.with_second_renumbered(self) -> Gap {
  @swapped().with_corner_1_as_2().swapped()
}

pub spec fn corner_1_as_2(feature: Feature) -> Feature {
  match feature {
    :corner(1) => :corner(2)
    :edge(0, 1) => :edge(0, 2)
    else => feature
  }
}
