// Proves that the routine for two segments finds the middle of a parallel span. The prover follows
// rounding best in short formulas, so each lemma takes one step, and adds its share to the error.
part of segment

proof fn at_is_linear(segment: Segment, fraction: F64, axis: Vector) {
  require is_moderate(segment), is_bounded_by(axis, 2001.0), 0.0 <= fraction <= 1.0

  spec start = segment.start.dot(axis)
  spec end = segment.end.dot(axis)
  claim (segment.at(fraction).dot(axis) - (start + fraction * (end - start))).abs() <= 3e-8
  claim is_bounded_by(segment.at(fraction), 1001.0)
}

proof fn dot_is_linear(a: Vector, b: Vector, axis: Vector) {
  require is_bounded_by(a, 1001.0), is_bounded_by(b, 1001.0), is_bounded_by(axis, 2001.0)
  claim ((a - b).dot(axis) - (a.dot(axis) - b.dot(axis))).abs() <= 2e-8
  claim a.dot(axis).abs() <= 1e7 and b.dot(axis).abs() <= 1e7
}

// Returns true if `part` is to `whole` as the way from `start` to `goal` is to the way to `end`.
spec fn can_land(part: F64, whole: F64, start: F64, end: F64, goal: F64) -> Bool {
  start.abs() <= 1e7
    and end.abs() <= 1e7
    and goal.abs() <= 1e7
    and 0.0 < part < whole
    and 1e-4 <= whole <= 3e7
    and (whole - (end - start)).abs() <= 6e-8
    and (part - (goal - start)).abs() <= 1e-7
}

proof fn fraction_lands(part: F64, whole: F64, start: F64, end: F64, goal: F64) {
  spec fraction = fraction_of(part, whole)

  require can_land(part, whole, start, end, goal)

  claim 0.0 <= fraction <= 1.0
  claim (start + fraction * (end - start) - goal).abs() <= 2e-7
}

proof fn at_lands(segment: Segment, axis: Vector, part: F64, whole: F64, goal: F64) {
  spec point = segment.at(fraction_of(part, whole))

  require is_moderate(segment), is_bounded_by(axis, 2001.0)
  require can_land(part, whole, segment.start.dot(axis), segment.end.dot(axis), goal)

  claim (point.dot(axis) - goal).abs() <= 2.5e-7 and is_bounded_by(point, 1001.0)

  fraction_lands(part, whole, segment.start.dot(axis), segment.end.dot(axis), goal)
  at_is_linear(segment, fraction_of(part, whole), axis)
}

proof fn at_lands_backward(segment: Segment, axis: Vector, part: F64, whole: F64, goal: F64) {
  spec point = segment.at(fraction_of(part, whole))

  require is_moderate(segment), is_bounded_by(axis, 2001.0)
  require can_land(part, whole, -segment.start.dot(axis), -segment.end.dot(axis), -goal)

  claim (point.dot(axis) - goal).abs() <= 2.5e-7 and is_bounded_by(point, 1001.0)

  fraction_lands(part, whole, -segment.start.dot(axis), -segment.end.dot(axis), -goal)
  at_is_linear(segment, fraction_of(part, whole), axis)
}

proof fn nearest_is_level(segment: Segment, point: Vector, goal: F64) {
  spec axis = segment.direction()
  spec start = segment.start.dot(axis)
  spec end = segment.end.dot(axis)

  require is_moderate(segment),
    is_bounded_by(point, 1001.0),
    (point.dot(axis) - goal).abs() <= 2.5e-7
  require start + 2e-4 <= goal <= end - 2e-4

  claim (segment.nearest_to_point(point).dot(axis) - goal).abs() <= 6e-7
  claim is_bounded_by(segment.nearest_to_point(point), 1001.0)

  prove is_bounded_by(axis, 2001.0)
  dot_is_linear(point, segment.start, axis)
  dot_is_linear(segment.end, segment.start, axis)
  at_lands(segment, axis, (point - segment.start).dot(axis), axis.length_squared(), point.dot(axis))
}

proof fn either_way_can_land(
  origin: F64,
  from: F64,
  to: F64,
  start: F64,
  end: F64,
  goal: F64,
  middle: F64,
) {
  require origin.abs() <= 1e7, goal.abs() <= 1e7, from.abs() <= 1e7, to.abs() <= 1e7
  require (start - (from - origin)).abs() <= 2e-8, (end - (to - origin)).abs() <= 2e-8
  require (middle - (goal - origin)).abs() <= 4.5e-8
  require min(start, end) + 2e-4 <= middle <= max(start, end) - 2e-4

  claim if start <= end { can_land(middle - start, end - start, from, to, goal) }
  claim if start > end { can_land(start - middle, start - end, -from, -to, -goal) }

  prove start.abs() <= 2.1e7 and end.abs() <= 2.1e7 and middle.abs() <= 2.1e7
}

// The code measures from the longer segment's start, at `origin`, and gets `start`, `end` and
// `size` for the places `from`, `to` and `far`. The middle that it finds is the same, but for
// rounding.
proof fn middle_is_unmoved(
  origin: F64,
  far: F64,
  from: F64,
  to: F64,
  start: F64,
  end: F64,
  size: F64,
) {
  spec low = max(min(origin, far), min(from, to))
  spec high = min(max(origin, far), max(from, to))
  spec goal = (low + high) / 2.0
  spec middle = (max(min(start, end), 0.0) + min(max(start, end), size)) / 2.0

  require origin.abs() <= 1e7, far.abs() <= 1e7, from.abs() <= 1e7, to.abs() <= 1e7
  require (start - (from - origin)).abs() <= 2e-8, (end - (to - origin)).abs() <= 2e-8
  require (size - (far - origin)).abs() <= 2e-8, size >= 0.0, high - low >= 5e-4

  claim origin + 2e-4 <= goal <= far - 2e-4
  claim if start <= end {
    can_land(middle - start, end - start, from, to, goal)
  } else {
    can_land(start - middle, start - end, -from, -to, -goal)
  }

  prove origin < far
  prove (max(min(start, end), 0.0) - (low - origin)).abs() <= 3e-8
  prove (min(max(start, end), size) - (high - origin)).abs() <= 3e-8
  prove (middle - (goal - origin)).abs() <= 4.5e-8
  prove min(start, end) + 2e-4 <= middle <= max(start, end) - 2e-4
  prove goal.abs() <= 1e7
  either_way_can_land(origin, from, to, start, end, goal, middle)
}

proof fn parallel_pair_is_mid_span(longer: Segment, shorter: Segment, tolerance: F64) {
  spec axis = longer.direction()
  spec pair = nearest_when_parallel(longer, shorter, tolerance)

  require is_moderate(longer), is_moderate(shorter), share_a_span(longer, shorter, axis, 5e-4)

  claim is_mid_span(pair.second, longer, shorter, axis, 2.5e-7)
  claim is_mid_span(pair.first, longer, shorter, axis, 6e-7)
  claim is_bounded_by(pair.first, 1001.0) and is_bounded_by(pair.second, 1001.0)

  dot_is_linear(shorter.start, longer.start, axis)
  dot_is_linear(shorter.end, longer.start, axis)
  spec (low, high) = shared_span(longer, shorter, axis)
  spec goal = (low + high) / 2.0
  spec from = shorter.start.dot(axis)
  spec to = shorter.end.dot(axis)
  spec start = (shorter.start - longer.start).dot(axis)
  spec end = (shorter.end - longer.start).dot(axis)
  spec size = axis.length_squared()
  spec middle = (max(min(start, end), 0.0) + min(max(start, end), size)) / 2.0
  middle_is_unmoved(longer.start.dot(axis), longer.end.dot(axis), from, to, start, end, size)
  if start <= end {
    at_lands(shorter, axis, middle - start, end - start, goal)
  } else {
    at_lands_backward(shorter, axis, start - middle, start - end, goal)
  }

  prove (pair.second.dot(axis) - goal).abs() <= 2.5e-7
  nearest_is_level(longer, pair.second, goal)
  prove identical(pair.first, longer.nearest_to_point(pair.second))
}

// Opens `runs_along`, and adds the ranges that it gives for the length and the reach of `a`.
pub proof fn are_moderate_and_share_a_span(a: Segment, b: Segment) {
  require runs_along(a, b)

  claim is_moderate(a) and is_moderate(b) and share_a_span(a, b, a.direction(), 5e-4)
  claim 1e-4 <= a.direction().length_squared() <= 2e7
  claim a.direction().max_abs_component() >= 1e-3 and 1e-4 <= reach_of(a) <= 1e3

  unfold runs_along(a, b)
  prove is_bounded_by(a.direction(), 2001.0)
  dot_is_linear(a.end, a.start, a.direction())
  prove a.direction().length_squared() >= 0.0
  prove 1e-4 <= a.direction().length_squared() <= 2e7
  prove a.direction().max_abs_component() >= 1e-3
  reach_is_moderate(a)
}

proof fn reach_is_moderate(segment: Segment) {
  require is_moderate(segment)

  claim 0.0 <= reach_of(segment) <= 1e3
  claim if segment.direction().max_abs_component() >= 1e-3 { reach_of(segment) >= 1e-4 }

  prove is_bounded_by(segment.start, reach_of(segment))
    and is_bounded_by(segment.end, reach_of(segment))
  prove if reach_of(segment) < 1e-4 { is_bounded_by(segment.direction(), 3e-4) }
}

proof fn tolerance_is_enough(reach: F64, size: F64) {
  require 1e-4 <= reach <= 1e3, 1e-4 <= size <= 2e7
  claim 1e-29 * reach * reach * size <= 4.0 * tolerance_at(reach) * tolerance_at(reach) * size
}

pub proof fn nearest_is_mid_span(a: Segment, b: Segment) {
  spec pair = a.nearest_to_segment(b, tolerance_at(max(reach_of(a), reach_of(b))))

  require runs_along(a, b), runs_along(b, a)

  claim are_mid_span(pair.first, pair.second, a, b, 6e-7)
    or are_mid_span(pair.first, pair.second, b, a, 6e-7)
  claim is_bounded_by(pair.first, 1001.0) and is_bounded_by(pair.second, 1001.0)

  spec reach = max(reach_of(a), reach_of(b))
  are_moderate_and_share_a_span(a, b)
  are_moderate_and_share_a_span(b, a)
  tolerance_is_enough(reach, max(a.direction().length_squared(), b.direction().length_squared()))
  parallel_pair_is_mid_span(a, b, tolerance_at(reach))
  parallel_pair_is_mid_span(b, a, tolerance_at(reach))
}

// The span that's found is far longer than any tolerance.
pub proof fn nearest_has_a_span(a: Segment, b: Segment) {
  spec reach = max(reach_of(a), reach_of(b))

  require runs_along(a, b), runs_along(b, a)

  claim a.nearest_to_segment(b, tolerance_at(reach)).span > 2.0 * tolerance_at(reach)

  are_moderate_and_share_a_span(a, b)
  are_moderate_and_share_a_span(b, a)
  tolerance_is_enough(reach, max(a.direction().length_squared(), b.direction().length_squared()))
  prove 0.0 <= tolerance_at(reach) <= 2e-12
  parallel_pair_has_a_span(a, b, tolerance_at(reach))
  parallel_pair_has_a_span(b, a, tolerance_at(reach))
}

proof fn parallel_pair_has_a_span(longer: Segment, shorter: Segment, tolerance: F64) {
  spec axis = longer.direction()

  require is_moderate(longer), is_moderate(shorter), share_a_span(longer, shorter, axis, 5e-4)
  require 1e-4 <= axis.length_squared() <= 2e7, 0.0 <= tolerance <= 2e-12

  claim nearest_when_parallel(longer, shorter, tolerance).span > 2.0 * tolerance

  prove is_bounded_by(axis, 2001.0)
  dot_is_linear(shorter.start, longer.start, axis)
  dot_is_linear(shorter.end, longer.start, axis)
  dot_is_linear(longer.end, longer.start, axis)
  spec (from, to) = (shorter.start.dot(axis), shorter.end.dot(axis))
  spec start = (shorter.start - longer.start).dot(axis)
  spec end = (shorter.end - longer.start).dot(axis)
  spec size = axis.length_squared()
  span_is_unshrunk(longer.start.dot(axis), longer.end.dot(axis), from, to, start, end, size)
  span_is_long(max(min(start, end), 0.0), min(max(start, end), size), size)
}

// The places are those of `middle_is_unmoved`.
proof fn span_is_unshrunk(
  origin: F64,
  far: F64,
  from: F64,
  to: F64,
  start: F64,
  end: F64,
  size: F64,
) {
  spec low = max(min(origin, far), min(from, to))
  spec high = min(max(origin, far), max(from, to))

  require origin.abs() <= 1e7, far.abs() <= 1e7, from.abs() <= 1e7, to.abs() <= 1e7
  require (start - (from - origin)).abs() <= 2e-8, (end - (to - origin)).abs() <= 2e-8
  require (size - (far - origin)).abs() <= 2e-8, size >= 0.0, high - low >= 5e-4

  claim max(min(start, end), 0.0) + 4e-4 <= min(max(start, end), size)

  prove start.abs() <= 2.1e7 and end.abs() <= 2.1e7 and size <= 2.1e7
  prove origin < far
  prove 4e-4 <= size
  prove 4e-4 <= max(start, end)
  prove min(start, end) + 4e-4 <= size
  prove min(start, end) + 4e-4 <= max(start, end)
}

proof fn span_is_long(low: F64, high: F64, size: F64) {
  require 0.0 <= low, low + 4e-4 <= high <= size, 1e-4 <= size <= 2e7

  claim high > low and (high - low) / size.sqrt() >= 1e-8
}

pub proof fn ends_are_on_it(segment: Segment, end: Vector, tolerance: F64) {
  require is_moderate(segment), 1e-4 <= segment.direction().length_squared() <= 2e7
  require identical(end, segment.start) or identical(end, segment.end), 0.0 <= tolerance <= 1.0

  claim are_near(tolerance, end, segment.nearest_to_point(end))

  prove (segment.start - segment.start).dot(segment.direction()) == 0.0
  prove identical(segment.nearest_to_point(end), end)
  prove (end - end).length_squared() == 0.0
}

// A segment shares its whole span with itself.
pub proof fn half_way_is_mid_span(a: Segment, b: Segment) {
  require runs_along(a, b), a.start == b.start, a.end == b.end

  claim are_mid_span(a.at(0.5), b.at(0.5), a, b, 6e-7)
  claim is_bounded_by(a.at(0.5), 1001.0) and is_bounded_by(b.at(0.5), 1001.0)

  spec axis = a.direction()
  spec (a_start, a_end) = (a.start.dot(axis), a.end.dot(axis))
  spec (b_start, b_end) = (b.start.dot(axis), b.end.dot(axis))
  are_moderate_and_share_a_span(a, b)
  prove is_bounded_by(axis, 2001.0)
  dot_is_linear(a.start, b.start, axis)
  dot_is_linear(a.end, b.end, axis)
  prove (a_start - b_start).abs() <= 3e-8 and (a_end - b_end).abs() <= 3e-8
  at_is_linear(a, 0.5, axis)
  at_is_linear(b, 0.5, axis)
  twins_share_a_middle(a_start, a_end, b_start, b_end, a.at(0.5).dot(axis), b.at(0.5).dot(axis))
}

proof fn twins_share_a_middle(a: F64, b: F64, c: F64, d: F64, first: F64, second: F64) {
  spec middle = (max(min(a, b), min(c, d)) + min(max(a, b), max(c, d))) / 2.0

  require a.abs() <= 1e7, b.abs() <= 1e7, c.abs() <= 1e7, d.abs() <= 1e7
  require (a - c).abs() <= 3e-8, (b - d).abs() <= 3e-8
  require (first - (a + 0.5 * (b - a))).abs() <= 3e-8, (second - (c + 0.5 * (d - c))).abs() <= 3e-8

  claim (first - middle).abs() <= 6e-7 and (second - middle).abs() <= 6e-7

  prove (middle - (a + b) / 2.0).abs() <= 1e-7
}

proof fn near_points_are_level(p: Vector, q: Vector, axis: Vector) {
  require is_bounded_by(p, 1001.0),
    is_bounded_by(q, 1001.0),
    is_bounded_by(axis, 2001.0),
    is_bounded_by(p - q, 1e-10)
  claim (p.dot(axis) - q.dot(axis)).abs() <= 7e-7
}

// Returns true if the point is too far from both ends to be taken for one, or even to be in doubt.
pub spec fn Segment.keeps(self, point: Vector) -> Bool {
  not are_near(8e-9, point, @start) and not are_near(8e-9, point, @end)
}

// So it's named as on the edge by any tolerance up to that, and isn't moved.
pub proof fn kept_point_is_on_edge(segment: Segment, point: Vector, tolerance: F64) {
  require segment.keeps(point), 0.0 <= tolerance <= 8e-9

  claim not are_near(tolerance, point, segment.start)
    and not are_near(tolerance, point, segment.end)
}

// The middle of a span is too far from an end to be taken for it.
pub proof fn mid_span_is_kept(point: Vector, a: Segment, b: Segment) {
  require runs_along(a, b),
    is_bounded_by(point, 1001.0),
    is_mid_span(point, a, b, a.direction(), 6e-7)

  claim a.keeps(point) and b.keeps(point)

  spec axis = a.direction()
  are_moderate_and_share_a_span(a, b)
  reach_is_moderate(b)
  prove is_bounded_by(axis, 2001.0)
  dot_is_linear(a.start, a.end, axis)
  dot_is_linear(b.start, b.end, axis)
  middle_is_clear(
    point.dot(axis),
    a.start.dot(axis),
    a.end.dot(axis),
    b.start.dot(axis),
    b.end.dot(axis),
  )
  are_apart(point, a.start, axis)
  are_apart(point, a.end, axis)
  are_apart(point, b.start, axis)
  are_apart(point, b.end, axis)
}

proof fn middle_is_clear(place: F64, a: F64, b: F64, c: F64, d: F64) {
  spec low = max(min(a, b), min(c, d))
  spec high = min(max(a, b), max(c, d))

  require a.abs() <= 1e7, b.abs() <= 1e7, c.abs() <= 1e7, d.abs() <= 1e7
  require high - low >= 5e-4, (place - (low + high) / 2.0).abs() <= 6e-7

  claim (place - a).abs() >= 1e-4 and (place - b).abs() >= 1e-4
  claim (place - c).abs() >= 1e-4 and (place - d).abs() >= 1e-4

  prove low + 2e-4 <= place <= high - 2e-4
}

proof fn are_apart(p: Vector, q: Vector, axis: Vector) {
  require is_bounded_by(p, 1001.0), is_bounded_by(q, 1001.0), is_bounded_by(axis, 2001.0)
  require (p.dot(axis) - q.dot(axis)).abs() >= 1e-4

  claim not are_near(8e-9, p, q)

  dot_is_linear(p, q, axis)
}

// A point that's a rounding away from the middle of a span is in the middle too.
pub proof fn near_mid_span(point: Vector, near: Vector, a: Segment, b: Segment) {
  spec axis = a.direction()

  require runs_along(a, b),
    is_bounded_by(point, 1001.0),
    is_bounded_by(near, 1001.0),
    is_bounded_by(near - point, 1e-10)

  claim if is_mid_span(point, a, b, axis, 6e-7) { is_mid_span(near, a, b, axis, 1.5e-6) }

  are_moderate_and_share_a_span(a, b)
  prove is_bounded_by(axis, 2001.0)
  near_points_are_level(near, point, axis)
  dot_is_linear(near, point, axis)
  dot_is_linear(a.start, a.end, axis)
  dot_is_linear(b.start, b.end, axis)
  spec (low, high) = shared_span(a, b, axis)
  prove low.abs() <= 1e7 and high.abs() <= 1e7
  errors_add(point.dot(axis), near.dot(axis), low, high)
}

proof fn errors_add(place: F64, near: F64, low: F64, high: F64) {
  require place.abs() <= 1e7, near.abs() <= 1e7, low.abs() <= 1e7, high.abs() <= 1e7
  require (near - place).abs() <= 7e-7

  claim if (place - (low + high) / 2.0).abs() <= 6e-7 {
    (near - (low + high) / 2.0).abs() <= 1.5e-6
  }
}
