// The words in which the rule for parallel segments is claimed. Places along a segment are compared
// by their dot products with its direction, so a length here is multiplied by the segment's own.
import ./segment { Segment }
import ./space { Vector, compare }

// Returns true if the rule covers the segments from `a` to `b` and from `c` to `d`.
pub spec fn run_alongside(a: Vector, b: Vector, c: Vector, d: Vector) -> Bool {
  runs_along(ordered(a, b), ordered(c, d)) and runs_along(ordered(c, d), ordered(a, b))
}

// Returns true if `p` and `q` are in the middle of those segments' span, as measured along either.
pub spec fn are_in_the_middle(
  p: Vector,
  q: Vector,
  a: Vector,
  b: Vector,
  c: Vector,
  d: Vector,
  error: F64,
) -> Bool {
  (first, second) = (ordered(a, b), ordered(c, d))
  are_mid_span(p, q, first, second, error) or are_mid_span(p, q, second, first, error)
}

// Returns the segment between two points, with its ends in the order that a query takes them.
pub spec fn ordered(a: Vector, b: Vector) -> Segment {
  if compare(a, b) <= 0 { Segment { start: a, end: b } } else { Segment { start: b, end: a } }
}

// Returns true if the segments are parallel to within rounding, and share a span that's long enough
// to measure. The prover needs a range for each float, so their coordinates are within ±1000.
pub spec fn runs_along(a: Segment, b: Segment) -> Bool {
  opaque
  reach = max(reach_of(a), reach_of(b))
  size = max(a.direction().length_squared(), b.direction().length_squared())
  is_moderate(a)
    and is_moderate(b)
    and share_a_span(a, b, a.direction(), 5e-4)
    and a.direction().cross(b.direction()).length_squared() <= 1e-29 * reach * reach * size
}

// Returns true if both points are level with the middle of the shared span, as measured along `a`.
pub spec fn are_mid_span(p: Vector, q: Vector, a: Segment, b: Segment, error: F64) -> Bool {
  is_mid_span(p, a, b, a.direction(), error) and is_mid_span(q, a, b, a.direction(), error)
}

pub spec fn is_mid_span(point: Vector, a: Segment, b: Segment, axis: Vector, error: F64) -> Bool {
  (low, high) = shared_span(a, b, axis)
  (point.dot(axis) - (low + high) / 2.0).abs() <= error
}

pub spec fn share_a_span(a: Segment, b: Segment, axis: Vector, least: F64) -> Bool {
  (low, high) = shared_span(a, b, axis)
  high - low >= least
}

// Returns where the span that two segments share begins and ends.
pub spec fn shared_span(a: Segment, b: Segment, axis: Vector) -> (F64, F64) {
  (a_start, a_end) = (a.start.dot(axis), a.end.dot(axis))
  (b_start, b_end) = (b.start.dot(axis), b.end.dot(axis))
  (max(min(a_start, a_end), min(b_start, b_end)), min(max(a_start, a_end), max(b_start, b_end)))
}

pub spec fn reach_of(segment: Segment) -> F64 {
  max(segment.start.max_abs_component(), segment.end.max_abs_component())
}

pub spec fn is_moderate(segment: Segment) -> Bool {
  is_bounded_by(segment.start, 1e3) and is_bounded_by(segment.end, 1e3)
}

// Returns true if no coordinate is larger in size than `most`.
pub spec fn is_bounded_by(v: Vector, most: F64) -> Bool {
  v.x.abs() <= most and v.y.abs() <= most and v.z.abs() <= most
}

// The rule isn't empty: it covers segments that only rounding keeps from being parallel.
pub proof fn slanting_segments_run_along() {
  spec a = Segment {
    start: Vector { x: 0.1, y: 0.2, z: 0.3 },
    end: Vector { x: 0.7, y: 1.4, z: 2.1 },
  }

  spec b = Segment {
    start: Vector { x: 2.3, y: -0.4, z: 0.9 },
    end: Vector { x: 2.9, y: 0.8, z: 2.7 },
  }

  claim runs_along(a, b) and runs_along(b, a)
}
