// Closest points on a straight segment.
import ./feature { Corner, Spot, edge_between }
import ./search { Convex }
import ./space { Pair, Vector, are_near, scaled, tolerance_at, unit }
import ./span {
  are_mid_span, is_mid_span, is_moderate, is_bounded_by, reach_of, runs_along, share_a_span,
  shared_span,
}

part proofs/segment

// The two ends may be the same point.
pub data Segment { start: Vector, end: Vector }

pub fn Segment.scaled(self, power: Int) -> Segment {
  Segment { start: scaled(@start, power), end: scaled(@end, power) }
}

pub fn Segment.moved(self, step: Vector) -> Segment {
  Segment { start: @start + step, end: @end + step }
}

pub fn Segment.direction(self) -> Vector { @end - @start }

// Returns a unit vector at right angles to the segment, or none if the segment has no length.
pub fn Segment.any_normal(self) -> Vector? { (try unit(@direction())).unit_perpendicular() }

// Returns the point that's this fraction of the way along. At 0 or 1, or beyond, it's exactly an
// end.
pub fn Segment.at(self, fraction: F64) -> Vector {
  if fraction <= 0.0 { @start } else if fraction >= 1.0 { @end } else { @start.mix(@end, fraction) }
}

// For a unit direction, returns the squared cosine of the angle between it and the segment.
pub fn Segment.steepness(self, direction: Vector) -> F64 {
  rise = @direction().dot(direction)
  if rise == 0.0 { 0.0 } else { rise * rise / @direction().length_squared() }
}

pub fn Segment.nearest_to_point(self, point: Vector) -> Vector { @at(@fraction_nearest(point)) }

fn Segment.fraction_nearest(self, point: Vector) -> F64 {
  fraction_of((point - @start).dot(@direction()), @direction().length_squared())
}

// Returns how far the point is in from each end, along the segment, times a factor from 1 to √3.
// It multiplies no two lengths, so it works on a segment that hasn't been rescaled.
pub fn Segment.margins(self, point: Vector) -> (F64, F64) {
  axis = @direction() / @direction().max_abs_component()
  ((point - @start).dot(axis), (@end - point).dot(axis))
}

pub Segment is Convex {
  fn extent(self, direction: Vector) -> F64 { max(@start.dot(direction), @end.dot(direction)) }

  fn nearest_to_segment(self, other: Segment, tolerance: F64) -> Pair {
    own_size = @direction().length_squared()
    other_size = other.direction().length_squared()
    normal = @direction().cross(other.direction())

    // They're parallel if moving each end of the shorter one by the tolerance could make them so.
    if normal.length_squared() <= 4.0 * tolerance * tolerance * max(own_size, other_size) {
      if own_size >= other_size { return nearest_when_parallel(self, other, tolerance) }
      return nearest_when_parallel(other, self, tolerance).swapped()
    }

    // The usual formula, from dot products alone, loses half its digits when the lines are nearly
    // parallel. This one may slide along them, but only so far as leaves the distance right.
    lines_nearest = (other.start - @start).cross(other.direction()).dot(normal)
    point = @at(fraction_of(lines_nearest, normal.length_squared()))
    fraction = other.fraction_nearest(point)
    second = other.at(fraction)
    Pair { first: if 0.0 < fraction < 1.0 { point } else { @nearest_to_point(second) }, second }
  }
}

// Returns the middle of the span that the segments share, or else the ends that face each other.
// The span is measured along the longer one, since rounding disturbs its direction less.
fn nearest_when_parallel(longer: Segment, shorter: Segment, tolerance: F64) -> Pair {
  axis = longer.direction()
  start = (shorter.start - longer.start).dot(axis)
  end = (shorter.end - longer.start).dot(axis)
  low = max(min(start, end), 0.0)
  high = min(max(start, end), axis.length_squared())

  // If they share no span, this is in the space between them, and so picks the nearer end.
  middle = (low + high) / 2.0
  second = shorter.at(
    if start <= end {
      fraction_of(middle - start, end - start)
    } else {
      fraction_of(start - middle, start - end)
    }
  )

  span = if high > low { (high - low) / axis.length() } else { 0.0 }
  Pair { first: longer.nearest_to_point(second), second }.spanning(span, tolerance)
}

// Returns part / whole, held between 0 and 1. It never divides by a whole of 0.
fn fraction_of(part: F64, whole: F64) -> F64 {
  if part <= 0.0 { 0.0 } else if part >= whole { 1.0 } else { part / whole }
}

// Names a point of the segment, given the numbers of its ends.
pub fn Segment.spot(self, point: Vector, start: Corner, end: Corner, tolerance: F64) -> Spot {
  if are_near(tolerance, point, @start) { return Spot { point: @start, feature: :corner(start) } }
  if are_near(tolerance, point, @end) { return Spot { point: @end, feature: :corner(end) } }
  Spot { point, feature: edge_between(start, end) }
}
