// Finds the closest pair of two flat-sided shapes by trying their edges. Some closest pair always
// has a point on an edge of one shape, so the edges of both are all that need trying. Most are
// skipped, since they lie too far back in the direction of the best pair so far.
import ./segment { Segment }
import ./space { Pair, Vector }

pub trait Convex {
  // Returns the greatest `point.dot(direction)` of any point of the shape.
  extent(self, direction: Vector) -> F64

  // Returns the closest pair, whose first point is on this shape.
  nearest_to_segment(self, other: Segment, tolerance: F64) -> Pair
}

// A pair, and the empty slab between the two shapes that's at right angles to it.
type Candidate {
  pair: Pair,
  distance: F64,
  direction: Vector,  // A unit vector from the first shape to the second, or 0 if they touch.
  first_front: F64,   // How far the first shape goes in that direction.
  second_front: F64,  // How far the second goes in the opposite one.
}

fn Candidate.new<A: Convex, B: Convex>(
  pair: Pair,
  first: A,
  second: B,
  tolerance: F64,
) -> Candidate {
  distance = pair.distance()
  direction = if distance > tolerance {
    (pair.second - pair.first) / distance
  } else {
    Vector.zero()
  }

  first_front = first.extent(direction)
  Candidate { pair, distance, direction, first_front, second_front: second.extent(-direction) }
}

// The slab is as wide as the pair's distance only if no other pair is closer.
fn Candidate.slab_width(self) -> F64 { -(@first_front + @second_front) }

// Chooses between two pairs whose distances differ only by rounding. The middle of the longer
// parallel span wins. Failing that the wider slab does, since a point that's 1e-8 out of place
// narrows the slab, though it's too little to show in the distance.
fn Candidate.wins_tie_with(self, other: Candidate) -> Bool {
  if @pair.span != other.pair.span { return @pair.span > other.pair.span }
  @slab_width() > other.slab_width()
}

// `least` is the least distance yet. Ties are measured from it, so that a run of them can't drift.
pub type Search { best: Candidate, least: F64, tolerance: F64 }

// Starts from any pair of points on the two shapes. The closer they are, the more is skipped.
pub fn Search.new<A: Convex, B: Convex>(
  start: Pair,
  first: A,
  second: B,
  tolerance: F64,
) -> Search {
  best = Candidate.new(start, first, second, tolerance)
  Search { best, least: best.distance, tolerance }
}

pub fn Search.pair(self) -> Pair { @best.pair }

// Tries one edge of the first shape against the whole of the second.
pub fn Search.try_edge<A: Convex, B: Convex>(edit self, edge: Segment, first: A, second: B) {
  at_least = -(edge.extent(@best.direction) + @best.second_front)
  if at_least > @least + @tolerance { return }

  // An edge that can only tie is worth trying just for the span that it may share.
  if at_least >= @least - @tolerance and @is_steep(edge) { return }

  pair = second.nearest_to_segment(edge, @tolerance).swapped()
  if pair.distance() > @least + @tolerance { return }

  candidate = Candidate.new(pair, first, second, @tolerance)
  @least = min(@least, candidate.distance)
  if @best.distance > @least + @tolerance or candidate.wins_tie_with(@best) { @best = candidate }
}

// Returns true if the edge is too far from parallel with the slab to run alongside the other shape.
fn Search.is_steep(self, edge: Segment) -> Bool { edge.steepness(@best.direction) > 1e-4 }

fn Search.swap_shapes(edit self) {
  @best.pair = @best.pair.swapped()
  @best.direction = -@best.direction
  swap(edit @best.first_front, edit @best.second_front)
}

// A shape that has faces.
pub trait Polyhedron {
  center(self) -> Vector
  nearest_to_point(self, point: Vector) -> Vector
  each_edge(self, visit: fn(Segment))

  // Of the edges at the corner that's furthest in the direction, returns the least steep.
  leading_edge(self, direction: Vector) -> Segment
}

// Returns the closest pair. If the shapes touch, it's the first shared point that's found.
pub fn nearest_pair<A: Convex + Polyhedron, B: Convex + Polyhedron>(
  first: A,
  second: B,
  tolerance: F64,
) -> Pair {
  // The edges that face the other shape usually settle it, and otherwise help to skip the rest.
  first_lead = first.leading_edge(second.center() - first.center())
  var search =
    Search.new(second.nearest_to_segment(first_lead, tolerance), second, first, tolerance)
  if search.is_settled(second, first) { return search.pair().swapped() }

  second_lead = second.leading_edge(search.best.direction)
  search.try_edge(second_lead, second, first)
  search.swap_shapes()
  if search.is_settled(first, second) { return search.pair() }

  search.try_other_edges(first_lead, first, second)
  search.swap_shapes()
  if not search.is_settled(second, first) { search.try_other_edges(second_lead, second, first) }
  search.pair().swapped()
}

// Returns true if the shapes touch, or if no pair can be closer and there can't be a span, since
// one shape meets the slab only at a corner.
fn Search.is_settled<A: Polyhedron, B: Polyhedron>(self, first: A, second: B) -> Bool {
  if @least <= @tolerance { return true }
  if @best.slab_width() < @least - @tolerance { return false }
  @is_steep(first.leading_edge(@best.direction)) or @is_steep(second.leading_edge(-@best.direction))
}

fn Search.try_other_edges<A: Convex + Polyhedron, B: Convex>(
  edit self,
  tried: Segment,
  first: A,
  second: B,
) {
  first.each_edge(edge => if @least > @tolerance and edge != tried {
    @try_edge(edge, first, second)
  })
}
