// Closest points on a triangle.
import ./feature { Corner, Spot, edge_between }
import ./search { Convex, Polyhedron, Search }
import ./segment { Segment }
import ./space { Pair, Vector, are_near, scaled }

// A triangle that hasn't collapsed. Its longest edge, the *base*, runs from `a` to `b`, so only
// those two corners can be sharp. `normal` has a length of 1, and seen from its side the corners
// run counterclockwise.
pub data Triangle { a: Vector, b: Vector, c: Vector, normal: Vector }

// Returns the normal, or none if `c` is within the tolerance of the base.
pub fn normal_of(a: Vector, b: Vector, c: Vector, tolerance: F64) -> Vector? {
  // The cross product of a thin triangle's edges is mostly rounding, so this uses its height.
  base = Segment { start: Vector.zero(), end: b - a }
  height = (c - a) - base.nearest_to_point(c - a)
  normal = base.end.cross(height)
  if normal.length() <= tolerance * base.end.length() { return none }
  normal / normal.length()
}

pub fn Triangle.scaled(self, power: Int) -> Triangle {
  Triangle { ..self, a: scaled(@a, power), b: scaled(@b, power), c: scaled(@c, power) }
}

pub fn Triangle.moved(self, step: Vector) -> Triangle {
  Triangle { ..self, a: @a + step, b: @b + step, c: @c + step }
}

fn Triangle.edges(self) -> [Segment; 3] {
  [Segment { start: @a, end: @b }, Segment { start: @b, end: @c }, Segment { start: @c, end: @a }]
}

// Returns how far the point is above the triangle's plane.
fn Triangle.height_of(self, point: Vector) -> F64 { (point - @a).dot(@normal) }

fn Triangle.project(self, point: Vector) -> Vector { point - @normal * @height_of(point) }

// A plane at right angles to the triangle, which has the whole face on its inner side.
type Wall { through: Vector, inward: Vector }

// Returns a number that's negative if the point is outside the wall.
fn Wall.depth_of(self, point: Vector) -> F64 { (point - @through).dot(@inward) }

fn Triangle.wall_along(self, edge: Segment) -> Wall {
  Wall { through: edge.start, inward: @normal.cross(edge.direction()) }
}

fn Triangle.edge_walls(self) -> [Wall; 3] {
  [base, b_slope, a_slope] = @edges()
  [@wall_along(base), @wall_along(b_slope), @wall_along(a_slope)]
}

// These cut across the ends of the base. The walls along the edges would do without them, but for
// rounding, which can make two that meet at a sharp corner seem to meet far beyond it.
fn Triangle.end_walls(self) -> [Wall; 2] {
  [Wall { through: @a, inward: @b - @a }, Wall { through: @b, inward: @a - @b }]
}

// This runs through `c`, parallel to the base. A needle's short edge can be square to the base, and
// then the other walls can leave a crack along its line that runs on far beyond `c`.
fn Triangle.top_wall(self) -> Wall { Wall { through: @c, inward: @normal.cross(@a - @b) } }

pub Triangle is Polyhedron {
  fn center(self) -> Vector { (@a + @b + @c) / 3.0 }

  fn nearest_to_point(self, point: Vector) -> Vector {
    foot = @project(point)
    [base, b_slope, a_slope] = @edges()
    if @wall_along(base).depth_of(foot) <= 0.0 { return base.nearest_to_point(point) }

    // Past an end of the base, the edge from that end is nearest. `c` can't be asked which end that
    // is, since a needle has it level with one, to within rounding.
    [a_end, b_end] = @end_walls()
    if a_end.depth_of(foot) <= 0.0 { return a_slope.nearest_to_point(point) }
    if b_end.depth_of(foot) <= 0.0 { return b_slope.nearest_to_point(point) }

    // Between the ends, the line through `c` parts the regions of those two edges.
    slope = if (foot - @c).dot(base.direction()) < 0.0 { a_slope } else { b_slope }
    if @wall_along(slope).depth_of(foot) <= 0.0 or @top_wall().depth_of(foot) <= 0.0 {
      return slope.nearest_to_point(point)
    }

    // The foot of a distant point is off the plane by that point's rounding, and this removes it.
    @project(foot)
  }

  fn each_edge(self, visit: fn(Segment)) {
    for edge in @edges() { visit(edge) }
  }

  fn leading_edge(self, direction: Vector) -> Segment {
    [ab, bc, ca] = @edges()
    (a, b, c) = (@a.dot(direction), @b.dot(direction), @c.dot(direction))
    (one, other) = if a >= b and a >= c { (ab, ca) } else if b >= c { (ab, bc) } else { (bc, ca) }
    if one.steepness(direction) <= other.steepness(direction) { one } else { other }
  }
}

pub Triangle is Convex {
  fn extent(self, direction: Vector) -> F64 {
    max(max(@a.dot(direction), @b.dot(direction)), @c.dot(direction))
  }

  fn nearest_to_segment(self, other: Segment, tolerance: F64) -> Pair {
    (from, to) = @span_over_face(other, @edge_walls(), tolerance)
      else return @improve_at_edges(@pair_with(other.nearest_to_point(@center())), other, tolerance)

    from_height = @height_of(other.at(from))
    to_height = @height_of(other.at(to))

    // It's parallel to the face. If it runs right above an edge, rounding may have cut the span
    // short, and that edge will have the whole of it.
    if (to_height - from_height).abs() <= 2.0 * tolerance {
      middle = @pair_with(other.at((from + to) / 2.0))
      span = (to - from) * other.direction().length()
      return @improve_at_edges(middle.spanning(span, tolerance), other, tolerance)
    }

    // It passes through the face.
    if (from_height < 0.0) != (to_height < 0.0) {
      return @pair_with(other.at(from + (to - from) * (from_height / (from_height - to_height))))
    }

    // It slopes toward the face, and either ends above it or carries on past an edge.
    is_rising = from_height.abs() < to_height.abs()
    lowest = @pair_with(other.at(if is_rising { from } else { to }))
    ends_above_face = if is_rising { from == 0.0 } else { to == 1.0 }
    if ends_above_face { lowest } else { @improve_at_edges(lowest, other, tolerance) }
  }
}

fn Triangle.pair_with(self, point: Vector) -> Pair {
  Pair { first: @nearest_to_point(point), second: point }
}

fn Triangle.improve_at_edges(self, start: Pair, other: Segment, tolerance: F64) -> Pair {
  var search = Search.new(start, self, other, tolerance)
  for edge in @edges() { search.try_edge(edge, self, other) }
  search.pair()
}

// For a segment that starts at one of the corners, returns the length of it that lies in the face.
pub fn Triangle.span_from_corner(self, segment: Segment, tolerance: F64) -> F64 {
  // Measured from any other point, a wall could miss the corner by a rounding, and a segment at a
  // narrow angle outside it would seem to start with a long stretch inside.
  var walls = @edge_walls()
  for i, edge in @edges() {
    if edge.end == segment.start { walls[i].through = edge.end }
  }

  (_, to) = @span_over_face(segment, walls, tolerance) else return 0.0
  step = segment.direction() * to
  if step.dot(@normal).abs() <= 2.0 * tolerance { step.length() } else { 0.0 }
}

// Returns the fractions of the segment between which it's straight above or below the face.
fn Triangle.span_over_face(
  self,
  segment: Segment,
  edge_walls: [Wall; 3],
  tolerance: F64,
) -> (F64, F64)? {
  // A face that's smaller than the tolerance is no nearer than its edges, and its walls may vanish.
  if are_near(tolerance, @a, @b) { return none }

  [base, b_slope, a_slope] = edge_walls
  [a_end, b_end] = @end_walls()
  var from = 0.0, to = 1.0
  for wall in [base, b_slope, a_slope, a_end, b_end] {
    start = wall.depth_of(segment.start)
    end = wall.depth_of(segment.end)
    if start < 0.0 and end < 0.0 { return none }
    if start < 0.0 { from = max(from, start / (start - end)) }
    if end < 0.0 { to = min(to, start / (start - end)) }
  }

  if from <= to { (from, to) } else { none }
}

// Names a point of the triangle, given the numbers of `a`, `b` and `c`.
pub fn Triangle.spot(self, point: Vector, numbers: [Corner; 3], tolerance: F64) -> Spot {
  for i, corner in [@a, @b, @c] {
    if are_near(tolerance, point, corner) {
      return Spot { point: corner, feature: :corner(numbers[i]) }
    }
  }

  for i, edge in @edges() {
    if are_near(tolerance, point, edge.nearest_to_point(point)) {
      return Spot { point, feature: edge_between(numbers[i], numbers[(i + 1) % 3]) }
    }
  }

  Spot { point, feature: :face }
}
