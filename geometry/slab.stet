// Finds the direction that parts two convex shapes best. In any direction, a *slab* runs from the
// front of the first shape to the back of the second, and its width is negative if that's backward.
// The widest slab is as wide as the shapes' signed distance, and its direction is the way out.
import vectors { vec3 }
import ./space { Pair, Vector, precise_cross, unit }

pub trait Outlined {
  // Returns the greatest `point.dot(direction)` of any point of the shape.
  extent(self, direction: Vector) -> F64

  // Visits the unit normal of each face, or of one of a parallel pair.
  each_normal(self, visit: fn(Vector))

  // If the shape is a segment, returns any one of its unit normals.
  segment_normal(self) -> Vector?

  // Visits the direction of each edge, or of one of a parallel set.
  each_edge_direction(self, visit: fn(Vector))
}

pub data Slab { direction: Vector, width: F64 }

fn width_along<S: Outlined>(direction: Vector, first: S, second: S) -> F64 {
  -(first.extent(direction) + second.extent(-direction))
}

// Returns the wider of the slabs in a unit direction and in its opposite.
fn Slab.along<S: Outlined>(axis: Vector, first: S, second: S) -> Slab {
  (forward, backward) = (width_along(axis, first, second), width_along(-axis, first, second))
  Slab { direction: if backward > forward { -axis } else { axis }, width: max(forward, backward) }
}

// Returns the widest slab of shapes that touch or overlap.
pub fn widest<S: Outlined>(first: S, second: S, tolerance: F64) -> Slab {
  var best: Slab? = none
  each_axis(first, second, axis => {
    slab = Slab.along(axis, first, second)
    if best is not some(known) or slab.width > known.width + tie_margin(tolerance) { best = slab }
  })

  best else Slab.along(vec3(1, 0, 0), first, second)  // Any direction parts two points.
}

// A closest pair of shapes that are apart, and how well a direction suits it. A pair is *askew* if
// it isn't in line with the way out. That can be by as much as 1e-7, and not show in its distance.
pub data Fit {
  pair: Pair,
  direction: Vector,
  shortfall: F64,  // How much narrower its slab is than the pair's distance.
  stray: F64,      // How far the second point is from where the direction would put it.
}

fn Fit.new<S: Outlined>(direction: Vector, pair: Pair, first: S, second: S) -> Fit {
  gap = pair.distance()
  shortfall = gap - width_along(direction, first, second)
  Fit { pair, direction, shortfall, stray: (pair.second - pair.first - direction * gap).length() }
}

// Returns true if the direction is the way out and also joins the points, to within rounding.
pub fn Fit.is_good(self, tolerance: F64) -> Bool { max(@shortfall, @stray) <= allowance(tolerance) }

// Being a way out comes first, since it may be the points that are out of place. But the shortfall
// alone wouldn't show a turn of 1e-8 around a corner.
pub fn Fit.is_better_than(self, other: Fit, tolerance: F64) -> Bool {
  if max(@shortfall, other.shortfall) > allowance(tolerance) { return @shortfall < other.shortfall }
  @shortfall + @stray < other.shortfall + other.stray - tie_margin(tolerance)
}

// Returns the most that rounding, and ties between parallel edges, add to a closest pair's
// distance.
fn allowance(tolerance: F64) -> F64 { 6.0 * tolerance }

// Returns the way out for shapes that are apart, given a closest pair. The line through the pair is
// only a rough guide, since the nearer its points are, the more it's turned by their rounding.
pub fn best_fit<S: Outlined>(pair: Pair, first: S, second: S, tolerance: F64) -> Fit {
  rough = pair.direction()
  var best = Fit.new(rough, pair, first, second)
  if best.shortfall <= tolerance { return best }

  each_axis_near(rough, first, second, axis => {
    fit = Fit.new(if axis.dot(rough) < 0.0 { -axis } else { axis }, pair, first, second)
    if fit.is_better_than(best, tolerance) { best = fit }
  })

  best
}

// Unless this fit is good already, takes another pair's if that's better.
pub fn Fit.try_pair<S: Outlined>(edit self, pair: Pair, first: S, second: S, tolerance: F64) {
  if @is_good(tolerance) { return }
  other = best_fit(pair, first, second, tolerance)
  if other.is_better_than(self, tolerance) { self = other }
}

// Visits what a rough direction may stand for, if the closest points are on a face or an edge.
fn each_axis_near<S: Outlined>(rough: Vector, first: S, second: S, visit: fn(Vector)) {
  each_axis(first, second, visit)
  each_squared_to_edge(rough, first, visit)
  each_squared_to_edge(rough, second, visit)
}

// For each edge, visits the nearest unit direction that's at right angles to it.
fn each_squared_to_edge<S: Outlined>(direction: Vector, shape: S, visit: fn(Vector)) {
  shape.each_edge_direction(edge => {
    if unit(precise_cross(edge, direction).cross(edge)) is some(axis) { visit(axis) }
  })
}

// Visits each unit direction that can be the shortest way out of an overlap. Each is then judged by
// its slab, so one that's made of rounding does no harm, and none has to be left out as too thin.
fn each_axis<S: Outlined>(first: S, second: S, visit: fn(Vector)) {
  first.each_normal(visit)
  second.each_normal(visit)
  first.each_edge_direction(one => second.each_edge_direction(other => {
    if unit(precise_cross(one, other)) is some(axis) { visit(axis) }
  }))

  // Shapes on one line have no other way out.
  if first.segment_normal() is some(axis) { visit(axis) }
  if second.segment_normal() is some(axis) { visit(axis) }
}

// A later direction has to win by this much, so that a face's normal beats a rounded copy of it.
fn tie_margin(tolerance: F64) -> F64 { tolerance / 4.0 }
