// Finds the direction that parts two convex shapes best. In any direction, a *slab* runs from the
// front of the first shape to the back of the second, and its width is negative if that's backward.
// The widest slab is as wide as the shapes' signed distance, and its direction is the way out.
import vectors { vec3 }
import ./space { Vector, precise_cross, unit }

pub trait Outlined {
  // Returns the greatest `point.dot(direction)` of any point of the shape.
  extent(self, direction: Vector) -> F64

  // Visits the unit normal of each face, or of one of a parallel pair. A segment has many normals,
  // and visits any one.
  each_normal(self, visit: fn(Vector))

  // Visits the direction of each edge, or of one of a parallel set.
  each_edge_direction(self, visit: fn(Vector))
}

pub data Slab { direction: Vector, width: F64 }

// Returns the wider of the slabs in a unit direction and in its opposite.
fn Slab.along<S: Outlined>(axis: Vector, first: S, second: S) -> Slab {
  forward = -(first.extent(axis) + second.extent(-axis))
  backward = -(first.extent(-axis) + second.extent(axis))
  Slab { direction: if backward > forward { -axis } else { axis }, width: max(forward, backward) }
}

// Returns the widest slab of shapes that touch or overlap.
pub fn widest<S: Outlined>(first: S, second: S, tolerance: F64) -> Slab {
  var best: Slab? = none
  each_axis(first, second, axis => {
    slab = Slab.along(axis, first, second)
    if best is not some(known) or slab.width > known.width + tie_margin(tolerance) { best = slab }
  })

  best else Slab.along(vec3(1, 0, 0), first, second)  // Any direction parts two points.
}

// Visits each unit direction that can be the shortest way out of an overlap. Each is then judged by
// its slab, so one that's made of rounding does no harm, and none has to be left out as too thin.
fn each_axis<S: Outlined>(first: S, second: S, visit: fn(Vector)) {
  first.each_normal(visit)
  second.each_normal(visit)
  first.each_edge_direction(one => second.each_edge_direction(other => {
    if unit(precise_cross(one, other)) is some(axis) { visit(axis) }
  }))
}

// A later direction has to win by this much, so that a face's normal beats a rounded copy of it.
fn tie_margin(tolerance: F64) -> F64 { tolerance / 4.0 }
