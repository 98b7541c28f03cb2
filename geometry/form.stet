// A *form* is the bare geometry of a core. This module sends each question about one, or about a
// pair, to the routine for their kinds.
import ./cuboid { Cuboid }
import ./search { Convex, Polyhedron }
import ./segment { Segment }
import ./slab { Outlined }
import ./space { Pair, Vector, compare, scaled }
import ./triangle { Triangle }

part proofs/form

pub type Form = point(Vector) | segment(Segment) | triangle(Triangle) | box(Cuboid)

pub fn Form.scaled(self, power: Int) -> Form {
  match self {
    :point(point) => :point(scaled(point, power))
    :segment(segment) => :segment(segment.scaled(power))
    :triangle(triangle) => :triangle(triangle.scaled(power))
    :box(box) => :box(box.scaled(power))
  }
}

pub fn Form.moved(self, step: Vector) -> Form {
  match self {
    :point(point) => :point(point + step)
    :segment(segment) => :segment(segment.moved(step))
    :triangle(triangle) => :triangle(triangle.moved(step))
    :box(box) => :box(Cuboid { ..box, origin: box.origin + step })
  }
}

// Orders forms by kind, and then by position. It returns 0 only for two in the same place.
pub fn Form.compare(self, other: Form) -> Int {
  match (self, other) {
    (:point(a), :point(b)) => compare(a, b)
    (:segment(a), :segment(b)) => compare_all([a.start, a.end], [b.start, b.end])
    (:triangle(a), :triangle(b)) => compare_all([a.a, a.b, a.c], [b.a, b.b, b.c])
    (:box(a), :box(b)) => compare_all(a.vectors(), b.vectors())
    else => @rank() - other.rank()
  }
}

fn compare_all<n>(a: [Vector; n], b: [Vector; n]) -> Int {
  for i in 0..n {
    if a[i] != b[i] { return compare(a[i], b[i]) }
  }

  0
}

fn Form.rank(self) -> Int {
  match self {
    :point(_) => 0
    :segment(_) => 1
    :triangle(_) => 2
    :box(_) => 3
  }
}

pub fn Form.middle(self) -> Vector {
  match self {
    :point(point) => point
    :segment(segment) => segment.at(0.5)
    :triangle(triangle) => triangle.center()
    :box(box) => box.center()
  }
}

pub fn Form.each_edge(self, visit: fn(Segment)) {
  match self {
    :point(_) => {}
    :segment(segment) => visit(segment)
    :triangle(triangle) => triangle.each_edge(visit)
    :box(box) => box.each_edge(visit)
  }
}

// Returns the closest pair, whose first point is on this form.
pub fn Form.nearest_to(self, other: Form, tolerance: F64) -> Pair {
  match self {
    :point(point) => Pair { first: point, second: other.nearest_to_point(point) }
    :segment(segment) => other.nearest_to_segment(segment, tolerance).swapped()
    :triangle(triangle) => other.nearest_to_polyhedron(triangle, tolerance).swapped()
    :box(box) if other is :box(twin) and box.nearest_if_lined_up(twin, tolerance) is some(pair) =>
      pair
    :box(box) => other.nearest_to_polyhedron(box, tolerance).swapped()
  }
}

pub fn Form.nearest_to_point(self, point: Vector) -> Vector {
  match self {
    :point(own) => own
    :segment(segment) => segment.nearest_to_point(point)
    :triangle(triangle) => triangle.nearest_to_point(point)
    :box(box) => box.nearest_to_point(point)
  }
}

pub fn Form.nearest_to_segment(self, other: Segment, tolerance: F64) -> Pair {
  match self {
    :point(point) => Pair { first: point, second: other.nearest_to_point(point) }
    :segment(segment) => segment.nearest_to_segment(other, tolerance)
    :triangle(triangle) => triangle.nearest_to_segment(other, tolerance)
    :box(box) => box.nearest_to_segment(other, tolerance)
  }
}

fn Form.nearest_to_polyhedron<P: Convex + Polyhedron>(self, other: P, tolerance: F64) -> Pair {
  match self {
    :point(point) => Pair { first: point, second: other.nearest_to_point(point) }
    :segment(segment) => other.nearest_to_segment(segment, tolerance).swapped()
    :triangle(triangle) => search.nearest_pair(triangle, other, tolerance)
    :box(box) => search.nearest_pair(box, other, tolerance)
  }
}

pub Form is Outlined {
  fn extent(self, direction: Vector) -> F64 {
    match self {
      :point(point) => point.dot(direction)
      :segment(segment) => segment.extent(direction)
      :triangle(triangle) => triangle.extent(direction)
      :box(box) => box.extent(direction)
    }
  }

  fn each_normal(self, visit: fn(Vector)) {
    match self {
      :point(_) | :segment(_) => {}
      :triangle(triangle) => visit(triangle.normal)
      :box(box) => for axis in box.axes { visit(axis) }
    }
  }

  fn segment_normal(self) -> Vector? {
    :segment(segment) = self else return none
    segment.any_normal()
  }

  fn each_edge_direction(self, visit: fn(Vector)) {
    match self {
      :box(box) => for axis in box.axes { visit(axis) }
      else => @each_edge(edge => visit(edge.direction()))
    }
  }
}
