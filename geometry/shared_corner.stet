// Decides whether two cores that have a corner in common run on together past it.
import ./core { Core, at_working_scale, is_renumbered, new_shape_maker }
import ./form { Form }
import ./segment { Segment }
import ./space { Vector, are_near, scaled, tolerance_at, working_power }
import ./span { reach_of, runs_along }

part proofs/shared_corner

// Given a corner of both cores, returns true if an edge of `a` meets `b` somewhere else too, or
// would by the bound for parallel.
pub fn runs_into(a: Core, b: Core, corner: Vector) -> Bool {
  at_working_scale(
    a,
    b,
    (first, second, power) => has_edge_beyond(first, second, scaled(corner, power)),
  )
}

fn has_edge_beyond(a: Core, b: Core, corner: Vector) -> Bool {
  tolerance = tolerance_at(max(a.reach, b.reach))
  var meets = false
  a.form.each_edge(edge => if not meets { meets = meets_beyond(b.form, corner, edge, tolerance) })
  meets
}

// Returns true if the edge meets the form anywhere but at that corner of it.
fn meets_beyond(form: Form, corner: Vector, edge: Segment, tolerance: F64) -> Bool {
  // The middle of a stretch that ends this near the corner would be named as on the corner anyway.
  near = 2.0 * tolerance
  pair = form.nearest_to_segment(edge, tolerance)
  if not are_near(near, corner, edge.nearest_to_point(corner)) {
    return pair.distance() <= tolerance
  }

  // An edge from the corner always touches, and at a narrow angle rounding can put the pair far
  // along it. So only a span counts.
  match form {
    :triangle(triangle) => [edge.start, edge.end].any(
      end => triangle.span_from_corner(Segment { start: corner, end }, tolerance) > near
    )
    // An edge this short is parallel to every side, so it has a span even if it points away.
    :box(_) if edge.direction().max_abs_component() <= near => false
    else => pair.span > near
  }
}
