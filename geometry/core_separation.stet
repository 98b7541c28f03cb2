// How deep two cores overlap, and which way is out.
part of core

// The distance is negative for an overlap. The second point is the first plus the distance times
// the direction, which has a length of 1.
pub data Separation { distance: F64, direction: Vector, first: Spot, second: Spot }

// Returns the answer for the same shapes in the other order.
pub fn Separation.swapped(self) -> Separation {
  Separation { distance: @distance, direction: -@direction, first: @second, second: @first }
}

pub fn directed(gap: Gap, direction: Vector) -> Separation {
  Separation { distance: gap.distance, direction, first: gap.first, second: gap.second }
}

// Orders cores by kind, and then by position. It returns 0 only for two in the same place.
pub fn Core.compare(self, other: Core) -> Int { @form.compare(other.form) }

// Returns the separation of two cores, given what `gap_between` finds for them.
pub fn separation(a: Core, b: Core, gap: Gap) -> Separation {
  if gap.distance > contact_bound(a, b) { return directed(gap, direction_across(gap)) }

  shift = working_shift(max(a.reach, b.reach))
  if shift == 0 { return ordinary_way_out(a, b) }

  found = ordinary_way_out(a.shifted(shift), b.shifted(shift))
  Separation {
    distance: found.distance.ldexp(-shift),
    direction: found.direction,
    first: Spot { ..found.first, point: shifted(found.first.point, -shift) },
    second: Spot { ..found.second, point: shifted(found.second.point, -shift) },
  }
}

fn direction_across(gap: Gap) -> Vector { (gap.second.point - gap.first.point) / gap.distance }

// Returns the separation of cores that touch or overlap.
fn ordinary_way_out(a: Core, b: Core) -> Separation {
  tolerance = tolerance_at(max(a.reach, b.reach))
  Slab { direction, width } = slab.widest(a.form, b.form, tolerance)

  // The points that meet are the closest pair after the slide. It goes a little too far, since a
  // corner that rounding left in a face would meet it along an edge, or inside a box.
  slide = direction * (2.0 * tolerance - width)
  pair = a.form.nearest_to(b.form.moved(slide), tolerance)

  // The slide brings the rounding of both cores to each point, so they're named by one tolerance.
  Separation {
    distance: width,
    direction,
    first: a.spot_within(pair.first, tolerance),
    second: b.spot_within(pair.second - slide, tolerance),
  }
}

fn Form.moved(self, step: Vector) -> Form {
  match self {
    :point(point, number) => :point(point + step, number)
    :segment(segment, start, end) => :segment(segment.moved(step), start, end)
    :triangle(triangle, numbers) => :triangle(triangle.moved(step), numbers)
    :box(box) => :box(Cuboid { ..box, origin: box.origin + step })
  }
}

Form is Outlined {
  fn extent(self, direction: Vector) -> F64 {
    match self {
      :point(point, _) => point.dot(direction)
      :segment(segment, _, _) => segment.extent(direction)
      :triangle(triangle, _) => triangle.extent(direction)
      :box(box) => box.extent(direction)
    }
  }

  fn each_normal(self, visit: fn(Vector)) {
    match self {
      :point(_, _) => {}
      :segment(segment, _, _) => if segment.any_normal() is some(normal) { visit(normal) }
      :triangle(triangle, _) => visit(triangle.normal)
      :box(box) => for axis in box.axes { visit(axis) }
    }
  }

  fn each_edge_direction(self, visit: fn(Vector)) {
    match self {
      :box(box) => for axis in box.axes { visit(axis) }
      else => @each_edge(edge => visit(edge.direction()))
    }
  }
}
