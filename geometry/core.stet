// A *core* is a shape without its radius, in its simplest form. This module finds that form, and
// sends each pair of cores to the routine for their kinds.
import ./feature { Corner, Spot }
import ./segment { Segment }
import ./space { Pair, Vector, are_within, compare, tolerance_at }

// A core that stands for a collapsed shape keeps the numbers of that shape's corners.
type Form = point(Vector, Corner) | segment(Segment, Corner, Corner)

pub type Core { form: Form, pub readonly reach: F64 }

pub fn Core.point(point: Vector, number: Corner) -> Core {
  Core { form: :point(point, number), reach: point.max_abs_component() }
}

pub fn Core.segment(a: Vector, b: Vector, a_number: Corner, b_number: Corner) -> Core {
  reach = max(a.max_abs_component(), b.max_abs_component())
  if (b - a).max_abs_component() <= tolerance_at(reach) {
    return if a_number < b_number { Core.point(a, a_number) } else { Core.point(b, b_number) }
  }

  // With its ends in a fixed order, a segment rounds the same way whichever end was given first.
  if compare(a, b) < 0 {
    Core { form: :segment(Segment { start: a, end: b }, a_number, b_number), reach }
  } else {
    Core { form: :segment(Segment { start: b, end: a }, b_number, a_number), reach }
  }
}

pub fn Core.is_point(self) -> Bool { @form is :point(_, _) }

// The closest spots of two shapes, and how far apart they are.
pub data Gap { distance: F64, first: Spot, second: Spot }

// Returns the answer for the same shapes in the other order.
pub fn Gap.swapped(self) -> Gap { Gap { distance: @distance, first: @second, second: @first } }

pub fn gap_between(a: Core, b: Core) -> Gap {
  pair = nearest_pair(a.form, b.form, tolerance_at(max(a.reach, b.reach)))
  Gap { distance: pair.distance(), first: a.spot(pair.first), second: b.spot(pair.second) }
}

// Each pair of shapes is worked out in one order only, so that swapping them can't change how
// anything is rounded or how a tie is broken.
fn nearest_pair(a: Form, b: Form, tolerance: F64) -> Pair {
  order = a.compare(b)
  if order < 0 { return a.nearest_to(b, tolerance) }
  if order > 0 { return b.nearest_to(a, tolerance).swapped() }
  Pair { first: a.middle(), second: b.middle() }
}

// Orders forms by kind, and then by position. It returns 0 only for two in the same place.
fn Form.compare(self, other: Form) -> Int {
  match (self, other) {
    (:point(a, _), :point(b, _)) => compare(a, b)
    (:segment(a, _, _), :segment(b, _, _)) => {
      if a.start != b.start { compare(a.start, b.start) } else { compare(a.end, b.end) }
    }
    else => @rank() - other.rank()
  }
}

fn Form.rank(self) -> Int {
  match self {
    :point(_, _) => 0
    :segment(_, _, _) => 1
  }
}

fn Form.middle(self) -> Vector {
  match self {
    :point(point, _) => point
    :segment(segment, _, _) => segment.at(0.5)
  }
}

// Returns the closest pair, whose first point is on this form.
fn Form.nearest_to(self, other: Form, tolerance: F64) -> Pair {
  match self {
    :point(point, _) => Pair { first: point, second: other.nearest_to_point(point) }
    :segment(segment, _, _) => other.nearest_to_segment(segment, tolerance).swapped()
  }
}

fn Form.nearest_to_point(self, point: Vector) -> Vector {
  match self {
    :point(own, _) => own
    :segment(segment, _, _) => segment.nearest_to_point(point)
  }
}

fn Form.nearest_to_segment(self, other: Segment, tolerance: F64) -> Pair {
  match self {
    :point(point, _) => Pair { first: point, second: other.nearest_to_point(point) }
    :segment(segment, _, _) => segment.nearest_to_segment(other, tolerance)
  }
}

// Names a point of the core by where it lies, and not by the route that found it. So a point gets
// the same name whatever the other shape is.
fn Core.spot(self, point: Vector) -> Spot {
  tolerance = tolerance_at(@reach)
  match @form {
    :point(own, number) => Spot { point: own, feature: :corner(number) }
    :segment(segment, start, end) => segment.spot(point, start, end, tolerance)
  }
}
