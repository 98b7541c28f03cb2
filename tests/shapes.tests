// Shapes that several files of tests ask about.
import closest { Shape, Vector }
import vectors { vec3 }
import ./scenes { Frame, Kind }

pub fn rail() -> Shape { Shape.segment(vec3(0, 0, 0), vec3(8, 0, 0)) }

pub fn pipe() -> Shape { Shape.capsule(vec3(0, 0, 0), vec3(8, 0, 0), 1) }

pub fn plate() -> Shape { Shape.triangle(vec3(0, 0, 0), vec3(8, 0, 0), vec3(0, 8, 0)) }

pub fn tile() -> Shape { Shape.triangle(vec3(0, 0, 0), vec3(1, 0, 0), vec3(0, 1, 0)) }

pub fn crate() -> Shape { Shape.box(vec3(0, 0, 0), vec3(8, 4, 2)) }

pub fn cube() -> Shape { Shape.box(vec3(0, 0, 0), vec3(4, 4, 4)) }

// Makes a shape whose top is level at z = 0, with an edge from (0, 0) to (8, 0).
pub fn floor_in(frame: Frame, kind: Kind) -> Shape {
  (start, end) = (frame.place(vec3(0, 0, 0)), frame.place(vec3(8, 0, 0)))
  match kind {
    :segment => Shape.segment(start, end)
    :triangle => Shape.triangle(start, end, frame.place(vec3(0, 8, 0)))
    else => box_in(frame, vec3(4, 4, -4), vec3(4, 4, 4))
  }
}

pub fn box_in(frame: Frame, center: Vector, half_size: Vector) -> Shape {
  Shape.turned_box(frame.place(center), half_size, frame.axes[0], frame.axes[1])
}
