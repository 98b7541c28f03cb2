// The names for the parts of a shape.
import ./space { Vector }

// A corner's number. The corners of a segment or a triangle count from 0, in the order that they
// were given.
// A box's corner adds 1 if it's on the high side in x, 2 if it is in y, and 4 if it is in z.
pub type Corner = Int where 0 <= it <= 7

// A box's faces are named by its own axes.
pub type BoxFace = low_x | high_x | low_y | high_y | low_z | high_z

pub type Feature =
  | corner(Corner)
  | edge(Corner, Corner)  // The edge between two corners, with the lower number first.
  | face                  // A triangle's face.
  | box_face(BoxFace)
  | sphere_surface
  | cap(Corner)  // The half sphere at one end of a capsule, along with its rim.
  | side         // A capsule's surface between its caps.
  | inside       // Within a solid, and not on its surface.

// A point, and the smallest feature of its shape that holds it.
pub data Spot { point: Vector, feature: Feature }

pub fn edge_between(a: Corner, b: Corner) -> Feature { :edge(min(a, b), max(a, b)) }

// Returns the feature that has fewer dimensions, or `a` if they have as many.
pub fn smaller_of(a: Feature, b: Feature) -> Feature {
  if is_smaller(b, a) { b } else { a }
}

pub fn is_smaller(a: Feature, b: Feature) -> Bool { dimensions_of(a) < dimensions_of(b) }

fn dimensions_of(feature: Feature) -> Int {
  match feature {
    :corner(_) => 0
    :edge(_, _) => 1
    :face | :box_face(_) | :sphere_surface | :cap(_) | :side => 2
    :inside => 3
  }
}

// The features that each kind of shape has, as README.md lists them.

pub spec fn is_of_point(feature: Feature) -> Bool { feature is :corner(0) }

pub spec fn is_of_segment(feature: Feature) -> Bool { feature is :corner(0 | 1) | :edge(0, 1) }

pub spec fn is_of_triangle(feature: Feature) -> Bool {
  feature is :corner(0..=2) | :edge(0, 1) | :edge(0, 2) | :edge(1, 2) | :face
}

pub spec fn is_of_box(feature: Feature) -> Bool {
  feature is :corner(0..=7) | :box_face(_) | :inside
    or feature is :edge(0, 1) | :edge(2, 3) | :edge(4, 5) | :edge(6, 7)
    or feature is :edge(0, 2) | :edge(1, 3) | :edge(4, 6) | :edge(5, 7)
    or feature is :edge(0, 4) | :edge(1, 5) | :edge(2, 6) | :edge(3, 7)
}

pub spec fn is_of_sphere(feature: Feature, radius: F64) -> Bool {
  if radius == 0.0 { is_of_point(feature) } else { feature is :sphere_surface | :inside }
}

// A capsule with no length is a sphere.
pub spec fn is_of_capsule(feature: Feature, radius: F64) -> Bool {
  if radius == 0.0 { return is_of_segment(feature) }
  feature is :cap(0 | 1) | :side | :sphere_surface | :inside
}
