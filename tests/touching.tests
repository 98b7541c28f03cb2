// Pins the gap below which shapes count as touching, which README.md gives as 1.4e-14 of the
// largest coordinate.
import closest { Vector }
import vectors { vec3 }
import ./scenes { Frame, Kind, Recipe, box_corners, world }

// Makes a shape that comes to the z axis at a height of 1, and lies from there to `depth` along x.
fn shape_at_axis(kind: Kind, depth: F64) -> Recipe {
  (front, back) = (vec3(0.0, 0, 1), vec3(depth, 0, 1))
  radius = depth.abs() / 2.0
  center = front.mix(back, 0.5)
  half_size = Vector { x: radius, y: 0.5, z: 0.5 }
  match kind {
    :point => Recipe { kind, corners: [front] }
    :segment => Recipe { kind, corners: [front, back] }
    :triangle => Recipe { kind, corners: [front, back, vec3(depth, 1, 0)] }
    :box => Recipe { kind, corners: box_corners(center - half_size, center + half_size) }
    :turned_box => Recipe.turned_box(Frame { ..world, origin: center }, half_size)
    :sphere => Recipe { kind, corners: [center], radius }
    :capsule => Recipe { kind, corners: [center, back], radius }
  }
}

test "a gap under 1.4e-14 of the largest coordinate is touching, and one that's just over isn't" {
  (first, second) = (each(Kind.all), each(Kind.all))
  for shift in [0, 20, -20, 900, -900] {
    for (a_depth, b_depth) in [(2.0, 2.0), (2.0, 100.0), (100.0, 2.0)] {
      a = shape_at_axis(first, -a_depth).scaled(shift)
      b = shape_at_axis(second, b_depth).scaled(shift)
      reach = max(a.reach(), b.reach())
      expect closest.distance(a.shape(), b.moved(vec3(1.39e-14 * reach, 0, 0)).shape()) == 0
      expect closest.distance(a.shape(), b.moved(vec3(1.46e-14 * reach, 0, 0)).shape()) > 0
    }
  }
}
