// Judges both queries' answers by the exact model: their distances, directions, points and
// features.
import closest { BoxFace, Separation, Spot, Vector, between, separation }
import ./exact { hull_distance, signed_distance }
import ./scenes { Recipe }

// The error that README.md allows, as a share of the largest coordinate.
pub const accuracy = 5e-14

pub fn expect_exact_answer(a: Recipe, b: Recipe) {
  found = between(a.shape(), b.shape())
  exact = max(hull_distance(a.corners, b.corners) - a.radius - b.radius, 0.0)
  error = accuracy * max(max(a.reach(), b.reach()), F64.smallest_normal())
  expect (found.distance - exact).abs() <= error
  expect (hull_distance([found.first.point], [found.second.point]) - found.distance).abs() <= error
  if exact == 0 { expect found.distance == 0 }
  if found.distance == 0 { expect found.first.point == found.second.point }
  for (recipe, spot) in [(a, found.first), (b, found.second)] {
    expect distance_to_feature(recipe, spot) <= error
    expect is_right_part_of_capsule(recipe, spot, error)
    expect is_smallest_feature(recipe, spot, error)
    if found.distance > 0 { expect spot.feature != :inside }
  }

  expect_exact_separation(a, b)
}

pub fn expect_exact_separation(a: Recipe, b: Recipe) {
  found = separation(a.shape(), b.shape())
  exact = signed_distance(a.corners, b.corners) - a.radius - b.radius
  size = max(max(a.reach(), a.radius), max(b.reach(), b.radius))
  error = accuracy * max(size, F64.smallest_normal())
  expect (found.distance - exact).abs() <= error
  expect_right_direction(a, b, found, exact, error)

  gap = between(a.shape(), b.shape())
  expect max(found.distance, 0.0) == gap.distance
  if found.distance > 0 {
    expect (found.first, found.second) == (gap.first, gap.second)
  }

  if found.distance == 0 {
    expect found.first.point == found.second.point
    expect gap.first.feature != :inside and gap.second.feature != :inside
  }

  for (recipe, spot) in [(a, found.first), (b, found.second)] {
    expect spot.feature != :inside
    expect distance_to_feature(recipe, spot) <= error
    expect is_right_part_of_capsule(recipe, spot, error)
    expect is_smallest_feature(recipe, spot, error)
  }
}

fn expect_right_direction(a: Recipe, b: Recipe, found: Separation, exact: F64, error: F64) {
  direction = found.direction
  expect direction.length().is_near(1, 1e-15)

  // If the shapes are the signed distance apart along the direction, every slide adds its length.
  is_widest = (a.extent(direction) + b.extent(-direction) + exact).abs() <= error
  stray = hull_distance([found.first.point + direction * found.distance], [found.second.point])
  if found.distance <= 0 {
    expect is_widest
    expect stray <= error
  } else if is_widest {
    // These are the points of `between`, which may be too far askew to follow, as README.md says.
    expect stray <= error or 1.4e-7 * found.distance < stray <= found.distance.sqrt() * error.sqrt()
  } else {
    // They're askew, and the direction follows them. Sliding along it still has to work.
    expect stray <= error
    for share in [1e-3, 1.0, 1e3] {
      length = share * error / accuracy
      slid = hull_distance(a.corners, b.moved(direction * length).corners) - a.radius - b.radius
      expect (slid - (exact + length)).abs() <= error * max(share, 1.0)
    }
  }
}

// Returns how far a spot's point is from the feature that it names.
fn distance_to_feature(recipe: Recipe, spot: Spot) -> F64 {
  corners = recipe.corners
  depth = recipe.radius - hull_distance(corners, [spot.point])
  match spot.feature {
    :corner(n) => hull_distance([corners[n]], [spot.point]) + recipe.radius
    :edge(m, n) => hull_distance([corners[m], corners[n]], [spot.point]) + recipe.radius
    :face | :sphere_surface | :side => depth.abs()
    :box_face(face) => hull_distance(corners_of(face).map(n => corners[n]), [spot.point])
    :cap(n) => max(depth.abs(), (hull_distance([corners[n]], [spot.point]) - recipe.radius).abs())
    :inside => max(-depth, 0.0)
  }
}

// Returns false if a point of a capsule's surface is on the wrong side of a rim for its name.
fn is_right_part_of_capsule(recipe: Recipe, spot: Spot, error: F64) -> Bool {
  if recipe.kind != :capsule { return true }

  ends = recipe.corners
  length = hull_distance([ends[0]], [ends[1]])
  match spot.feature {
    :sphere_surface => length <= error
    :cap(n) => length > 0 and overshoot(ends[1 - n], ends[n], spot.point) >= -error
    :side => length > 0 and [0, 1].all(n => overshoot(ends[1 - n], ends[n], spot.point) <= error)
    else => true
  }
}

// Returns how far the point is past `end`, along the line from `start`.
fn overshoot(start: Vector, end: Vector, point: Vector) -> F64 {
  axis = (end - start) / (end - start).max_abs_component()
  (point - end).dot(axis) / axis.length()
}

// Returns false if the point is within the margin of its feature's border, which should be named
// instead. A capsule's rim is the border of its side. A point that's inside a round shape has to be
// deeper than rounding could put it, or solids that only just touch would seem to overlap.
pub fn is_smallest_feature(recipe: Recipe, spot: Spot, error: F64, margin: F64 = 0.0) -> Bool {
  (corners, point) = (recipe.corners, spot.point)
  border: List<List<Int>> = match spot.feature {
    :corner(_) | :sphere_surface | :cap(_) => []
    :side => return [0, 1].all(n => overshoot(corners[1 - n], corners[n], point) < -margin)
    :edge(m, n) => [[m], [n]]
    :face => [[0, 1], [1, 2], [2, 0]]
    :box_face(face) => {
      [a, b, c, d] = corners_of(face)
      [[a, b], [b, d], [d, c], [c, a]]
    }
    :inside if recipe.radius > 0 =>
      return recipe.radius - hull_distance(corners, [point]) > error / 5.0
    :inside => BoxFace.all.map(face => copy corners_of(face)[..])
  }

  border.all(part => hull_distance(part.map(n => corners[n]), [point]) > margin)
}

pub table corners_of(face: BoxFace) -> [Int; 4] {
  :low_x  => [0, 2, 4, 6]
  :high_x => [1, 3, 5, 7]
  :low_y  => [0, 1, 4, 5]
  :high_y => [2, 3, 6, 7]
  :low_z  => [0, 1, 2, 3]
  :high_z => [4, 5, 6, 7]
}
